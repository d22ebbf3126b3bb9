// The halls and shows that the end-to-end tests share. A plot that one test needs stays in that
// test.

// The lamps over the center are 4 m above the actors' faces, and 5 m from those who are 3 m out.
pub const lamps = [
  "lamp top at=0,1,5.6 aim=center beam=90 candela=16000 left=10",
  "lamp blue at=0,1,5.6 aim=0,1,0 beam=80 candela=10000 color=0000ff",
  "lamp spare at=3,1,3.6 aim=right beam=20 soft=5 candela=400",
]

pub const hall = "stage width=12 depth=3\n{lamps.join("\n")}"

pub const show = """
  mark center at=0,1
  mark right at=3,1
  mark left at=-3,1
  mark corner at=6,3
  cue dusk level=500
    on top at=50
    on blue
  cue spot level=1000
    on top
    marks center
  """

// It names no mark, so it can be read without any.
pub const bare_hall = "stage width=8 depth=4\nlamp top at=0,2,5.6 aim=0,2,0 beam=40 candela=16000\n"

// At full, its lamp gives its mark 250 lux. The lamp's line is last and has no ending, so a test
// can add a setting to it.
pub const key_hall = """
  stage width=8 depth=6
  mark a at=0,3
  lamp key at=0,3,5.6 aim=a beam=20 candela=4000
  """

// At its max, key gives the mark 200 lux, and fill gives it 100.
pub const key_and_fill_hall = "{key_hall} max=80\nlamp fill at=0,3,5.6 aim=a beam=20 candela=1600\n"

pub const key_and_fill_show = """
  cue day level=250
    on key at=10
  cue noon level=300.001
    on key
    on fill at=10

  """

// Each lamp is 4 m above one of the trio's marks, which are 3 m apart.
pub const trio_hall = """
  stage width=8 depth=6
  lamp wash at=0,3,5.6  aim=0,3,0  beam=90 candela=4000
  lamp spot at=-3,3,5.6 aim=-3,3,0 beam=20 candela=3200
  lamp side at=3,3,5.6  aim=3,3,0  beam=90 candela=2000
  """

pub const trio_marks = "mark ann at=-3,3\nmark bo  at=0,3\nmark cy  at=3,3"

pub const trio_show = """
  {trio_marks}
  cue day level=150
    on wash at=50
    on spot at=20
    on side
  cue dusk level=100
    on wash at=50
    marks bo
  """

pub const trio_trims = """
  trim day wash at=40
  trim day wash at=30
  trim day side at=0
  trim day spot at=60
  trim dusk side spot at=25
  """

// The cells are 100 mm by 200 mm. The lamp is 1 m above the faces, so x meters out it gives
// 1000 / (1 + x²) lux: twice the level at 0.5 m, the level at 1.22 m, and half of it at 2 m.
pub const strip = """
  stage width=7.6 depth=0.2 face=1.2
  lamp a at=0,0.1,2.2 aim=0,0.1,0 beam=140 candela=1000
  mark near at=1,0.1
  mark far at=-3,0.1
  mark unused at=3,0.1
  cue one level=400
    on a
    marks far near
  """
