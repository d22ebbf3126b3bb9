// The lamps, plots and helpers that several modules' tests share.
import random
import ./cone { Shutter, Side }
import ./light { Beam, Color, Focus, Lamp, Percent }
import ./meter { Reading }
import ./plot { Cue, Plot, Stage }
import ./reader
import ./space { Point }
import ./statement { Number, statements_of }

pub fn at(x: Int, y: Int, z: Int) -> Point { Point { x, y, z } }

// Generated lamps hang on a coarse lattice and have whole angles, so that edges often pass exactly
// through the points that are tested.
pub type Step = Int where -6 <= it <= 6
pub data Spot { x: Step, y: Step, z: Step }

pub fn Spot.point(self) -> Point { Point { x: 500 * @x, y: 500 * @y, z: 500 * @z } }

pub data SampleShutter {
  side: Side,
  cut: Int where -20 <= it <= 89,
  turn: Int where -90 <= it <= 90,
}

pub data Sample {
  position: Spot,
  aim: Spot,
  angle: Int where 1 <= it <= 179,
  soft_quarters: Int where 0 <= it <= 4,
  shutters: List<SampleShutter> where it.size <= 4,
  color: Color,
  dimmed_by: Percent,
} where position != aim

pub fn Sample.focus(self) -> Focus {
  Focus {
    position: @position.point(),
    aim: @aim.point(),
    angle: F64(@angle),
    soft: F64(@angle * @soft_quarters) / 8.0,
    shutters: @shutters.map(each => Shutter {
      side: each.side,
      cut: F64(each.cut),
      turn: F64(each.turn),
    }),
    candela: 50_000,
    color: Color { red: 255 - @color.red, green: 255 - @color.green, blue: 255 - @color.blue },
  }
}

pub fn Sample.beam(self) -> Beam {
  Beam { lamp: Lamp("sample", @focus()), percent: 100 - @dimmed_by }
}

// Tests that look at each cell of a plan use the smaller rig, to stay quick.
pub type Rig = List<Sample> where it.size <= 3
pub type LargeRig = List<Sample> where it.size <= 8

// All that it takes to draw a cue.
pub data MeasuredCue { stage: Stage, cue: Cue, beams: List<Beam>, readings: List<Reading> }

pub fn first_cue_of(text: Str) -> MeasuredCue {
  plot = reader.plot_of(statements_of("f", text))
  cue = plot.cues[0]
  beams = plot.beams_in(cue)
  readings = meter.measure_all(beams, plot.marks_in(cue), cue.level)
  MeasuredCue { stage: plot.stage, cue, beams, readings }
}

// Plots whose actors stand so close that a cross is where another's tag would go.
pub const pair = """
  stage width=10 depth=6.5
  mark nurse at=3,3
  mark friar at=3.5,2.78
  lamp key at=0,-3,6 aim=0,3,1.6 beam=56 soft=8 candela=70000
  cue scene level=600
    on key
  """

pub const queue = """
  stage width=10 depth=6.5
  mark ann at=0,3.25
  mark bo at=0,3
  mark cy at=0,2.75
  lamp down at=0,3.25,5.6 aim=ann beam=6 candela=16000
  lamp up at=0,2.75,5.6 aim=cy beam=6 candela=16000
  lamp fill at=0,3,4.6 aim=bo beam=4 candela=1600
  cue queue level=200
    on down up fill
  """

// These two are just so far apart that their tags touch.
pub const neighbors = """
  stage width=10 depth=6.5
  mark 5 at=-1.5,2
  mark 6 at=-0.9,2
  lamp k at=0,-3,6 aim=0,3,1.6 beam=66 soft=8 candela=30000
  cue c level=400
    on k
  """

// Two shutters leave a dim band, 8 cm wide, that runs across the stage at the stripes' own angle.
pub const band = """
  stage width=10 depth=6.5
  mark a at=-3,3
  lamp w at=0.05,3,5.6 aim=0.05,3,0 beam=140 candela=30000 right=-0.6,45
  lamp e at=0.05,3,5.6 aim=0.05,3,0 beam=140 candela=30000 left=-0.6,45
  lamp fill at=0,3,20 aim=0,3,0 beam=90 candela=50000
  cue c level=200
    on w e fill
  """

// A small show for a relight. Its lamps and marks share a few positions, so lamps often tie, and
// its weakest lamps give so little that rounding hides a step of the dimmer. In half of the tours,
// lamps have a max, which may be below, at or above what a cue or a trim sets.
pub data Tour { lamps: List<Text>, show: Text, trims: List<Text> }

pub fn Tour.new(seed: u32) -> Tour {
  var rng = random.new(u64(seed))
  var names: List<Text> = ["a", "Z", "l10", "l2", "é", "b#"]
  rng.shuffle(edit names)
  names.truncate(2 + rng.below(5))

  is_faint = rng.below(3) == 0
  (height, candela, brightest) = if is_faint { (200, 1, 80) } else { (5, 2000, 500_000) }
  var lamps = names.map(name => {
    x = 2 * rng.below(3) - 2
    beam = ["beam=120", "beam=70", "beam=100 soft=40", "beam=20"][rng.below(4)]
    "lamp {name} at={x},1,{height} aim={x},1,0 {beam} candela={candela * (1 + rng.below(2))}"
  })

  var show = "stage width=8 depth=1\n", trims = List<Text>()
  var marks = List.filled_by(5, i => "m{i}")
  for mark in marks { show.add("mark {mark} at={rng.below(7) - 3},1\n") }
  for cue in ["one", "two", "three"] {
    show.add("cue {cue} level={Number.units(rng.below(brightest))}\n")
    rng.shuffle(edit marks)
    if rng.below(2) == 0 { show.add("marks {marks[..1 + rng.below(5)].join(" ")}\n") }
    for name in names {
      if rng.below(6) > 0 {
        show.add("on {name} at={[0, 1, 10, 30, 99, 100][rng.below(6)]}\n")
      }

      if rng.below(6) == 0 { show.add("hold {name}\n") }
      while rng.below(4) == 0 {
        trims.push("trim {cue} {name} at={[0, 5, 50][rng.below(3)]}")
      }
    }
  }

  if rng.below(2) == 0 {
    for edit lamp in lamps { lamp.add(" max={[0, 1, 30, 50, 80, 99, 100][rng.below(7)]}") }
  }

  Tour { lamps, show, trims }
}

pub fn Tour.text(self) -> Text { "{@lamps.join("\n")}\n{@show}{@trims.join("\n")}\n" }

pub fn Tour.plot(self) -> Plot { reader.plot_of(statements_of("tour", @text())) }
