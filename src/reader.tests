import ./statement { statements_of }

fn read(text: Str) -> Plot { plot_of(statements_of("f", text)) }

const sample = """
  cue one level=250.5
    on key at=40
    marks b
  cue two level=0
    on key fill
  lamp key at=1,-2,5.5 aim=a beam=30 soft=15 candela=900 color=#FF8000 left=5 top=-2.5,10
  lamp fill at=0,0,5 aim=0,1,0 beam=50 candela=100
  mark a at=-4,0
  mark b at=4,6
  stage width=8 depth=6
  """

test "every part of a plot is read, in any order" {
  plot = read(sample)
  a = Mark { name: "a", point: Point { x: -4000, y: 0, z: 1600 } }
  b = Mark { name: "b", point: Point { x: 4000, y: 6000, z: 1600 } }
  key = Focus {
    position: Point { x: 1000, y: -2000, z: 5500 },
    aim: a.point,
    angle: 30.0,
    soft: 15.0,
    shutters: [Shutter { side: :top, cut: -2.5, turn: 10.0 }, Shutter { side: :left, cut: 5.0 }],
    candela: 900,
    color: Color { red: 255, green: 128, blue: 0 },
  }

  expect plot.stage == Stage { width: 8000, depth: 6000, face: 1600 }
  expect plot.lamps[0] == Lamp("key", key)
  expect plot.cues.map(cue => cue.level) == [250_500, 0]
  expect plot.cues.map(cue => plot.beams_in(cue).map(beam => beam.percent)) == [[40, 0], [100, 100]]
  expect plot.cues.map(cue => plot.marks_in(cue)) == [[b], [a, b]]
}

// The problem that one more line would cause.
fn refusal(line: Str) -> Text {
  _ = read("{sample}\n{line}") catch mistake { return mistake.text().trim_prefix("f:11: ") }
  "accepted"
}

test refusal {
  "stage width=1 depth=1"                   => "there's already a stage"
  "mark a at=0,0"                           => "there's already a mark named 'a'"
  "mark c at=4.001,0"                       => "the mark 'c' is off the stage"
  "mark c at=0,-0.001"                      => "the mark 'c' is off the stage"
  "mark c at=0,6.001"                       => "the mark 'c' is off the stage"
  "mark c at=0,1,2"                         => "a mark needs at=X,Y"
  "lamp key"                                => "there's already a lamp named 'key'"
  "lamp c at=0,1"                           => "a lamp needs at=X,Y,Z"
  "lamp c at=0,0,5 aim=z"                   => "there's no mark named 'z'"
  "lamp c at=4,6,1.6 aim=b"                 => "a lamp can't be aimed at itself"
  "lamp c at=0,0,5 aim=b beam=9 soft=4.501" => "soft= can't be more than half of beam=9"
  "lamp c at=0,0,5 aim=b beam=9"            => "'lamp' needs candela="
  "lamp c at=0,0,5 aim=b beam=9 candela=1 color=red" => "color= needs six hex digits, such as ffd9b0, not 'red'"
  "lamp c at=0,0,500.001"                   => "at= needs a number from -500 to 500, with at most 3 decimals, not '500.001'"
  "cue ONE level=1"                         => "there's already a cue named 'one'"
  "cue three"                               => "'cue' needs level="
  "on key at=5"                             => "this cue has already set 'key'"
  "on nobody"                               => "there's no lamp named 'nobody'"
  "marks"                                   => "'marks' needs at least one name"
}

test "a plot needs a stage and a cue, and a cue doesn't run on into the next file" {
  expect read("") fails Mistake { problem: "the plot has no stage", .. }
  expect read("stage width=1 depth=1") fails Mistake { problem: "the plot has no cue", .. }
  expect plot_of(statements_of("f", sample) + statements_of("g", "marks a")) fails Mistake {
    problem: "'marks' has to follow a cue",
    ..,
  }
}
