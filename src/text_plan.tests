import ./light { total_at }
import ./plot { Mark }
import ./samples { MeasuredCue, Rig, first_cue_of }
import ./space { Point }

fn plan_of(text: Str) -> List<Text> {
  MeasuredCue { stage, cue, beams, readings } = first_cue_of(text)
  draw(stage, beams, cue.level, readings).lines().map(line => Text(line))
}

// The cells are 100 mm by 200 mm. The lamp is 1 m above the faces, so x meters out it gives about
// 1000 / (1 + x²) lux: 780 at 0.53 m, 390 at 1.25 m and 195 at 2.03 m.
test "a plan shows the pool, its shutters and the marks, with upstage at the top" {
  plan = plan_of("""
    stage width=7.6 depth=0.6
    lamp a at=0,0.3,2.6 aim=0,0.3,0 beam=140 candela=1000 left=45 top=5
    mark hidden at=3.8,0
    mark lit at=0,0.1
    mark dark at=-3.8,0.6
    cue one level=392
      on a
    """)
  expect plan[1..4] == [
    "  |!C!                                                                         |",
    "  |                            +++++##########+++++++::::::::.......           |",
    "  |                            +++++####(B)###+++++++::::::::.......        !A!|",
  ]
}

test "a lit mark never hides a dim one, and a plan may be narrower than a tag" {
  plan = plan_of("""
    stage width=0.1 depth=40
    lamp a at=0,2,3 aim=lit beam=1 candela=1000
    mark dim at=0,2.1
    mark lit at=0,2
    cue one level=1
      on a
    """)
  expect plan.has("  |!|") and not plan.has("  |(|")
}

test shade {
  0, 0       => ' '
  1, 0       => '#'
  0, 1000    => ' '
  1, 1000    => '.'
  499, 1000  => '.'
  500, 1000  => ':'
  999, 1000  => ':'
  1000, 1000 => '+'
  1999, 1000 => '+'
  2000, 1000 => '#'
}

test "each character is the shade of a mark at its middle" (rig: Rig, level: Level) {
  beams = rig.map(sample => sample.beam())
  lines = draw(Stage { width: 7600, depth: 1000, face: 500 }, beams, level, []).lines()
  expect lines.size == 8
  for row in 0..5 {
    cells = List.filled_by(76, column => {
      shade(total_at(beams, Point { x: 100 * column - 3750, y: 900 - 200 * row, z: 500 }), level)
    })

    expect lines[1 + row] == "  |{cells.utf8_lossy()}|"
  }
}

test "marks past Z are drawn too" {
  marks = List.filled_by(28, i => "mark m{i} at={i % 14 - 7},{i / 14}")
  plan = plan_of("stage width=15 depth=1\ncue one level=1\n{marks.join("\n")}").join("\n")
  for i in 1..28 { expect plan.count("!{report.letters_of(i)}!") == 1 }
}

test "a lit mark between two dim ones isn't drawn as dim" {
  plan = plan_of("""
    stage width=7.6 depth=0.2
    lamp a at=0.05,0.1,5 aim=b beam=4 candela=10000
    mark a at=-0.15,0.1
    mark b at=0.05,0.1
    mark c at=0.25,0.1
    cue one level=100
      on a
    """)
  expect plan[1].trim_chars(ascii_set(" |")) == "!A!#!C!"
}

// Someone in a line across the stage, a number of cells from its left side.
data Actor { column: Int where 0 <= it <= 75, is_dim: Bool }

test "in any crowd, each mark's tag is whole, on the plan or named under it" (actors: List<Actor>) {
  readings = List.filled_by(actors.size, i => {
    point = Point { x: 100 * actors[i].column - 3750, y: 100, z: 0 }
    Reading { mark: Mark { name: "m", point }, total: 0, is_dim: actors[i].is_dim, reaches: [] }
  })

  plan = draw(Stage { width: 7600, depth: 200, face: 0 }, [], 1, readings).replace(legend, "")
  var rest = Text(plan.lines()[1])
  for i, actor in actors {
    tag = if actor.is_dim { "!{report.letters_of(i)}!" } else { "({report.letters_of(i)})" }
    expect plan.count(tag) == 1
    rest = rest.replace(tag, " ")
  }

  expect rest.replace(" ", "") == "||"
}
