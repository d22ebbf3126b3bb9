import ./statement { statements_of }

fn read(text: Str) -> Plot { plot_of(statements_of("f", text)) }

const sample = """
  cue one level=250.5
    on key at=40
    marks b
  cue two level=0
    on key fill
  lamp key at=1,-2,5.5 aim=a beam=30 soft=15 candela=900 color=#FF8000 left=5 top=-2.5,10
  lamp fill at=0,0,5 aim=0,1,0 beam=50 candela=100
  mark a at=-4,0
  mark b at=4,6
  stage width=8 depth=6
  """

test "every part of a plot is read, in any order" {
  plot = read(sample)
  a = Mark { name: "a", point: Point { x: -4000, y: 0, z: 1600 } }
  b = Mark { name: "b", point: Point { x: 4000, y: 6000, z: 1600 } }
  key = Focus {
    position: Point { x: 1000, y: -2000, z: 5500 },
    aim: a.point,
    angle: 30.0,
    soft: 15.0,
    shutters: [Shutter { side: :top, cut: -2.5, turn: 10.0 }, Shutter { side: :left, cut: 5.0 }],
    candela: 900,
    color: Color { red: 255, green: 128, blue: 0 },
  }

  expect plot.stage == Stage { width: 8000, depth: 6000, face: 1600 }
  expect plot.lamps[0] == Lamp("key", key)
  expect plot.cues.map(cue => cue.level) == [250_500, 0]
  expect plot.cues.map(cue => plot.beams_in(cue).map(beam => beam.percent)) == [[40, 0], [100, 100]]
  expect plot.cues.map(cue => plot.marks_in(cue)) == [[b], [a, b]]
}

// The problem that one more line would cause.
fn refusal(line: Str) -> Text {
  _ = read("{sample}\n{line}") catch mistake { return mistake.text().trim_prefix("f:11: ") }
  "accepted"
}

test refusal {
  "stage width=1 depth=1"                   => "there's already a stage"
  "mark a at=0,0"                           => "there's already a mark named 'a'"
  "mark c at=4.001,0"                       => "the mark 'c' is off the stage"
  "mark c at=-4.001,0"                      => "the mark 'c' is off the stage"
  "mark c at=0,-0.001"                      => "the mark 'c' is off the stage"
  "mark c at=0,6.001"                       => "the mark 'c' is off the stage"
  "mark c at=0,1,2"                         => "a mark needs at=X,Y"
  "lamp key"                                => "there's already a lamp named 'key'"
  "lamp c at=0,1"                           => "a lamp needs at=X,Y,Z"
  "lamp c at=0,0,5 aim=z"                   => "there's no mark named 'z'"
  "lamp c at=4,6,1.6 aim=b"                 => "a lamp can't be aimed at itself"
  "lamp c at=0,0,5 aim=b beam=9 soft=4.501" => "soft= can't be more than half of beam=9"
  "lamp c at=0,0,5 aim=b beam=9"            => "'lamp' needs candela="
  "lamp c at=0,0,5 aim=b beam=9 candela=1 color=red" => "color= needs six hex digits, such as ffd9b0, not 'red'"
  "lamp c at=0,0,500.001"                   => "at= needs a number from -500 to 500, with at most 3 decimals, not '500.001'"
  "cue ONE level=1"                         => "there's already a cue named 'one'"
  "cue three"                               => "'cue' needs level="
  "on key at=5"                             => "this cue has already set 'key'"
  "cue three level=1\non key at=0\non key"  => "f:13: this cue has already set 'key'"
  "on nobody"                               => "there's no lamp named 'nobody'"
  "marks"                                   => "'marks' needs at least one name"
  "hold"                                    => "'hold' needs at least one name"
  "hold key nobody"                         => "there's no lamp named 'nobody'"
  "trim at=5"                               => "'trim' needs a cue and at least one lamp"
  "trim one at=5"                           => "'trim' needs a cue and at least one lamp"
  "trim one key"                            => "'trim' needs at="
  "trim one key at=5.5"                     => "at= needs a whole number from 0 to 100, not '5.5'"
  "trim one key nobody at=5"                => "there's no lamp named 'nobody'"
  "trim three key at=5"                     => "there's no cue named 'three'"
  "trim ONE key at=5"                       => "there's no cue named 'ONE'"
  "trim key fill at=5"                      => "there's no cue named 'key'"
}

test "a cue that's given twice is named as it was written" {
  expect refusal("cue Straße level=1\ncue Straße level=2")
    == "f:12: there's already a cue named 'Straße'"
}

test "any name that's taken is refused in the spelling that took it" (picks: List<u8>) {
  letters: List<Text> = ["a", "B", "é", "É", "e\u{301}", "ß", "Σ", "ς", "7", "-"]
  name = "Q{picks.map(pick => letters[pick % letters.size]).join("")}"
  (keyword, again, settings) = each(
    ("mark", name, "at=0,0"),
    ("lamp", name, "at=0,0,5 aim=a beam=9 candela=1"),
    ("cue", name, "level=1"),
    ("cue", name.replace("Q", "q"), "level=1"),
  )

  expect refusal("{keyword} {name} {settings}\n{keyword} {again} {settings}")
    == "f:12: there's already a {keyword} named '{name}'"
}

// A plot with one line of each kind, in which the line that has this keyword is replaced.
fn with_line(keyword: Str, line: Str) -> Text {
  lines = [
    "stage width=400 depth=400",
    "mark m at=0,0",
    "lamp l at=0,0,5 aim=0,0,0 beam=179 candela=1",
    "cue c level=1",
    "on l",
    "marks m",
    "hold l",
    "trim c l at=1",
  ]

  lines
    .map(each => if each.starts_with("{keyword} ") { line.replace("$", each) } else { Text(each) })
    .join("\n")
}

fn problem_with(keyword: Str, line: Str) -> Text {
  _ = read(with_line(keyword, line)) catch mistake { return mistake.problem }
  "accepted"
}

table settings_of(keyword: Keyword) -> Str {
  :stage => "width depth face"
  :mark  => "at"
  :lamp  => "at aim beam soft candela color max top right bottom left"
  :cue   => "level"
  :on    => "at"
  :marks => ""
  :hold  => ""
  :trim  => "at"
}

test "every kind of line refuses a setting that's misspelled, or that belongs to another kind" {
  for keyword in Keyword.all {
    for key in Keyword.all.map(kind => settings_of(kind)).join(" ").words().list()
        + ["lfet", "Left"] {
      if settings_of(keyword).words().has(key) { continue }
      expect problem_with(keyword.name, "$ {key}=1") == "'{keyword.name}' has no setting {key}="
    }
  }
}

test "a line with a word too many is refused, so a setting that lost its = isn't dropped" {
  keyword = each("mark", "lamp", "cue")
  expect problem_with(keyword, "$ left 5") == "'{keyword}' takes one name, with no spaces in it"
  expect problem_with("stage", "$ face 1") == "'stage' takes no name"
  expect problem_with("marks", "marks m n") == "there's no mark named 'n'"
}

// The ranges are those in NOTES.md.
test "a number is accepted at both ends of its range, and refused just past them" {
  lamp = "lamp l at=0,0,5 aim=0,0,0"
  ranges: List<(Text, Text, Number, Number, Number)> = [
    ("width", "stage depth=1 width=?", 0.1, 400, 0.001),
    ("depth", "stage width=1 depth=?", 0.1, 400, 0.001),
    ("face", "stage width=1 depth=1 face=?", 0, 400, 0.001),
    ("at", "lamp l at=?,0,5 aim=m beam=9 candela=1", -500, 500, 0.001),
    ("aim", "lamp l at=0,0,5 aim=0,?,0 beam=9 candela=1", -500, 500, 0.001),
    ("beam", "{lamp} candela=1 beam=?", 1, 179, 0.001),
    ("soft", "{lamp} candela=1 beam=179 soft=?", 0, 89.5, 0.001),
    ("top", "{lamp} candela=1 beam=9 top=?", -90, 90, 0.001),
    ("left", "{lamp} candela=1 beam=9 left=0,?", -180, 180, 0.001),
    ("candela", "{lamp} beam=9 candela=?", 0, 10_000_000, 1),
    ("max", "{lamp} beam=9 candela=1 max=?", 0, 100, 1),
    ("level", "cue c level=?", 0, 1_000_000, 0.001),
    ("at", "on l at=?", 0, 100, 1),
    ("at", "trim c l at=?", 0, 100, 1),
  ]

  for (key, line, low, high, step) in ranges {
    keyword = line.cut(' ').0
    for number in [low, high] {
      expect problem_with(keyword, line.replace("?", shown(number))) == "accepted"
    }

    for number in [low - step, high + step] {
      problem = problem_with(keyword, line.replace("?", shown(number)))
      expect problem.starts_with("{key}= needs a")
        and problem.contains("from {shown(low)} to {shown(high)}")
    }
  }
}

type Face = Int where 0 <= it <= 400_000

fn meters(millimeters: Int) -> Text { "{Number.units(millimeters)}" }

fn written(point: Point) -> Text { "{meters(point.x)},{meters(point.y)},{meters(point.z)}" }

test "any stage reads back, with its marks at face height" (
  width: plot.StageLength,
  depth: plot.StageLength,
  face: Face,
  across: u32,
  back: u32,
) {
  point = Point { x: Int(across) % width - width / 2, y: Int(back) % depth, z: face }
  found = read("""
    stage width={meters(width)} depth={meters(depth)} face={meters(face)}
    mark m at={meters(point.x)},{meters(point.y)}
    cue c level=1
    """)
  expect found.stage == Stage { width, depth, face } and found.marks == [Mark { name: "m", point }]
}

test "on any stage, a lamp is refused just if it's below the floor and within the edges" (
  width: plot.StageLength,
  depth: plot.StageLength,
  drop: Face,
) {
  side = width / 2
  for x in [-side - 1, -side, 0, side, side + 1] {
    for y in [-1, 0, depth / 2, depth, depth + 1] {
      for z in [-1 - drop, -1, 0, 1] {
        text = """
          lamp l at={written(Point { x, y, z })} aim=m beam=9 candela=1
          stage width={meters(width)} depth={meters(depth)}
          mark m at=0,0
          cue c level=1
          """
        if z < 0 and x.abs() <= side and 0 <= y <= depth {
          expect read(text) fails Mistake { problem: "the lamp 'l' is under the floor", .. }
        } else {
          expect read(text).lamps[0].cone.apex == Point { x, y, z }
        }
      }
    }
  }
}

// Angles are in thousandths of a degree.
data WrittenShutter {
  cut: Int where -90_000 <= it <= 90_000,
  turn: Int where -180_000 <= it <= 180_000,
}

data WrittenLamp {
  position: Point,
  aim: Point,
  angle: Int where 1000 <= it <= 179_000,
  soft_percent: light.Percent,
  shutters: [WrittenShutter?; 4],
  candela: light.Candela,
  color: Color,
  max: light.Percent,
} where position != aim

test "any lamp reads back, unless it's under the floor" (lamp: WrittenLamp) {
  WrittenLamp { position, aim, angle, candela, color, .. } = lamp
  soft = angle * lamp.soft_percent / 200
  var line = "lamp l at={written(position)} aim={written(aim)} beam={Number.units(angle)}"
  line.add(" soft={Number.units(soft)} candela={candela} max={lamp.max}")
  line.add(" color={codec.hex([color.red, color.green, color.blue])}")

  var shutters = List<Shutter>()
  for i, side in Side.all {
    some(WrittenShutter { cut, turn }) = lamp.shutters[i] else continue
    line.add(" {side.name}={Number.units(cut)},{Number.units(turn)}")
    shutters.push(Shutter { side, cut: F64(cut) / 1000.0, turn: F64(turn) / 1000.0 })
  }

  focus = Focus {
    position,
    aim,
    angle: F64(angle) / 1000.0,
    soft: F64(soft) / 1000.0,
    shutters,
    candela,
    color,
    max: lamp.max,
  }

  if position.z < 0 and position.x.abs() <= 200_000 and 0 <= position.y <= 400_000 {
    expect problem_with("lamp", line) == "the lamp 'l' is under the floor"
  } else {
    expect read(with_line("lamp", line)).lamps == [Lamp("l", focus)]
  }
}

test "any level and percent read back" (level: plot.Level, percent: light.Percent) {
  expect read(with_line("cue", "cue c level={Number.units(level)}")).cues[0].level == level
  expect read(with_line("on", "on l at={percent}")).cues[0].percents.values() == [percent]
}

test "a large show keeps every name on a long line, and each lamp is aimed at its own mark" {
  names = List.filled_by(300, i => "n{i}")
  var text = "stage width=1 depth=300\ncue c level=1\non {names.join(" ")} at=3\n"
  text.add("marks {names.reversed().join(" ")}\n")
  for i, name in names {
    text.add("mark {name} at=0,{i}\nlamp {name} at=0,0,5 aim={name} beam=9 candela=1\n")
  }

  found = read(text)
  expect found.marks_in(found.cues[0]).map(mark => mark.name) == names.reversed()
  expect found.beams_in(found.cues[0]).map(beam => beam.percent) == List.filled(300, 3)
  expect found.lamps.map(lamp => lamp.cone.axis.y) == List.filled_by(300, i => 1000 * i)
}

test "a lamp is white, hard and unshuttered unless it says otherwise" {
  (position, aim) = (Point { x: 0, y: 0, z: 5000 }, Point { x: 0, y: 1000, z: 0 })
  white = Color { red: 255, green: 255, blue: 255 }
  focus = Focus { position, aim, angle: 50.0, soft: 0.0, shutters: [], candela: 100, color: white }
  expect read(sample).lamps[1] == Lamp("fill", focus)
}

test "a cue takes every name on each of its lines, in the order given" {
  found = read(
    "{sample}\nmark c at=0,0\nmark d at=0,0\ncue x level=1\nmarks d a\non fill key at=7\nmarks a c"
  )
  expect found.marks_in(found.cues[2]).map(mark => mark.name) == ["d", "a", "c"]
  expect found.beams_in(found.cues[2]).map(beam => beam.percent) == [7, 7]
}

test "a plot needs a stage and a cue, and a cue doesn't run on into the next file" {
  expect read("") fails Mistake { problem: "the plot has no stage", .. }
  expect read("stage width=1 depth=1") fails Mistake { problem: "the plot has no cue", .. }
  expect plot_of(statements_of("f", sample) + statements_of("g", "marks a")) fails Mistake {
    problem: "'marks' has to follow a cue",
    ..,
  }

  expect plot_of(statements_of("f", sample) + statements_of("g", "on fill")) fails Mistake {
    problem: "'on' has to follow a cue",
    ..,
  }
}

fn percents_in(found: Plot) -> List<List<light.Percent>> {
  found.cues.map(cue => found.beams_in(cue).map(beam => beam.percent))
}

test "a trim raises, lowers, turns on or turns off its lamps, in its own cue alone" {
  expect percents_in(read("{sample}\ntrim one key at=41")) == [[41, 0], [100, 100]]
  expect percents_in(read("{sample}\ntrim one key at=39")) == [[39, 0], [100, 100]]
  expect percents_in(read("{sample}\ntrim one fill fill at=7")) == [[40, 7], [100, 100]]
  expect percents_in(read("{sample}\ntrim two fill key at=0")) == [[40, 0], [0, 0]]
}

data WrittenTrim { is_in_two: Bool, is_of_fill: Bool, percent: light.Percent, above_line: u8 }

test "the highest trim wins, wherever each of them is" (trims: List<WrittenTrim>) {
  var lines = sample.lines().map(line => Text(line))
  var expected: List<List<light.Percent>> = [[40, 0], [100, 100]]

  for trim in trims {
    (cue, lamp) = (if trim.is_in_two { 1 } else { 0 }, if trim.is_of_fill { 1 } else { 0 })
    line = "trim {["one", "two"][cue]} {["key", "fill"][lamp]} at={trim.percent}"
    lines.insert(trim.above_line % (lines.size + 1), line)

    rivals = trims.filter(
      other => other.is_in_two == trim.is_in_two and other.is_of_fill == trim.is_of_fill
    )
    if rivals.all(other => other.percent <= trim.percent) { expected[cue][lamp] = trim.percent }
  }

  expect percents_in(read(lines.join("\n"))) == expected
}

test "a hold belongs to the cue above it, even if it's repeated or its lamp is off" {
  found =
    read("{sample}\ncue x level=1\nhold fill fill\non key\ncue y level=1\nhold key\nhold fill key")
  expect found.cues.map(cue => cue.holds.keys()) == [[], [], [1], [0, 1]]
  expect percents_in(found) == [[40, 0], [100, 100], [100, 0], [0, 0]]
}

test "a hold needs a cue above it in its own file" {
  expect read("hold key\n{sample}") fails Mistake { problem: "'hold' has to follow a cue", .. }
  expect plot_of(
    statements_of("f", sample) + statements_of("g", "trim one key at=1\nhold key")
  ) fails Mistake { problem: "'hold' has to follow a cue", .. }
}

test "a max is a whole number, and is 100 if it's left out" {
  expect read(sample).lamps.map(lamp => lamp.max) == [100, 100]
  for text in ["101", "-1", "79.5", "80.0", "80%", "80,90", "full", "", "18446744073709551696"] {
    expect problem_with("lamp", "$ max={text}")
      == "max= needs a whole number from 0 to 100, not '{text}'"
  }

  expect problem_with("lamp", "$ max=80 max=80") == "max= is given twice"
}

test "a lamp runs at its max if it's set higher, and otherwise just as it's set" {
  limited = sample.replace("candela=900", "candela=900 max=40")
  expect percents_in(read(limited)) == [[40, 0], [40, 100]]
  expect percents_in(read("{limited}\nhold key\ntrim one key fill at=41")) == [[40, 41], [40, 100]]
  expect percents_in(read("{limited}\ntrim two key at=39")) == [[40, 0], [39, 100]]
  expect percents_in(read(limited.replace("max=40", "max=0"))) == [[0, 0], [0, 100]]
}
