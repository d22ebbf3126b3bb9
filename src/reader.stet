// Builds a plot from its statements. They're taken a kind at a time, so a name can be used before
// the line or the file that gives it.
part reader_specs, proofs/reader

import codec
import unicode
import ./cone { Shutter, Side }
import ./light { Color, Focus, Lamp, Percent }
import ./plot { Cue, Mark, Plot, Stage }
import ./space { Coordinate, Point, max_coordinate }
import ./statement { Keyword, Mistake, Number, Statement, shown }

// This many of the strongest lamps still add up to less than 2^63 millilux.
const max_lamps = 1_000_000

// The names of one kind, each with its place in the plot's list.
type Names { kind: Keyword, places: Map<Text, Size> = Map() }

fn Names.add(edit self, name: Str, statement: Statement) {
  if @places.has(name) {
    fail statement.mistake("there's already a {@kind.name} named '{name}'")
  }

  @places[name] = @places.size
}

fn Names.find(self, name: Str, statement: Statement) -> Size {
  @places.get(name) else fail statement.mistake("there's no {@kind.name} named '{name}'")
}

pub fn plot_of(statements: [Statement]) -> Plot {
  // No mark, lamp or cue is dropped.
  claim if succeeds {
    result.marks.size == statements.count(statement => statement.keyword is :mark)
      and result.lamps.size == statements.count(statement => statement.keyword is :lamp)
      and result.cues.size == statements.count(statement => statement.keyword is :cue)
  }

  claim if succeeds { not result.marks.is_empty() }

  // Each lamp has the name and the max that its line gives it.
  claim if succeeds { keep_lamp_lines(result.lamps, statements, statements.size) }

  // No lamp is below any part of the stage.
  claim if succeeds {
    every lamp in result.lamps { is_clear_of_floor(lamp.cone.apex, result.stage) }
  }

  // A cue checks the marks that its lines name. With no such line it names none, and so checks all.
  claim if succeeds { checks_named_marks(result, statements) }
  claim if succeeds { need_marks_lines(result.cues, statements, statements.size) }

  // A cue sets and holds just the lamps that its lines name.
  claim if succeeds { sets_named_lamps(result, statements) }
  claim if succeeds { sets_no_other_lamp(result, statements) }
  claim if succeeds { holds_named_lamps(result, statements) }
  claim if succeeds { holds_no_other_lamp(result, statements) }

  // The highest trim wins.
  claim if succeeds { meets_every_trim(result, statements) }
  claim if succeeds { has_no_other_trim(result, statements) }

  stage = stage_of(statements)
  (marks, mark_names) = marks_of(statements, stage)
  (lamps, lamp_names) = lamps_of(statements, stage, marks, mark_names)
  var cues = List<Cue>()
  add_cues(edit cues, statements, lamp_names, mark_names)
  add_trims(edit cues, statements, lamp_names)

  // This comes last, since any other mistake says more.
  if marks.is_empty() {
    fail Mistake { place: none, problem: "the plot has no mark" }
  }

  Plot { stage, marks, lamps, cues }
}

fn stage_of(statements: [Statement]) -> Stage {
  stages = statements.filter(statement => statement.keyword is :stage)
  statement = stages.first() else fail Mistake { place: none, problem: "the plot has no stage" }
  if stages.size > 1 { fail stages[1].mistake("there's already a stage") }
  if not statement.names.is_empty() { fail statement.mistake("'stage' takes no name") }

  statement.allow(["width", "depth", "face"])
  Stage {
    width: statement.number("width", 0.1, 400).units,
    depth: statement.number("depth", 0.1, 400).units,
    face: statement.number("face", 0, 400, default: 1.6).units,
  }
}

// The stage's edges are on it.
fn is_on_stage(x: Coordinate, y: Coordinate, stage: Stage) -> Bool {
  2 * x.abs() <= stage.width and 0 <= y <= stage.depth
}

fn marks_of(statements: [Statement], stage: Stage) -> (List<Mark>, Names) {
  claim if succeeds {
    (marks, names) = result
    marks.size == statements.count(statement => statement.keyword is :mark)
      and lead_to(names, marks.map(mark => mark.name))
  }

  var marks = List<Mark>(), names = Names { kind: :mark }
  for statement in statements {
    if statement.keyword is not :mark { continue }
    names.add(statement.only_name(), statement)
    marks.push(mark_of(statement, stage))
  }

  (marks, names)
}

fn mark_of(statement: Statement, stage: Stage) -> Mark {
  statement.allow(["at"])
  [x, y] = coordinates(statement, "at") else fail statement.mistake("a mark needs at=X,Y")
  if not is_on_stage(x, y, stage) {
    fail statement.mistake("the mark '{statement.only_name()}' is off the stage")
  }

  Mark { name: statement.only_name(), point: Point { x, y, z: stage.face } }
}

fn coordinates(statement: Statement, key: Str) -> List<Coordinate> {
  limit = Number.units(max_coordinate)
  var numbers = List<Coordinate>()
  for part in statement.required(key).split(',') {
    numbers.push(statement.number_in(key, part, -limit, limit).units)
  }

  numbers
}

fn point_of(statement: Statement, key: Str) -> Point {
  [x, y, z] = coordinates(statement, key) else fail statement.mistake("a lamp needs {key}=X,Y,Z")
  Point { x, y, z }
}

fn lamps_of(
  statements: [Statement],
  stage: Stage,
  marks: [Mark],
  mark_names: Names,
) -> (List<Lamp>, Names) {
  claim if succeeds {
    (lamps, names) = result
    lamps.size == statements.count(statement => statement.keyword is :lamp)
      and lead_to(names, lamps.map(lamp => lamp.name))
      and keep_lamp_lines(lamps, statements, statements.size)
      and every lamp in lamps { is_clear_of_floor(lamp.cone.apex, stage) }
  }

  var lamps = List<Lamp>(), names = Names { kind: :lamp }
  for at, statement in statements {
    invariant lamps.size == statements[..at].count(each => each.keyword is :lamp)

    if statement.keyword is not :lamp { continue }
    if lamps.size == max_lamps {
      fail statement.mistake("a plot can't have over a million lamps")
    }

    names.add(statement.only_name(), statement)
    lamps.push(lamp_of(statement, stage, marks, mark_names))
  }

  (lamps, names)
}

fn lamp_of(statement: Statement, stage: Stage, marks: [Mark], mark_names: Names) -> Lamp {
  claim if succeeds {
    is_line_of(statement, result) and is_clear_of_floor(result.cone.apex, stage)
  }

  (name, focus) = (statement.only_name(), focus_of(statement, marks, mark_names))
  Point { x, y, z } = focus.position
  if z < 0 and is_on_stage(x, y, stage) {
    fail statement.mistake("the lamp '{name}' is under the floor")
  }

  Lamp(name, focus)
}

fn focus_of(statement: Statement, marks: [Mark], mark_names: Names) -> Focus {
  statement.allow([
    "at", "aim", "beam", "soft", "candela", "color", "max", "top", "right", "bottom", "left",
  ])
  position = point_of(statement, "at")
  target = statement.required("aim")
  aim = if target.has(',') {
    point_of(statement, "aim")
  } else {
    marks[mark_names.find(target, statement)].point
  }

  if aim == position { fail statement.mistake("a lamp can't be aimed at itself") }

  angle = statement.number("beam", 1, 179)
  soft = statement.number("soft", 0, 89.5, default: 0)
  if soft * 2 > angle {
    fail statement.mistake("soft= can't be more than half of beam={shown(angle)}")
  }

  Focus {
    position,
    aim,
    angle: F64(angle),
    soft: F64(soft),
    shutters: Side.all.filter_map(side => shutter_of(statement, side)),
    candela: statement.whole_number("candela", 10_000_000),
    color: color_of(statement),
    max: percent_or_full(statement, "max"),
  }
}

fn shutter_of(statement: Statement, side: Side) -> Shutter? {
  setting = try statement.setting(side.name)
  (cut, turn) = setting.cut(',')
  Shutter {
    side,
    cut: F64(statement.number_in(side.name, cut, -90, 90)),
    turn: F64(statement.number_in(side.name, turn else "0", -180, 180)),
  }
}

fn color_of(statement: Statement) -> Color {
  text = statement.setting("color") else "ffffff"
  some([red, green, blue]) = codec.from_hex(text.trim_prefix("#"))
    else fail statement.mistake("color= needs six hex digits, such as ffd9b0, not '{text}'")

  Color { red, green, blue }
}

fn percent_or_full(statement: Statement, key: Str) -> Percent {
  if statement.setting(key) is none { 100 } else { statement.whole_number(key, 100) }
}

// The caller owns the list, since `stet build` can't fully optimize this loop if it makes its own.
fn add_cues(edit cues: List<Cue>, statements: [Statement], lamp_names: Names, mark_names: Names) {
  proved require cues.is_empty()
  claim if succeeds {
    cues.size == statements.count(statement => statement.keyword is :cue)
  }

  claim if succeeds { need_marks_lines(cues, statements, statements.size) }
  claim if succeeds {
    keep_marks_lines(cues, statements, statements.size, mark_names)
  }

  claim if succeeds { keep_on_lines(cues, statements, statements.size, lamp_names) }

  claim if succeeds {
    keep_hold_lines(cues, statements, statements.size, lamp_names)
  }

  claim if succeeds {
    every cue in cues { cue.trims.is_empty() }
  }

  var names_by_key = Map<Text, Text>(), last_cue_file: Text? = none
  for at, statement in statements {
    invariant cues.size == cue_above(statements, at) + 1
    invariant need_marks_lines(cues, statements, at)
    invariant keep_marks_lines(cues, statements, at, mark_names)
    invariant keep_on_lines(cues, statements, at, lamp_names)
    invariant keep_hold_lines(cues, statements, at, lamp_names)
    invariant every cue in cues { cue.trims.is_empty() }

    match statement.keyword {
      :stage | :mark | :lamp | :trim => {}
      :cue => {
        cues.push(cue_of(statement, edit names_by_key))
        last_cue_file = statement.place.file
      }
      :on => {
        check_in_cue(statement, last_cue_file)
        turn_on(edit cues[cues.size - 1].percents, statement, lamp_names)
      }
      :marks => {
        check_in_cue(statement, last_cue_file)
        add_places(edit cues[cues.size - 1].marks, statement, mark_names)
      }
      :hold => {
        check_in_cue(statement, last_cue_file)
        add_places(edit cues[cues.size - 1].holds, statement, lamp_names)
      }
    }
  }

  if cues.is_empty() { fail Mistake { place: none, problem: "the plot has no cue" } }
}

// A cue names its picture's file, and some disks ignore case. So `names_by_key` has each name
// that's taken, under a key that ignores case too.
fn cue_of(statement: Statement, edit names_by_key: Map<Text, Text>) -> Cue {
  statement.allow(["level"])
  name = statement.only_name()
  key = unicode.name_key(name)
  if names_by_key.get(key) is some(earlier) {
    fail statement.mistake("there's already a cue named '{earlier}'")
  }

  names_by_key[key] = name
  Cue { name, level: statement.number("level", 0, 1_000_000).units }
}

fn check_in_cue(statement: Statement, last_cue_file: Text?) {
  keyword = statement.keyword.name
  if last_cue_file != statement.place.file {
    fail statement.mistake("'{keyword}' has to follow a cue")
  }

  if statement.names.is_empty() {
    fail statement.mistake("'{keyword}' needs at least one name")
  }
}

fn turn_on(edit percents: Map<Size, Percent>, statement: Statement, lamp_names: Names) {
  proved require statement.keyword is :on
  claim if succeeds { has_percents(percents, statement, lamp_names) }
  claim every place, percent in old percents { percents.get(place) == percent }
  claim every place, _ in percents {
    (old percents).has(place) or is_named(place, statement.names, lamp_names)
  }

  statement.allow(["at"])
  percent = percent_or_full(statement, "at")
  for name in statement.names {
    lamp = lamp_names.find(name, statement)

    // If the later line won, the order of the lines would change the light.
    if percents.has(lamp) { fail statement.mistake("this cue has already set '{name}'") }
    percents[lamp] = percent
  }
}

// Adds the marks of a `marks` line to a set, or the lamps of a `hold` line.
fn add_places(edit places: Set<Size>, statement: Statement, names: Names) {
  claim if succeeds { has_places(places, statement.names, names) }
  claim every place in old places { places.has(place) }
  claim every place in places {
    (old places).has(place) or is_named(place, statement.names, names)
  }

  statement.allow([])
  for name in statement.names { places.add(names.find(name, statement)) }
}

fn add_trims(edit cues: List<Cue>, statements: [Statement], lamp_names: Names) {
  proved require every cue in cues { cue.trims.is_empty() }
  claim differ_in_trims_alone(cues, old cues)
  claim if succeeds {
    keep_trim_lines(cues, statements, statements.size, lamp_names)
  }

  claim if succeeds { need_trim_lines(cues, statements, lamp_names) }

  cue_names = names_of_cues(cues)
  for at, statement in statements {
    invariant keep_trim_lines(cues, statements, at, lamp_names)

    if statement.keyword is not :trim { continue }
    if statement.names.size < 2 {
      fail statement.mistake("'trim' needs a cue and at least one lamp")
    }

    add_trim(edit cues[cue_names.find(statement.names[0], statement)].trims, statement, lamp_names)
  }
}

// `Names.add` is for a name that may be taken, and needs a line to blame. `cue_of` has already
// refused those by a stricter rule, so this fills in the places directly.
fn names_of_cues(cues: [Cue]) -> Names {
  claim every name, place in result.places { place < cues.size and cues[place].name == name }

  var names = Names { kind: :cue }
  for place, cue in cues { names.places[cue.name] = place }

  names
}

fn add_trim(edit trims: Map<Size, Percent>, statement: Statement, lamp_names: Names) {
  proved require statement.keyword is :trim, statement.names.size >= 2
  claim if succeeds { has_trims(trims, statement, lamp_names) }
  claim every place, percent in old trims { trims.get(place) is some(now) and now >= percent }
  claim every place, percent in trims {
    (old trims).get(place) == percent or gives_trim(statement, place, percent, lamp_names)
  }

  statement.allow(["at"])
  percent = statement.whole_number("at", 100)
  for name in statement.names[1..] {
    lamp = lamp_names.find(name, statement)

    // The highest wins, so the order of the lines can't change the light.
    trims[lamp] = max(percent, trims.get(lamp) else 0)
  }
}
