fn only(line: Str) -> Statement { statements_of("f", line)[0] }

fn problem_in(action: fn() fails Mistake) -> Text {
  action() catch mistake { return mistake.text() }
  "no mistake"
}

test "comments, blank lines, tabs, CR LF and a byte-order mark are passed over" {
  statements = statements_of("f", "\u{feff}# title\r\n\r\n\ton a  b#2 color=#fff # c d=1\r\n")
  expect statements.size == 1 and statements[0].place == Place { file: "f", line: 3 }
  expect statements[0].keyword == :on and statements[0].names == ["a", "b#2"]
  expect statements[0].settings == Map.of_pairs([("color", "#fff")])
}

// Unicode's line endings.
table Ending | characters: Str {
  lf         | "\n"
  cr_lf      | "\r\n"
  cr         | "\r"
  vertical   | "\u{b}"
  form_feed  | "\u{c}"
  next_line  | "\u{85}"
  line       | "\u{2028}"
  paragraph  | "\u{2029}"
}

data Line { has_mark: Bool, has_comment: Bool, ending: Ending }

test "every line is read, under its own number, however the lines end" (lines: List<Line>) {
  var text = "", expected = List<(Int, List<Text>)>()
  for i, line in lines {
    text.add(if line.has_mark { "mark m{i}" } else { " " })
    if line.has_comment { text.add(" # mark no") }
    text.add(line.ending.characters)
    if line.has_mark { expected.push((i + 1, ["m{i}"])) }
  }

  expect statements_of("f", text).map(each => (each.place.line, each.names)) == expected
}

test "numbers are read exactly, and are never rounded" {
  expect only("cue level=1.005").number("level", 0, 9).units == 1005
  expect only("cue").number("level", 0, 9, default: 2.5) == 2.5
  text = each("1.0005", "9.001", "-1", "", "nan", "1e99")
  expect problem_in(() => { _ = only("cue level={text}").number("level", 0, 9) })
    == "f:1: level= needs a number from 0 to 9, with at most 3 decimals, not '{text}'"
}

test "a line that's malformed is refused" {
  expect problem_in(() => { _ = only("\nspot a") })
    == "f:2: a line starts with one of stage, mark, lamp, cue, on, marks, hold, trim, not with 'spot'"
  expect problem_in(() => { _ = only("on a at=1 at=2") }) == "f:1: at= is given twice"
  expect problem_in(() => {
    _ = only(each("cue ../x", `cue ..\x`, "on a,b", "mark a\u{1b}"))
  }).contains("can't be a name")

  expect problem_in(() => only("lamp lfet=3").allow(["left"])) == "f:1: 'lamp' has no setting lfet="
  expect problem_in(() => { _ = only(each("cue", "cue a b")).only_name() })
    == "f:1: 'cue' takes one name, with no spaces in it"
  expect problem_in(() => { _ = only("on").whole_number("at", 100) }) == "f:1: 'on' needs at="
  expect problem_in(() => { _ = only("on at=101").whole_number("at", 100) })
    == "f:1: at= needs a whole number from 0 to 100, not '101'"
}
