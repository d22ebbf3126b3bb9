// Words a cue's readings for the terminal.
import unicode
import ./meter { Reach, Reading }
import ./plot { Cue, Trim }
import ./statement { Number, shown }

pub fn heading(cue: Cue, readings: [Reading]) -> Text {
  dim = readings.count(reading => reading.is_dim)
  marks = readings.size.with_noun("mark", "marks")
  "Cue {cue.name}: {dim} of {marks} below {shown(Number.units(cue.level))} lux"
}

// Has a line for each mark, and under a dim one, a line for each lamp that reaches it.
pub fn mark_list(cue: Cue, readings: [Reading]) -> Text {
  spec column = widest(readings.map(reading => reading.mark.name))

  // No mark is left out, and just those that are dim are called so and have their lamps listed.
  claim result.bytes == range_list(0, readings.size).flat_map(i => {
    reading = readings[i]
    mark_line(i, reading, column).bytes
      + if reading.is_dim {
        dim_note(cue.level - reading.total).bytes + lamp_list(reading.reaches).bytes
      } else {
        "\n".bytes
      }
  })

  width = widest(readings.map(reading => reading.mark.name))
  var text = ""
  for i, reading in readings {
    text.add(mark_line(i, reading, width))
    if reading.is_dim {
      text.add(dim_note(cue.level - reading.total))
      text.add(lamp_list(reading.reaches))
    } else {
      text.add("\n")
    }
  }

  text
}

fn mark_line(index: Size, reading: Reading, width: Int) -> Text {
  "  {letters_of(index)}  {unicode.pad_end(reading.mark.name, width)} {lux(reading.total).pad_start(14)}"
}

fn dim_note(shortfall: Int) -> Text { "  DIM, {lux(shortfall)} short\n" }

fn lamp_list(reaches: [Reach]) -> Text {
  spec column = widest(reaches.map(reach => reach.lamp))

  // Each lamp has one line, and there's no other.
  claim reaches.is_empty()
    or result.bytes == brightest_first(reaches).flat_map(reach => lamp_line(reach, column).bytes)

  if reaches.is_empty() { return "       no lamp reaches it\n" }
  width = widest(reaches.map(reach => reach.lamp))
  var text = ""
  for reach in brightest_first(reaches) { text.add(lamp_line(reach, width)) }
  text
}

// Names settle ties, so the order of the plot's lines doesn't show.
fn brightest_first(reaches: [Reach]) -> List<Reach> {
  claim is_permutation(result, reaches)

  reaches.sorted_by(reach => (-reach.light, -reach.light_at_max, reach.lamp[..]))
}

fn lamp_line(reach: Reach, width: Int) -> Text {
  at_max = if reach.max == 100 { "at full" } else { "at its max of {reach.max}%" }
  would_give = "would give {lux(reach.light_at_max)} {at_max}"
  share = match reach.percent {
    0 => "is off, and {would_give}"
    percent if percent == reach.max => "gives {lux(reach.light)} {at_max}"
    else => "gives {lux(reach.light)} at {reach.percent}%, and {would_give}"
  }

  "       {unicode.pad_end(reach.lamp, width)} {share}\n"
}

pub fn trim_list(trims: [Trim]) -> Text {
  // Each trim has one line, and there's no other.
  claim result.bytes == trims.flat_map(trim => trimmed_line(trim).bytes)

  var text = ""
  for trim in trims { text.add(trimmed_line(trim)) }
  text
}

fn trimmed_line(trim: Trim) -> Text {
  "  Trimmed: {trim.lamp} is set to {trim.percent}% in place of {trim.own_percent}%\n"
}

fn widest(names: [Text]) -> Int { names.map(name => unicode.display_width(name)).max() else 0 }

// Every digit is shown, so a mark that's just short of the level never looks as if it met it.
pub fn lux(millilux: Int) -> Text { "{Number.units(millilux)} lux" }

// The letters that stand for a mark on a plan: A to Z, and then AA, AB and so on.
pub fn letters_of(index: Size) -> Text {
  letter = Char(u8('A' + index % 26))
  if index < 26 { "{letter}" } else { "{letters_of(index / 26 - 1)}{letter}" }
}

test "a lamp is only called off at 0%, and at full at 100%" {
  percent = each(1, 99)
  expect lamp_line(Reach { lamp: "a", percent, max: 100, light: 5, light_at_max: 7 }, 1)
    == "       a gives 0.005 lux at {percent}%, and would give 0.007 lux at full\n"
}

test "a max is shown from 1% to 99%, even if its light rounds to nothing" {
  limit = each(1, 99)
  expect lamp_line(Reach { lamp: "a", percent: limit, max: limit, light: 0, light_at_max: 0 }, 1)
    == "       a gives 0.000 lux at its max of {limit}%\n"
  expect lamp_line(Reach { lamp: "a", percent: 98, max: 99, light: 0, light_at_max: 0 }, 1)
    == "       a gives 0.000 lux at 98%, and would give 0.000 lux at its max of 99%\n"
}

test "names are lined up by how wide they look" {
  expect widest(["Zoé", "ann"]) == 3 and widest(["舞台", "ann"]) == 4
}

test letters_of {
  0   => "A"
  25  => "Z"
  26  => "AA"
  701 => "ZZ"
  702 => "AAA"
}
