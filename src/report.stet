// Words a cue's readings for the terminal.
import unicode
import ./meter { Reach, Reading }
import ./plot { Cue }
import ./statement { Number, shown }

pub fn heading(cue: Cue, readings: [Reading]) -> Text {
  dim = readings.count(reading => reading.is_dim)
  marks = readings.size.with_noun("mark", "marks")
  "Cue {cue.name}: {dim} of {marks} below {shown(Number.units(cue.level))} lux"
}

// Has a line for each mark, and under a dim one, a line for each lamp that reaches it.
pub fn mark_list(cue: Cue, readings: [Reading]) -> Text {
  width = readings.map(reading => unicode.display_width(reading.mark.name)).max() else return ""
  var text = ""
  for i, reading in readings {
    text.add(
      "  {label(i)}  {unicode.pad_end(reading.mark.name, width)} {lux(reading.total).pad_start(14)}"
    )
    if reading.is_dim {
      text.add("  DIM, {lux(cue.level - reading.total)} short\n{lamp_list(reading.reaches)}")
    } else {
      text.add("\n")
    }
  }

  text
}

// The brightest lamp comes first. Names settle ties, so the order of the plot's lines doesn't show.
fn lamp_list(reaches: [Reach]) -> Text {
  width = reaches.map(reach => unicode.display_width(reach.lamp)).max()
    else return "       no lamp reaches it\n"
  var text = ""
  for reach in reaches.sorted_by(reach => (-reach.light, -reach.light_at_full, reach.lamp[..])) {
    at_full = "would give {lux(reach.light_at_full)} at full"
    share = match reach.percent {
      0 => "is off, and {at_full}"
      100 => "gives {lux(reach.light)} at full"
      else => "gives {lux(reach.light)} at {reach.percent}%, and {at_full}"
    }

    text.add("       {unicode.pad_end(reach.lamp, width)} {share}\n")
  }

  text
}

// Every digit is shown, so a mark that's just short of the level never looks as if it met it.
fn lux(millilux: Int) -> Text { "{Number.units(millilux)} lux" }

// The letters that stand for a mark on a plan: A to Z, and then AA, AB and so on.
pub fn label(index: Size) -> Text {
  letter = Char(u8('A' + index % 26))
  if index < 26 { "{letter}" } else { "{label(index / 26 - 1)}{letter}" }
}

test label {
  0   => "A"
  25  => "Z"
  26  => "AA"
  701 => "ZZ"
  702 => "AAA"
}
