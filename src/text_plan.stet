// Draws a plan in characters, with the audience at the bottom.
import ./grid { Grid }
import ./light { Beam }
import ./meter { Reading }
import ./plot { Level, Stage }
import ./raster
import ./report

const legend = "  blank: no light   . :  below the level   + #  at it or above   !A!  a dim mark"

pub fn draw(stage: Stage, beams: [Beam], level: Level, readings: [Reading]) -> Text {
  // A terminal's characters are about twice as tall as they're wide.
  grid = Grid(stage, 76, 24, stretch: 2)
  var lines = List.filled_by(grid.rows, index => {
    raster.light_row(beams, grid.row(index)).totals.map(total => shade(total, level))
  })

  // Dim marks come last, so that a lit one never hides them.
  for is_dim in [false, true] {
    for i, reading in readings {
      if reading.is_dim != is_dim { continue }
      tag = if is_dim { "!{report.label(i)}!" } else { "({report.label(i)})" }
      point = reading.mark.point
      write_centered(edit lines[grid.row_at(point.y)], grid.column_at(point.x), tag)
    }
  }

  border = "  +{"-".repeat(grid.columns)}+\n"
  var text = copy border
  for line in lines { text.add("  |{line.utf8_lossy()}|\n") }
  "{text}{border}{legend}\n"
}

fn shade(total: Int, level: Level) -> u8 {
  claim (result is '+' | '#') == (total > 0 and total >= level)

  if total <= 0 { return ' ' }
  if total < level {
    return if total < level / 2 { '.' } else { ':' }
  }

  if total < 2 * level { '+' } else { '#' }
}

// A tag near the side is moved in, and one that's wider than the whole plan is cut.
fn write_centered(edit line: List<u8>, column: Int, tag: [u8]) {
  shown = tag.first_items(line.size)
  start = (column - shown.size / 2).clamp(0, line.size - shown.size)
  line[start..start + shown.size].copy_from(shown)
}
