// Draws a plan in characters, with the audience at the bottom.
import ./grid { Grid }
import ./light { Beam }
import ./meter { Reading }
import ./patch { Patch }
import ./plot { Level, Stage }
import ./raster
import ./report
import ./room { Room }
import ./space { Point }

const legend = "  blank: no light   . :  below the level   + #  at it or above   !A!  a dim mark"

pub fn draw(stage: Stage, beams: [Beam], level: Level, readings: [Reading]) -> Text {
  // A terminal's characters are about twice as tall as they're wide.
  grid = Grid(stage, 76, 24, stretch: 2)
  var lines = List.filled_by(grid.rows, index => {
    raster.light_row(beams, grid.row(index)).totals.map(total => shade(total, level))
  })

  // Dim marks come first, so that a lit one never takes their room.
  var room = Room(), crowded_out = List<Text>()
  for is_dim in [true, false] {
    for i, reading in readings {
      if reading.is_dim != is_dim { continue }
      tag = if is_dim { "!{report.letters_of(i)}!" } else { "({report.letters_of(i)})" }
      patch = patch_for(tag, reading.mark.point, grid)
      if room.reserve(patch) {
        lines[patch.top][patch.left..patch.left + patch.width].copy_from(tag.bytes[..patch.width])
      } else {
        crowded_out.push(tag)
      }
    }
  }

  border = "  +{"-".repeat(grid.columns)}+\n"
  var text = copy border
  for line in lines { text.add("  |{line.utf8_lossy()}|\n") }
  text.add("{border}{legend}\n")
  if not crowded_out.is_empty() {
    text.add("  too near another mark to draw: {crowded_out.join(" ")}\n")
  }

  text
}

fn shade(total: Int, level: Level) -> u8 {
  claim (result is '+' | '#') == (total > 0 and total >= level)

  if total <= 0 { return ' ' }
  if total < level {
    return if total < level / 2 { '.' } else { ':' }
  }

  if total < 2 * level { '+' } else { '#' }
}

// A tag near the side is moved in, and one that's wider than the whole plan is cut.
fn patch_for(tag: Str, point: Point, grid: Grid) -> Patch {
  width = min(tag.size, grid.columns)
  left = (grid.column_at(point.x) - width / 2).clamp(0, grid.columns - width)
  Patch { left, top: grid.row_at(point.y), width, height: 1 }
}
