// Stripes whatever is below the level. They go by the totals alone, so brightening can't move them.
import ../canvas { put_pixel }
import ../light { Color }
import ../plot { Level }

// A stripe is a gray line beside a black one, so that it shows on light of any color.
pub const hatching = Color { red: 72, green: 72, blue: 84 }
pub const black = Color { red: 0, green: 0, blue: 0 }

// Paints one row of cells. `light_in` gives the color of a cell that no stripe covers. Each row's
// stripes are a pixel to the left of those above, so they slant at 45°.
pub fn paint_row(
  edit pixels: [u8],
  totals: [Int],
  level: Level,
  row: Size,
  scale: Int,
  light_in: fn(Size) -> Color,
) {
  period = 12 * scale
  var phase = row % period
  for i, total in totals {
    color = if total < level and phase < 2 * scale {
      if phase < scale { hatching } else { black }
    } else {
      light_in(i)
    }

    put_pixel(edit pixels, i, color)
    phase = if phase + 1 == period { 0 } else { phase + 1 }
  }
}
