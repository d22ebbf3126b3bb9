// Stripes whatever is below the level. They go by the totals alone, so brightening can't move them.
import ../canvas { put_pixel }
import ../light { Color }
import ../plot { Level }

// A stripe is a gray line beside a black one, so that it shows on light of any color.
pub const hatching = Color { red: 72, green: 72, blue: 84 }
pub const black = Color { red: 0, green: 0, blue: 0 }

// Each row's stripes are a pixel to the left of those above, so they slant at 45°.
pub fn paint_row(edit pixels: [u8], totals: [Int], level: Level, row: Size, scale: Int) {
  period = 12 * scale
  for start in -(row % period)..totals.size by period {
    for i in max(start, 0)..min(start + 2 * scale, totals.size) {
      if totals[i] < level {
        put_pixel(edit pixels, i, if i < start + scale { hatching } else { black })
      }
    }
  }
}
