// Draws a plan in color, with the audience at the bottom.
import arrays
import ./canvas { Canvas, put_pixel }
import ./grid { Grid }
import ./light { Beam, Color }
import ./plot { Cue, Level, Stage }
import ./raster

// The most pixels along the stage's longer side.
pub type Pixels = Int where 200 <= it <= 8000

// Each stop doubles the light that's shown.
pub type Stops = Int where -10 <= it <= 10

pub data Look { size: Pixels, brighten: Stops }

const paper = Color { red: 24, green: 24, blue: 30 }
const frame = Color { red: 130, green: 130, blue: 145 }
const hatching = Color { red: 120, green: 44, blue: 58 }

// Where the stage is in the picture. Lines and lettering are `scale` pixels thick.
data Layout { grid: Grid, scale: Int, left: Int, top: Int, width: Size, height: Size }

fn layout_of(stage: Stage, size: Pixels) -> Layout {
  grid = Grid(stage, size, size, stretch: 1)
  scale = size.ceil_div(600)
  margin = 24 * scale
  width = max(grid.columns, 400 * scale) + 2 * margin
  Layout {
    grid,
    scale,
    left: (width - grid.columns) / 2,
    top: margin,
    width,
    height: grid.rows + 2 * margin,
  }
}

pub fn draw(stage: Stage, beams: [Beam], cue: Cue, look: Look) -> Canvas {
  layout = layout_of(stage, look.size)
  Layout { grid, scale, left, top, width, height } = layout
  var canvas = Canvas(width, height, paper)
  canvas.fill(left - scale, top - scale, grid.columns + 2 * scale, grid.rows + 2 * scale, frame)

  gain = gain_of(cue.level, look.brighten)
  stride = 3 * width
  canvas.pixels[top * stride..(top + grid.rows) * stride].parallel_chunks(
    stride,
    (start, edit line) => {
      index = start / stride
      lit = raster.light_row(beams, grid.row(index))
      paint_row(lit, cue.level, gain, index, scale, edit line[3 * left..3 * (left + grid.columns)])
    },
  )

  canvas
}

// Stripes cover whatever is below the level. They go by the totals, so `gain` can't move them.
fn paint_row(
  lit: raster.LitRow,
  level: Level,
  gain: F32,
  index: Int,
  scale: Int,
  edit pixels: [u8],
) {
  period = 7 * scale
  var phase = index % period
  for i, total in lit.totals {
    color = if total < level and phase < scale {
      hatching
    } else {
      Color {
        red: tone(lit.red[i], gain),
        green: tone(lit.green[i], gain),
        blue: tone(lit.blue[i], gain),
      }
    }

    put_pixel(edit pixels, i, color)
    phase = if phase + 1 == period { 0 } else { phase + 1 }
  }
}

// With no brightening, white light at the cue's level is a middle gray. A cue that asks for no
// light is shown as if it asked for 100 lux.
fn gain_of(level: Level, brighten: Stops) -> F32 {
  F32(0.25 * 2.0.powi(brighten) / F64(if level > 0 { level } else { 100_000 }))
}

const tone_steps = 8192
const srgb_curve: [u8; tone_steps] = arrays.filled_by(i => srgb(F64(i) / F64(tone_steps - 1)))

fn srgb(linear: F64) -> u8 {
  curved = if linear <= 0.0031308 { 12.92 * linear } else { 1.055 * linear.pow(1.0 / 2.4) - 0.055 }
  u8((255.0 * curved).round().to_int_clamped(0, 255))
}

// Rolls off toward white, so that overlapping pools stay distinct however bright they are.
inline fn tone(millilux: Int, gain: F32) -> u8 {
  exposure = F32(millilux) * gain
  srgb_curve[(F32(tone_steps) * exposure / (1.0 + exposure)).to_int_clamped(0, tone_steps - 1)]
}
