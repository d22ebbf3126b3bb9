// Turns light into the colors on a screen.
import ../light { Color }
import ../plot { Level }
import ../raster { LitRow }

// Each stop doubles the light that's shown.
pub type Stops = Int where -10 <= it <= 10

pub inline fn color_at(lit: LitRow, column: Size, gain: F32) -> Color {
  Color {
    red: tone(lit.red[column], gain),
    green: tone(lit.green[column], gain),
    blue: tone(lit.blue[column], gain),
  }
}

// With no brightening, white light at the cue's level is a middle gray. A cue that asks for no
// light is shown as if it asked for 100 lux.
pub fn gain_of(level: Level, brighten: Stops) -> F32 {
  F32(0.25 * 2.0.powi(brighten) / F64(if level > 0 { level } else { 100_000 }))
}

const tone_steps = 8192
const srgb_curve: List<u8> = List.filled_by(tone_steps, i => srgb(F64(i) / F64(tone_steps - 1)))

fn srgb(linear: F64) -> u8 {
  curved = if linear <= 0.0031308 { 12.92 * linear } else { 1.055 * linear.pow(1.0 / 2.4) - 0.055 }
  u8((255.0 * curved).round().to_int_clamped(0, 255))
}

// Rolls off toward white, so that overlapping pools stay distinct however bright they are.
pub inline fn tone(millilux: Int, gain: F32) -> u8 {
  exposure = F32(millilux) * gain
  srgb_curve[(F32(tone_steps) * exposure / (1.0 + exposure)).to_int_clamped(0, tone_steps - 1)]
}

test "the level is a middle gray, and a stop doubles the light" {
  expect tone(300_000, gain_of(300_000, 0)) == 124
  expect tone(150_000, gain_of(300_000, 1)) == 124
  expect tone(0, gain_of(1, 10)) == 0 and tone(1 << 60, gain_of(1, 10)) == 255
}
