// Places a picture's text. Its dots are `scale` pixels across.
import ../canvas { Canvas }
import ../font
import ../light { Color }
import ../patch { Patch }
import ./palette { ink }

pub fn write_centered(edit canvas: Canvas, text: Str, x: Int, top: Int, scale: Int, color: Color) {
  font.write(edit canvas, text, x - font.width_of(text) * scale / 2, top, scale, color)
}

// The space around the lettering of a tag or the heading, in dots.
const padding = 2

// The width and height of some text, with its padding.
pub fn padded_size(text: Str, scale: Int) -> (Int, Int) {
  ((font.width_of(text) + 2 * padding) * scale, (font.height + 2 * padding) * scale)
}

pub fn write_padded(edit canvas: Canvas, text: Str, patch: Patch, scale: Int) {
  inside = patch.grown_by(-padding * scale)
  font.write(edit canvas, text, inside.left, inside.top, scale, ink)
}
