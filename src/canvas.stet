// A picture in memory. What's drawn past its edges is cut off.
import ./light { Color }
import ./patch { Patch }
import ./png

pub data Canvas { width: Size, height: Size, pixels: List<u8> }
  where pixels.size == 3 * width * height

pub fn Canvas.new(width: Size, height: Size, color: Color) -> Canvas {
  row = List.filled_by(3 * width, i => [color.red, color.green, color.blue][i % 3])
  var pixels = List<u8>()
  pixels.reserve(row.size * height)
  for _ in 0..height { pixels.extend(row) }
  Canvas { width, height, pixels }
}

pub fn Canvas.fill(edit self, patch: Patch, color: Color) {
  Patch { left, top, width, height } = patch
  for y in max(top, 0)..min(top + height, @height) {
    for x in max(left, 0)..min(left + width, @width) {
      put_pixel(edit @pixels[..], y * @width + x, color)
    }
  }
}

pub fn Canvas.color_at(self, x: Int, y: Int) -> Color {
  at = 3 * (y * @width + x)
  Color { red: @pixels[at], green: @pixels[at + 1], blue: @pixels[at + 2] }
}

pub fn Canvas.png(self) -> List<u8> { png.encode(@width, @height, @pixels) }

pub inline fn put_pixel(edit pixels: [u8], index: Int, color: Color) {
  pixels[3 * index] = color.red
  pixels[3 * index + 1] = color.green
  pixels[3 * index + 2] = color.blue
}
