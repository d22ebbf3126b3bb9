// Outlines whatever is dim in a picture, since a narrow area can fall between the stripes.
import parallel
import ../canvas { Canvas }
import ../light { Color }
import ../patch { Patch }

// Light can have any color, so no one color would do for the outline. These are corners of the
// color cube, and each pixel is only near one corner, so five pixels can't rule out all six.
const yellow = Color { red: 255, green: 255, blue: 0 }
const magenta = Color { red: 255, green: 0, blue: 255 }
const blue = Color { red: 0, green: 0, blue: 255 }
const green = Color { red: 0, green: 255, blue: 0 }
const cyan = Color { red: 0, green: 255, blue: 255 }
const red = Color { red: 255, green: 0, blue: 0 }

// A thin line is hard to see by its hue alone, so it should be this much lighter or darker too.
const enough_contrast = 64

// `is_lit` has a row for each row of cells. The first cell is the pixel at `left` and `top`, and
// the canvas has a margin all around them.
pub fn draw(edit canvas: Canvas, left: Int, top: Int, is_lit: [List<Bool>]) {
  // Every color is chosen before any is painted, so it goes by the light and not by the outline.
  rows = parallel.filled_by(is_lit.size, row => {
    columns_in(is_lit, row).map(column => {
      (x, y) = (left + column, top + row)
      around = [
        canvas.color_at(x, y),
        canvas.color_at(x, y - 1),
        canvas.color_at(x, y + 1),
        canvas.color_at(x - 1, y),
        canvas.color_at(x + 1, y),
      ]

      (x, color_among(around))
    })
  })

  for row, dots in rows {
    for (x, color) in dots {
      canvas.fill(Patch { left: x, top: top + row, width: 1, height: 1 }, color)
    }
  }
}

spec fn is_lit_at(is_lit: [List<Bool>], column: Int, row: Int) -> Bool {
  is_lit.get(row) is some(cells) and cells.get(column) == true
}

// The outline's cells in one row.
fn columns_in(is_lit: [List<Bool>], row: Size) -> List<Size> {
  require row < is_lit.size

  claim every column in result {
    column < is_lit[row].size and not is_lit_at(is_lit, column, row)
  }

  claim every column in 0..is_lit[row].size {
    is_beside_light = is_lit_at(is_lit, column, row - 1)
      or is_lit_at(is_lit, column, row + 1)
      or is_lit_at(is_lit, column - 1, row)
      or is_lit_at(is_lit, column + 1, row)
    result.has(column) == (is_beside_light and not is_lit_at(is_lit, column, row))
  }

  // At the stage's edge, a dim cell stands in for its missing neighbor.
  (above, cells, below) =
    (is_lit[max(row - 1, 0)], is_lit[row], is_lit[min(row + 1, is_lit.size - 1)])
  var columns = List<Size>()
  for i in 0..cells.size {
    if cells[i] { continue }
    if above[i] or below[i] or cells[max(i - 1, 0)] or cells[min(i + 1, cells.size - 1)] {
      columns.push(i)
    }
  }

  columns
}

// The color for a cell, given what's shown in it and in the four beside it.
fn color_among(around: [Color; 5]) -> Color {
  claim never panics
  claim every other in around {
    (Int(result.red) - other.red).abs() >= 128
      or (Int(result.green) - other.green).abs() >= 128
      or (Int(result.blue) - other.blue).abs() >= 128
  }

  choices = [yellow, magenta, blue, green, cyan, red]
  unlike = choices.filter(color => around.all(other => nearest_corner(other) != color))
  unlike.max_by(color => contrast(color, around)) else panic("one of the six is left")
}

// Any contrast that's enough ties with the rest, so the outline seldom changes its color.
fn contrast(color: Color, around: [Color]) -> Int {
  var least = enough_contrast
  for other in around {
    least = min(least, (lightness(color) - lightness(other)).abs())
  }

  least
}

// From 0 to 255.
fn lightness(color: Color) -> Int {
  (299 * Int(color.red) + 587 * Int(color.green) + 114 * Int(color.blue)) / 1000
}

fn nearest_corner(color: Color) -> Color {
  Color { red: color.red / 128 * 255, green: color.green / 128 * 255, blue: color.blue / 128 * 255 }
}

test "the outline is yellow, unless the light is too pale or too like that" {
  gray = u8(each(0..256))
  expected = if gray <= 161 { yellow } else if gray <= 168 { blue } else { magenta }
  expect color_among([Color { red: gray, green: gray, blue: gray }; 5]) == expected
  expect color_among([Color { red: 130, green: 130, blue: 0 }; 5]) == blue
}
