fn written(text: Str) -> Canvas {
  var canvas = Canvas(30, 8, Color { red: 0, green: 0, blue: 0 })
  write(edit canvas, text, 0, 0, 1, Color { red: 255, green: 255, blue: 255 })
  canvas
}

test "no two glyphs are alike" {
  expect glyphs.size == 46 and Set.of(glyphs.values()).size == 46
}

test "text runs to the right, and isn't mirrored or upside down" {
  canvas = written("L7")
  rows = canvas.pixels.chunks(3 * 30)
    .map(row => row[..3 * 11].chunks(3).map(pixel => if pixel[0] > 0 { "#" } else { "." }).join(""))
  expect rows == [
    "#.....#####",
    "#.........#",
    "#........#.",
    "#.......#..",
    "#.......#..",
    "#.......#..",
    "#####...#..",
    "...........",
  ]
}

test "case and accents are dropped, and an unknown character shows" {
  expect written("Zoé") == written("zoe") and width_of("Zoé") == 17
  expect written("舞") == written("?")
}
