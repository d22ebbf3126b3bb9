// Capital letters of 5 by 7 dots, for a picture's lettering.
import text_search
import ./canvas { Canvas }
import ./light { Color }
import ./patch { Patch }

pub const height = 7

// A glyph and the gap after it.
const advance = 6

// Each strip has a line that names its glyphs, and then their rows.
const strips = """
  a     b     c     d     e     f     g     h     i     j     k     l     m     n     o
  .###. ####. .###. ####. ##### ##### .###. #...# .###. ..### #...# #.... #...# #...# .###.
  #...# #...# #...# #...# #.... #.... #...# #...# ..#.. ...#. #..#. #.... ##.## ##..# #...#
  #...# #...# #.... #...# #.... #.... #.... #...# ..#.. ...#. #.#.. #.... #.#.# #.#.# #...#
  ##### ####. #.... #...# ####. ####. #.### ##### ..#.. ...#. ##... #.... #.#.# #..## #...#
  #...# #...# #.... #...# #.... #.... #...# #...# ..#.. ...#. #.#.. #.... #...# #...# #...#
  #...# #...# #...# #...# #.... #.... #...# #...# ..#.. #..#. #..#. #.... #...# #...# #...#
  #...# ####. .###. ####. ##### #.... .###. #...# .###. .##.. #...# ##### #...# #...# .###.
  p     q     r     s     t     u     v     w     x     y     z     0     1     2     3
  ####. .###. ####. .#### ##### #...# #...# #...# #...# #...# ##### .###. ..#.. .###. ####.
  #...# #...# #...# #.... ..#.. #...# #...# #...# #...# #...# ....# #...# .##.. #...# ....#
  #...# #...# #...# #.... ..#.. #...# #...# #...# .#.#. .#.#. ...#. #..## ..#.. ....# ....#
  ####. #...# ####. .###. ..#.. #...# #...# #.#.# ..#.. ..#.. ..#.. #.#.# ..#.. ...#. .###.
  #.... #.#.# #.#.. ....# ..#.. #...# #...# #.#.# .#.#. ..#.. .#... ##..# ..#.. ..#.. ....#
  #.... #..#. #..#. ....# ..#.. #...# .#.#. ##.## #...# ..#.. #.... #...# ..#.. .#... ....#
  #.... .##.# #...# ####. ..#.. .###. ..#.. #...# #...# ..#.. ##### .###. .###. ##### ####.
  4     5     6     7     8     9     .     ,     :     -     _     +     '     !     ?
  ...#. ##### .###. ##### .###. .###. ..... ..... ..... ..... ..... ..... ..#.. ..#.. .###.
  ..##. #.... #.... ....# #...# #...# ..... ..... ..#.. ..... ..... ..#.. ..#.. ..#.. #...#
  .#.#. ####. #.... ...#. #...# #...# ..... ..... ..#.. ..... ..... ..#.. ..... ..#.. ....#
  #..#. ....# ####. ..#.. .###. .#### ..... ..... ..... .###. ..... ##### ..... ..#.. ...#.
  ##### ....# #...# ..#.. #...# ....# ..... ..#.. ..#.. ..... ..... ..#.. ..... ..#.. ..#..
  ...#. #...# #...# ..#.. #...# ....# .##.. ..#.. ..#.. ..... ..... ..#.. ..... ..... .....
  ...#. .###. .###. ..#.. .###. .###. .##.. .#... ..... ..... ##### ..... ..... ..#.. ..#..
  """

// The dots of each glyph, as (x, y).
const glyphs: Map<Char, List<(Int, Int)>> = read_strips()

fn read_strips() -> Map<Char, List<(Int, Int)>> {
  var found = Map<Char, List<(Int, Int)>>()
  found[' '] = []
  for strip in strips.lines().chunks(height + 1) {
    for left in 0..strip[0].size by advance {
      edit dots = found.get_or_insert(Char(strip[0][left]), [])
      for y, row in strip[1..] {
        for x in 0..advance - 1 {
          if row[left + x] == '#' { dots.push((x, y)) }
        }
      }
    }
  }

  found
}

pub fn width_of(text: Str) -> Int { advance * text_search.fold(text).char_count() - 1 }

// Accents are dropped, and any other character that has no glyph becomes a question mark.
pub fn write(edit canvas: Canvas, text: Str, left: Int, top: Int, scale: Int, color: Color) {
  for i, letter in text_search.fold(text).char_list() {
    for (x, y) in glyphs.get(letter) else glyphs['?'] {
      (dot_left, dot_top) = (left + (i * advance + x) * scale, top + y * scale)
      canvas.fill(Patch { left: dot_left, top: dot_top, width: scale, height: scale }, color)
    }
  }
}
