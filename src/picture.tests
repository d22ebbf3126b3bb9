// Reads whole pictures back: their light, their outline, their marks, and the text around them.
// picture/huddle.tests checks the marks against a plain version too.
import ./cone { Shutter }
import ./font
import ./grid { Grid }
import ./light { Color, Focus, Lamp, total_at }
import ./picture/exposure { gain_of, tone }
import ./picture/palette { alarm, ink }
import ./picture/stripes { black, hatching }
import ./plot { Mark }
import ./samples { MeasuredCue, Rig, Sample, first_cue_of }
import ./space { Point }

// The picture of a plot's first cue, at the usual size.
fn picture_of(text: Str) -> Canvas {
  MeasuredCue { stage, cue, beams, readings } = first_cue_of(text)
  draw(stage, beams, cue, readings, Look { size: 1200, brighten: 0 })
}

// The cells are 10 mm, so the stage's front center is at pixel (230, 130).
fn picture_with(readings: [Reading], brighten: Stops) -> Canvas {
  stage = Stage { width: 2000, depth: 1000, face: 0 }
  draw(stage, [], Cue { name: "one", level: 200_000 }, readings, Look { size: 200, brighten })
}

pub fn reading_at(name: Str, x: Int, y: Int, total: Int, is_dim: Bool) -> Reading {
  Reading { mark: Mark { name, point: Point { x, y, z: 0 } }, total, is_dim, reaches: [] }
}

// Whether the picture has just this text here, with a pixel of its background all around it.
fn Canvas.shows(
  self,
  text: Str,
  left: Int,
  top: Int,
  color: Color,
  background: Color,
  scale: Int = 1,
) -> Bool {
  var expected = Canvas((6 * text.size - 1) * scale + 2, 7 * scale + 2, background)
  font.write(edit expected, text, 1, 1, scale, color)
  every y in 0..expected.height {
    every x in 0..expected.width {
      @color_at(left - 1 + x, top - 1 + y) == expected.color_at(x, y)
    }
  }
}

// The cells of a grid that are directly above, below, left or right of one.
fn cells_beside(grid: Grid, x: Int, y: Int) -> List<(Int, Int)> {
  [(x, y - 1), (x, y + 1), (x - 1, y), (x + 1, y)].filter(
    ((column, row)) => 0 <= column < grid.columns and 0 <= row < grid.rows
  )
}

// `totals` has a row for each row of the grid.
fn is_outlined(totals: [List<Int>], level: Level, grid: Grid, x: Int, y: Int) -> Bool {
  totals[y][x] < level and cells_beside(grid, x, y).any(((i, j)) => totals[j][i] >= level)
}

// What a mark at the middle of each cell would get.
fn totals_in(grid: Grid, beams: [Beam]) -> List<List<Int>> {
  List.filled_by(grid.rows, y => {
    List.filled_by(grid.columns, x => total_at(beams, grid.row(y).point(x)))
  })
}

// Light and stripes

test "however bright the picture, stripes mark what's dim, and darkness stays black" (
  sample: Sample,
  brighten: Stops,
) {
  (stage, beams) = (Stage { width: 6000, depth: 300, face: 0 }, [sample.beam()])
  cue = Cue { name: "one", level: 900_000 }
  canvas = draw(stage, beams, cue, [], Look { size: 200, brighten })
  layout = layout_of(stage, 200)
  totals = totals_in(layout.grid, beams)
  for y in 0..layout.grid.rows {
    for x in 0..layout.grid.columns {
      if is_outlined(totals, cue.level, layout.grid, x, y) { continue }
      color = canvas.color_at(layout.left + x, layout.top + y)
      if (x + y) % 12 < 2 and totals[y][x] < cue.level {
        expect color == if (x + y) % 12 == 0 { hatching } else { black }
      } else if not beams[0].lamp.cone.covers(layout.grid.row(y).point(x)) {
        expect color == black
      }
    }
  }
}

test "a row is striped below the level, and not at it" {
  totals: List<Int> = [999, 1000]
  var pixels = [u8(0); 6]
  lit = raster.LitRow { totals, red: totals, green: totals, blue: totals }
  gain = gain_of(1000, each(-10, 0, 10))
  stripes.paint_row(edit pixels, totals, 1000, 0, 1, i => exposure.color_at(lit, i, gain))
  expect pixels[..3] == [hatching.red, hatching.green, hatching.blue]
  expect pixels[3..] == [tone(1000, gain); 3]
}

// The plain version of a pixel's channel, in floats and with no table. The level is a fifth of
// white.
fn plain_tone(millilux: Int, level: Int, brighten: Int) -> F64 {
  light = F64(millilux) * 2.0.powi(brighten)
  part = light / (light + 4.0 * F64(if level == 0 { 100_000 } else { level }))
  if part <= 0.0031308 { 3294.6 * part } else { 269.025 * part.pow(1.0 / 2.4) - 14.025 }
}

test "each pixel that isn't striped or outlined shows the red, green and blue that fall there" (
  rig: Rig,
  brighten: Stops,
) {
  // This lamp makes sure that there's light, and that no two primaries are alike.
  orange = Focus {
    position: Point { x: 1000, y: 0, z: 4000 },
    aim: Point { x: 0, y: 0, z: 0 },
    angle: 60.0,
    candela: 20_000,
    color: Color { red: 255, green: 170, blue: 60 },
  }

  beams = rig.map(sample => sample.beam()) + [Beam { lamp: Lamp("orange", orange), percent: 100 }]
  (stage, level) = (Stage { width: 6000, depth: 120, face: 500 }, each(0, 700_000))
  canvas = draw(stage, beams, Cue { name: "one", level }, [], Look { size: 200, brighten })
  grid = layout_of(stage, 200).grid
  totals = totals_in(grid, beams)

  // The cells are 30 mm, and the first is at pixel (130, 30).
  for y in 0..4 {
    for x in 0..200 {
      point = Point { x: -2985 + 30 * x, y: 105 - 30 * y, z: 500 }
      if (x + y) % 12 < 2 and total_at(beams, point) < level { continue }
      if is_outlined(totals, level, grid, x, y) { continue }
      shown = canvas.color_at(130 + x, 30 + y)
      for (channel, millilux) in [
        (shown.red, beams.sum(beam => beam.light_through(beam.lamp.filter.red, point))),
        (shown.green, beams.sum(beam => beam.light_through(beam.lamp.filter.green, point))),
        (shown.blue, beams.sum(beam => beam.light_through(beam.lamp.filter.blue, point))),
      ] {
        // Half a step is the rounding to a byte, and the rest is one entry of the table.
        expect (F64(channel) - plain_tone(millilux, level, brighten)).abs() <= 0.91
      }
    }
  }
}

// The cells are 7 mm, and the cross is at pixel (631, 345).
test "a blackout is an unlit, striped stage with a dim mark" {
  canvas = picture_of("""
    stage width=8 depth=4
    lamp top at=0,2,5.6 aim=0,2,0 beam=40 candela=16000
    mark center at=0,2
    cue blackout level=10
    """)
  expect canvas.color_at(631, 345) == alarm
  expect canvas.shows("center 0 dim", 560, 363, ink, alarm, scale: 2)
  for y in 0..572 {
    for x in 0..1143 {
      if 556 <= 60 + x < 706 and 334 <= 60 + y < 381 { continue }
      expect canvas.color_at(60 + x, 60 + y) == if (x + y) % 24 < 2 { hatching } else { black }
    }
  }
}

// The outline

// Whether one of the primaries differs by half its range.
fn stands_out(color: Color, other: Color) -> Bool {
  [(color.red, other.red), (color.green, other.green), (color.blue, other.blue)].any(
    ((a, b)) => (Int(a) - b).abs() >= 128
  )
}

test "a dim band that lies between two stripes is outlined on both sides" {
  MeasuredCue { stage, beams, .. } = first_cue_of(samples.band)
  (canvas, grid) = (picture_of(samples.band), layout_of(stage, 1200).grid)
  for y in 0..grid.rows {
    totals = raster.light_row(beams, grid.row(y)).totals
    first = totals.find_where(total => total < 200_000) else panic("the band crosses every row")
    last = totals.find_last_where(total => total < 200_000) else panic("it has a first cell")
    for x in [first, last] {
      color = canvas.color_at(60 + x, 60 + y)
      expect stands_out(color, canvas.color_at(60 + x - 1, 60 + y))
      expect stands_out(color, canvas.color_at(60 + x + 1, 60 + y))
    }
  }
}

// The cross is at pixel (615, 449). The outline passes through both it and its tag.
test "a cross and its tag go over the outline" {
  canvas = picture_of(samples.band.replace("at=-3,3", "at=0,3"))
  expect canvas.shows("a 147 dim", 562, 467, ink, alarm, scale: 2)
  for y in 440..463 { expect canvas.color_at(615, y) == alarm }
}

table Primary | value: u8 {
  full        | 255
  half        | 128
  off         | 0
}

// A few lamps, and a wash of a strong color that a shutter cuts at any angle.
data Scene {
  rig: Rig,
  red: Primary,
  green: Primary,
  blue: Primary,
  turn: Int where -180 <= it <= 180,
  level_cell: (u8, u8),
}

fn Scene.beams(self) -> List<Beam> {
  wash = Focus {
    position: Point { x: 0, y: 300, z: 2000 },
    aim: Point { x: 0, y: 300, z: 0 },
    angle: 120.0,
    shutters: [Shutter { side: :left, cut: 5.0, turn: F64(@turn) }],
    candela: 20_000,
    color: Color { red: @red.value, green: @green.value, blue: @blue.value },
  }

  @rig.map(sample => sample.beam()) + [Beam { lamp: Lamp("wash", wash), percent: 100 }]
}

test "on any light, an outline parts what's dim from what's lit, and covers nothing else" (
  scene: Scene,
  brighten: Stops,
) {
  (stage, beams) = (Stage { width: 6000, depth: 600, face: 0 }, scene.beams())
  Layout { grid, left, top, .. } = layout_of(stage, 200)
  rows = List.filled_by(grid.rows, y => raster.light_row(beams, grid.row(y)))
  totals = rows.map(row => row.totals)

  // One cell is just at the level, or a millilux short of it.
  total = totals[scene.level_cell.1 % grid.rows][scene.level_cell.0 % grid.columns]
  level = min(total + each(0, 1), 1_000_000_000)
  canvas = draw(stage, beams, Cue { name: "one", level }, [], Look { size: 200, brighten })

  gain = gain_of(level, brighten)
  plain = List.filled_by(grid.rows, y => List.filled_by(grid.columns, x => {
    if totals[y][x] < level and (x + y) % 12 < 2 {
      if (x + y) % 12 == 0 { hatching } else { black }
    } else {
      (red, green, blue) = (rows[y].red[x], rows[y].green[x], rows[y].blue[x])
      Color { red: tone(red, gain), green: tone(green, gain), blue: tone(blue, gain) }
    }
  }))

  for y in 0..grid.rows {
    for x in 0..grid.columns {
      shown = canvas.color_at(left + x, top + y)
      if is_outlined(totals, level, grid, x, y) {
        expect stands_out(shown, plain[y][x])
        expect cells_beside(grid, x, y).all(((i, j)) => stands_out(shown, plain[j][i]))
      } else {
        expect shown == plain[y][x]
      }
    }
  }
}

// Crosses and tags

test "a dim mark is drawn in red where it stands, even beside a lit one" {
  stage = Stage { width: 2000, depth: 300, face: 0 }
  (point, other) = (Point { x: 500, y: 200, z: 0 }, Point { x: -500, y: 200, z: 0 })
  readings = [(point, true), (point, false), (other, false)].map(((spot, is_dim)) => {
    Reading { mark: Mark { name: "m", point: spot }, total: 0, is_dim, reaches: [] }
  })

  look = Look { size: 200, brighten: each(0, 10) }
  canvas = draw(stage, [], Cue { name: "one", level: 1 }, readings, look)
  expect canvas.color_at(130 + 150, 30 + 10) == alarm and canvas.color_at(130 + 50, 30 + 10) == ink
}

test "a tag has its mark's name and whole lux, and says if it's dim" {
  canvas = picture_with(
    [reading_at("ann", -500, 800, 199_999, true), reading_at("bo", 500, 400, 1_234_000, false)],
    each(0, 10),
  )
  expect canvas.shows("ann 199 dim", 148, 59, ink, alarm)
  expect canvas.shows("bo 1234", 260, 99, ink, paper)
}

test "a dim mark's tag gets its place before a lit one's" {
  canvas = picture_with(
    [reading_at("ann", -500, 800, 0, true), reading_at("bo", -500, 800, 200_000, false)],
    0,
  )
  expect canvas.shows("ann 0 dim", 154, 59, ink, alarm)
}

test "a tag doesn't lose its last digits to the mark beside it" {
  readings = [
    reading_at("romeo", 0, 500, 1_289_000, false),
    reading_at("nurse", 480, 500, 240_000, false),
  ]
  expect picture_with(readings, 0).shows("romeo 1289", 201, 89, ink, paper)
  expect picture_with(readings, 0).shows("nurse 240", 252, 64, ink, paper)
}

// The crosses are at pixels (949, 449) and (1004, 473).
test "a tag goes above its cross when another's cross is under it" {
  canvas = picture_of(samples.pair)
  expect canvas.shows("nurse 957", 896, 417, ink, paper, scale: 2)
  expect canvas.shows("friar 251 dim", 927, 491, ink, alarm, scale: 2)
}

// The crosses are in column 615, at rows 421, 449 and 477.
test "a tag goes to the right of its cross in the middle of a queue" {
  canvas = picture_of(samples.queue)
  expect canvas.shows("ann 1000", 568, 389, ink, paper, scale: 2)
  expect canvas.shows("bo 177 dim", 633, 442, ink, alarm, scale: 2)
  expect canvas.shows("cy 1000", 574, 495, ink, paper, scale: 2)
}

// The crosses are in row 560, at columns 449 and 515. The first tag's last column is 481.
test "tags that are side by side have borders between them" {
  canvas = picture_of(samples.neighbors)
  expect canvas.shows("5 643", 420, 578, ink, paper, scale: 2)
  expect canvas.shows("6 664", 486, 578, ink, paper, scale: 2)
  for y in 574..596 {
    expect canvas.color_at(481, y) == ink and canvas.color_at(482, y) == ink
  }
}

test "a line runs from the middle of each cross to its own tag" {
  canvas = picture_of(samples.neighbors)
  for y in 560..574 {
    expect canvas.color_at(449, y) == ink and canvas.color_at(515, y) == ink
  }
}

test "marks on one spot have their tags under, above, right and left, and a fifth has none" {
  readings = ["a", "b", "c", "d", "e"].map(name => reading_at(name, 0, 500, 0, true))
  canvas = picture_with(readings, 0)
  expect canvas.shows("a 0 dim", 210, 89, ink, alarm)
  expect canvas.shows("b 0 dim", 210, 64, ink, alarm)
  expect canvas.shows("c 0 dim", 239, 77, ink, alarm)
  expect canvas.shows("d 0 dim", 180, 77, ink, alarm)

  // The heading ends above row 19.
  below_heading = 3 * 19 * canvas.width
  expect canvas.pixels[below_heading..] == picture_with(readings[..4], 0).pixels[below_heading..]
}

// The tag's last pixel is (252, 97), and the other cross's bars start at (250, 98) and (253, 95).
test "a tag stays where it is in the crook of another's cross" {
  canvas = picture_with([reading_at("a", 0, 500, 0, true), reading_at("b", 250, 300, 0, false)], 0)
  expect canvas.shows("a 0 dim", 210, 89, ink, alarm)
}

test "a tag isn't moved up into the heading" {
  canvas =
    picture_with([reading_at("ann", 0, 1000, 0, true), reading_at("bo", 0, 1000, 0, true)], 0)
  expect canvas.shows("Cue one: 2 of 2 marks below 200 lux", 126, 10, ink, paper)
}

test "a tag at the stage's side is moved in, so that all of it shows" {
  (stage, cue) = (Stage { width: 4000, depth: 500, face: 0 }, Cue { name: "one", level: 1 })
  readings = [reading_at("tybalt", -2000, 400, 0, true), reading_at("mercutio", 2000, 400, 0, true)]
  canvas = draw(stage, [], cue, readings, Look { size: 400, brighten: 0 })
  expect canvas.shows("tybalt 0 dim", 2, 49, ink, alarm)
  expect canvas.shows("mercutio 0 dim", 375, 49, ink, alarm)
}

// Someone in a line across the stage, a number of pixels from its center.
data Actor { offset: Int where -100 <= it < 100, lux: u16, is_dim: Bool }

type Cast = List<Actor> where it.size <= 6

test "in any crowd, all the lettering around the marks belongs to a tag that's whole" (cast: Cast) {
  canvas = picture_with(
    cast.map(actor => reading_at("m", 10 * actor.offset, 500, 1000 * Int(actor.lux), actor.is_dim)),
    0,
  )

  // The crosses are in row 80, and these are the rows of lettering under them and over them.
  for top in [89, 64] {
    var lettered = Set<Int>()
    for actor in cast {
      tag = "m {actor.lux}{if actor.is_dim { " dim" } else { "" }}"
      left = 230 + actor.offset - (6 * tag.size + 3) / 2 + 2
      if canvas.shows(tag, left, top, ink, if actor.is_dim { alarm } else { paper }) {
        for x in left..left + 6 * tag.size - 1 { lettered.add(x) }

        // Its border is in ink too.
        lettered.extend([left - 2, left + 6 * tag.size])
      }
    }

    expect cast.is_empty() or top == 64 or not lettered.is_empty()
    for x in 0..canvas.width {
      for y in top..top + 7 { expect canvas.color_at(x, y) != ink or lettered.has(x) }
    }
  }
}

// The heading, the caption and the rulers

test "a picture says how many marks are dim, and whether it's brightened" {
  readings = [reading_at("ann", 0, 800, 0, true), reading_at("bo", 0, 400, 200_000, false)]
  expect picture_with(readings, 0).shows("Cue one: 1 of 2 marks below 200 lux", 126, 10, ink, paper)

  caption = "Audience side. Meters. Stripes are below the level."
  expect picture_with(readings, 0).shows(caption, 78, 148, frame, paper)
  expect picture_with(readings, -2).shows("{caption} Stops: -2", 48, 148, frame, paper)
}

test "the rulers count meters to the right of center, and back from the front" {
  canvas = picture_with([], 0)
  expect canvas.shows("-1", 125, 136, frame, paper) and canvas.color_at(130, 133) == frame
  expect canvas.shows("0", 228, 136, frame, paper) and canvas.color_at(230, 133) == frame
  expect canvas.shows("1", 327, 136, frame, paper) and canvas.color_at(329, 133) == frame
  expect canvas.shows("0", 119, 126, frame, paper) and canvas.color_at(126, 129) == frame
  expect canvas.shows("1", 119, 27, frame, paper) and canvas.color_at(126, 30) == frame
}

// The cells are 100 mm, so the stage's front center is at pixel (660, 160). A ruler has room for
// every tenth meter.
test "a picture of the usual size has thicker lines, in the right places" {
  (position, aim) = (Point { x: -20_000, y: 5000, z: 2000 }, Point { x: -20_000, y: 5000, z: 0 })
  beam = Beam { lamp: Lamp("a", Focus { position, aim, angle: 90.0, candela: 4000 }), percent: 100 }
  canvas = draw(
    Stage { width: 120_000, depth: 10_000, face: 0 },
    [beam],
    Cue { name: "one", level: 1000 },
    [reading_at("ann", 30_000, 9500, 0, true)],
    Look { size: 1200, brighten: 0 },
  )

  expect (canvas.width, canvas.height) == (1320, 220)
  expect canvas.shows("ann 0 dim", 907, 83, ink, alarm, scale: 2)
  expect canvas.shows("-20", 443, 172, frame, paper, scale: 2)
    and canvas.color_at(460, 167) == frame
  expect canvas.shows("10", 26, 53, frame, paper, scale: 2) and canvas.color_at(52, 60) == frame

  // This row runs through the pool's middle.
  for x in 0..1200 {
    color = canvas.color_at(60 + x, 60 + 50)
    if 380 <= x < 420 {
      expect color.green > 250
    } else if x is 379 | 420 {
      expect color == Color { red: 255, green: 0, blue: 255 }
    } else {
      expect color == if (x + 50) % 24 < 2 { hatching } else { black }
    }
  }
}
