// Checks crosses and tags against a plain version, pixel for pixel. That has its own sizes, and
// takes none from marks.stet.
import ../canvas { Canvas }
import ../font
import ../light { Color }
import ../meter { Reading }
import ../patch { Patch }
import ../picture { Look, reading_at }
import ../plot { Cue, Stage }
import ../report
import ./palette { alarm, ink, paper }

// Someone in a huddle, a number of pixels from its upstage left corner.
data Huddler {
  across: Int where 0 <= it < 80,
  down: Int where 0 <= it < 50,
  name: Name,
  is_dim: Bool,
}

table Name | letters: Int {
  short    | 1
  usual    | 5
  long     | 30
  too_wide | 80
}

type Huddle = List<Huddler> where it.size <= 8
type Scale = Int where 1 <= it <= 3

// A mark, with the pixel at the middle of its cross, and the text that its tag should have.
data Spot { reading: Reading, x: Int, y: Int, tag: Text }

// The stage's cells are 10 mm, and `corner` is how far the huddle is from its left side.
fn spots_of(huddle: [Huddler], corner: Int, stage: Stage, scale: Int) -> List<Spot> {
  List.filled_by(huddle.size, i => {
    Huddler { across, down, name, is_dim } = huddle[i]

    // The remainders reach the pixels between the multiples of the scale.
    (column, row) = ((corner + across) * scale + down % scale, down * scale + across % scale)
    (x, y) = (10 * column + 5 - stage.width / 2, stage.depth - 10 * row - 5)
    letters = "m".repeat(name.letters)
    Spot {
      reading: reading_at(letters, x, y, 1000 * i, is_dim),
      x: 30 * scale + column,
      y: 30 * scale + row,
      tag: "{letters} {i}{if is_dim { " dim" } else { "" }}",
    }
  })
}

fn Spot.edge_color(self) -> Color {
  if @reading.is_dim { ink } else { paper }
}

fn Spot.middle_color(self) -> Color {
  if @reading.is_dim { alarm } else { ink }
}

// The plain version. It keeps the pixels that are spoken for one by one.
type PlainPicture {
  canvas: Canvas,
  scale: Int,
  taken: Set<(Int, Int)> = Set(),
  tags: List<(Spot, Patch)> = [],
}

// Adds the marks to a picture that has none. The tags are drawn last, and never on a pixel that's
// taken, so the real picture only matches if every tag is whole.
fn PlainPicture.new(take bare: Canvas, heading: Str, spots: [Spot], scale: Int) -> PlainPicture {
  var plain = PlainPicture { canvas: bare, scale }
  plain.replace_heading(heading)

  (dim, lit) =
    (spots.filter(spot => spot.reading.is_dim), spots.filter(spot => not spot.reading.is_dim))
  for spot in lit + dim { plain.draw_cross(spot) }
  for spot in dim + lit {
    patch = plain.place_for_tag(spot) else continue
    plain.reserve(patch)
    plain.tags.push((spot, patch))
    plain.draw_line(spot, patch)
  }

  for (spot, patch) in copy plain.tags { plain.draw_tag(spot, patch) }
  plain
}

fn PlainPicture.reserve(edit self, patch: Patch) {
  for y in patch.top..patch.top + patch.height {
    for x in patch.left..patch.left + patch.width { @taken.add((x, y)) }
  }
}

fn PlainPicture.is_clear(self, patch: Patch) -> Bool {
  every y in patch.top..patch.top + patch.height {
    every x in patch.left..patch.left + patch.width { not @taken.has((x, y)) }
  }
}

fn PlainPicture.replace_heading(edit self, heading: Str) {
  scale = @scale
  width = (6 * heading.size - 1) * scale
  left = @canvas.width / 2 - width / 2
  @canvas.fill(Patch { left: 0, top: 10 * scale, width: @canvas.width, height: 7 * scale }, paper)
  font.write(edit @canvas, heading, left, 10 * scale, scale, ink)
  @reserve(Patch {
    left: left - 2 * scale,
    top: 8 * scale,
    width: width + 4 * scale,
    height: 11 * scale,
  })
}

fn PlainPicture.draw_cross(edit self, spot: Spot) {
  for (long, thick, color) in [(11, 4, spot.edge_color()), (9, 2, spot.middle_color())] {
    for (width, height) in [(long * @scale, thick * @scale), (thick * @scale, long * @scale)] {
      bar = Patch { left: spot.x - width / 2, top: spot.y - height / 2, width, height }
      @canvas.fill(bar, color)
      @reserve(bar)
    }
  }
}

fn PlainPicture.place_for_tag(self, spot: Spot) -> Patch? {
  Spot { x, y, tag, .. } = spot
  (width, height, gap) = ((6 * tag.size + 3) * @scale, 11 * @scale, 7 * @scale)
  centered = max(min(x - width / 2, @canvas.width - width), 0)
  var corners: List<(Int, Int)> = [(centered, y + gap), (centered, y - gap - height)]
  if x + gap + width <= @canvas.width { corners.push((x + gap, y - height / 2)) }
  if x - gap - width >= 0 { corners.push((x - gap - width, y - height / 2)) }

  places = corners.map(((left, top)) => Patch { left, top, width, height })
  try places.first_where(patch => @is_clear(patch))
}

// The line goes on from the end of an arm, in the cross's own colors.
fn PlainPicture.draw_line(edit self, spot: Spot, tag: Patch) {
  (x, y, gap) = (spot.x, spot.y, 7 * @scale)
  for (from, thick, color) in [
    (5 * @scale, 3 * @scale, spot.edge_color()),
    (4 * @scale, @scale, spot.middle_color()),
  ] {
    line = if tag.top == y + gap or tag.top == y - gap - tag.height {
      top = if tag.top == y + gap { y + from } else { y - gap }
      Patch { left: x - thick / 2, top, width: thick, height: gap - from }
    } else {
      left = if tag.left == x + gap { x + from } else { x - gap }
      Patch { left, top: y - thick / 2, width: gap - from, height: thick }
    }

    @canvas.fill(line, color)
  }
}

fn PlainPicture.draw_tag(edit self, spot: Spot, patch: Patch) {
  Patch { left, top, width, height } = patch
  border = [1, 1, 2][@scale - 1]
  inside = Patch {
    left: left + border,
    top: top + border,
    width: width - 2 * border,
    height: height - 2 * border,
  }

  @canvas.fill(patch, ink)
  @canvas.fill(inside, if spot.reading.is_dim { alarm } else { paper })
  font.write(edit @canvas, spot.tag, left + 2 * @scale, top + 2 * @scale, @scale, ink)
}

// Whether a tag has a border all the way around, so that it can't run into whatever it touches.
fn Canvas.has_border(self, tag: Patch) -> Bool {
  (right, bottom) = (tag.left + tag.width - 1, tag.top + tag.height - 1)
  every y in tag.top..=bottom {
    every x in tag.left..min(right + 1, @width) {
      (tag.left < x < right and tag.top < y < bottom) or @color_at(x, y) == ink
    }
  }
}

// Whether a line of this color comes straight from a cross at (x, y), and ends on the tag's edge.
// Crosses may overlap, so this only looks at the part that's beyond the cross's own color.
fn Canvas.joins(self, x: Int, y: Int, tag: Patch, color: Color, scale: Int) -> Bool {
  [(0, 1), (0, -1), (1, 0), (-1, 0)].any(((across, down)) => {
    (end_x, end_y) = (x + 8 * scale * across, y + 8 * scale * down)

    // A cross's middle is the top left corner of its pixel, so going up or left is a step longer.
    back = max(-across - down, 0)
    0 <= end_x - tag.left < tag.width
      and 0 <= end_y - tag.top < tag.height
      and every i in 9 * scale / 2 + back..7 * scale + back {
        @color_at(x + i * across, y + i * down) == color
      }
  })
}

fn check_huddle(huddle: [Huddler], corner: Int, scale: Int) {
  stage = Stage { width: 4100 * scale, depth: 500 * scale, face: 0 }
  (cue, look) = (Cue { name: "one", level: 1000 }, Look { size: 410 * scale, brighten: 0 })
  spots = spots_of(huddle, corner, stage, scale)
  readings = spots.map(spot => spot.reading)

  canvas = picture.draw(stage, [], cue, readings, look)
  bare = picture.draw(stage, [], cue, [], look)
  plain = PlainPicture(bare, report.heading(cue, readings), spots, scale)
  for (spot, tag) in plain.tags {
    expect canvas.has_border(tag)
    expect canvas.joins(spot.x, spot.y, tag, spot.middle_color(), scale)
  }

  // A failure would otherwise print every pixel of both.
  is_alike = canvas == plain.canvas
  expect is_alike
}

// The huddle stands at the left side, at each end of the heading, and at the right side.
test "in any huddle, each tag is whole, bordered and joined to its cross, in its first clear place" (
  huddle: Huddle,
  scale: Scale,
) {
  check_huddle(huddle, each(0, 50, 280, 330), scale)
}

test "the line to a tag is whole even where another cross covers the end of its own" {
  first = Huddler { across: 0, down: 0, name: :long, is_dim: false }
  check_huddle([first, Huddler { ..first, down: 2 }], 280, 1)
}
