// Draws each mark as a cross, with a tag of its name and lux.
import ../canvas { Canvas }
import ../light { Color }
import ../meter { Reading }
import ../patch { Patch }
import ../room { Room }
import ../space { Point }
import ./layout { Layout }
import ./lettering { padded_size, write_padded }
import ./palette { alarm, ink, paper }

// These sizes are in multiples of the layout's scale. A cross and the line to its tag each have a
// middle, and an edge of another color around that.
const edge_width = 1
const cross_length = 9
const cross_thickness = 2
const line_thickness = 1

// These are measured from the cross's center. The line takes up where the cross's middle ends, and
// the tag keeps just clear of the cross's edge. No other tag fits between them, so the line needs
// no room of its own.
const line_start = cross_length / 2
const tag_gap = cross_length.ceil_div(2) + edge_width + 1

// Dim marks have the first choice of room for their tags, and their crosses go over lit ones.
pub fn draw(edit canvas: Canvas, layout: Layout, readings: [Reading], heading: Patch) {
  var obstacles: List<Patch> = [heading]
  for reading in readings.sorted_by(reading => reading.is_dim) {
    obstacles.extend(draw_cross(edit canvas, layout, reading))
  }

  var room = Room(obstacles)
  for reading in readings.sorted_by(reading => not reading.is_dim) {
    draw_tag(edit canvas, edit room, layout, reading)
  }
}

// Returns the two bars that the cross takes up.
fn draw_cross(edit canvas: Canvas, layout: Layout, reading: Reading) -> [Patch; 2] {
  (x, y) = layout.pixel_at(reading.mark.point)
  (edge, middle) = cross_colors(reading)
  bars = bars_of_cross(x, y, cross_length * layout.scale, cross_thickness * layout.scale)
  width = edge_width * layout.scale
  edged = [bars[0].grown_by(width), bars[1].grown_by(width)]
  for bar in edged { canvas.fill(bar, edge) }
  for bar in bars { canvas.fill(bar, middle) }
  edged
}

// The colors of a cross's edge and of its middle. With both, it shows on any light.
fn cross_colors(reading: Reading) -> (Color, Color) {
  if reading.is_dim { (ink, alarm) } else { (paper, ink) }
}

fn bars_of_cross(x: Int, y: Int, length: Int, thickness: Int) -> [Patch; 2] {
  [
    Patch { left: x - length / 2, top: y - thickness / 2, width: length, height: thickness },
    Patch { left: x - thickness / 2, top: y - length / 2, width: thickness, height: length },
  ]
}

// A tag takes the first of its places that's clear. With none, it's left out.
fn draw_tag(edit canvas: Canvas, edit room: Room, layout: Layout, reading: Reading) {
  tag = "{reading.mark.name} {reading.total / 1000}{if reading.is_dim { " dim" } else { "" }}"
  for patch in places_for(tag, reading.mark.point, layout) {
    if room.reserve(patch) {
      draw_line_to(edit canvas, patch, layout, reading)
      draw_box(edit canvas, patch, layout.scale, if reading.is_dim { alarm } else { paper })
      write_padded(edit canvas, tag, patch, layout.scale)
      return
    }
  }
}

// Under the cross, above it, to its right and to its left. The first two are moved in from the
// picture's side, and the others only count if they're wholly inside it.
fn places_for(tag: Str, point: Point, layout: Layout) -> List<Patch> {
  (x, y) = layout.pixel_at(point)
  (width, height) = padded_size(tag, layout.scale)
  gap = tag_gap * layout.scale
  centered = max(min(x - width / 2, layout.width - width), 0)
  var places = [y + gap, y - gap - height].map(top => Patch { left: centered, top, width, height })
  for left in [x + gap, x - gap - width] {
    if 0 <= left <= layout.width - width {
      places.push(Patch { left, top: y - height / 2, width, height })
    }
  }

  places
}

// The border takes at most the outer half of the space around a tag's lettering.
fn draw_box(edit canvas: Canvas, patch: Patch, scale: Int, background: Color) {
  canvas.fill(patch, ink)
  canvas.fill(patch.grown_by(-scale.ceil_div(2)), background)
}

// Joins a cross to its tag.
fn draw_line_to(edit canvas: Canvas, tag: Patch, layout: Layout, reading: Reading) {
  (x, y) = layout.pixel_at(reading.mark.point)
  (edge, middle) = cross_colors(reading)
  (start, thickness) = (line_start * layout.scale, line_thickness * layout.scale)
  width = edge_width * layout.scale
  canvas.fill(bar_to(tag, x, y, start + width, thickness + 2 * width), edge)
  canvas.fill(bar_to(tag, x, y, start, thickness), middle)
}

// A bar that starts `gap` pixels from a point, and runs straight to a tag.
fn bar_to(tag: Patch, x: Int, y: Int, gap: Int, thickness: Int) -> Patch {
  (right, bottom) = (tag.left + tag.width, tag.top + tag.height)
  if 0 <= y - tag.top < tag.height {
    (start, end) = if x < tag.left { (x + gap, tag.left) } else { (right, x - gap) }
    Patch { left: start, top: y - thickness / 2, width: end - start, height: thickness }
  } else {
    (start, end) = if y < tag.top { (y + gap, tag.top) } else { (bottom, y - gap) }
    Patch { left: x - thickness / 2, top: start, width: thickness, height: end - start }
  }
}
