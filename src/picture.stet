// Draws a plan in color, with the audience at the bottom.
import parallel
import ./canvas { Canvas }
import ./light { Beam, Color }
import ./meter { Reading }
import ./patch { Patch }
import ./picture/exposure { Stops }
import ./picture/layout { Layout, Pixels, draw_rulers, layout_of }
import ./picture/lettering { padded_size, write_centered, write_padded }
import ./picture/outline
import ./picture/palette { alarm, frame, ink, paper }
import ./picture/stripes
import ./plot { Cue, Level, Stage }
import ./raster
import ./report
import ./room { Room }
import ./space { Point }

pub data Look { size: Pixels, brighten: Stops }

pub fn draw(stage: Stage, beams: [Beam], cue: Cue, readings: [Reading], look: Look) -> Canvas {
  layout = layout_of(stage, look.size)
  var canvas = draw_light(layout, beams, cue.level, look.brighten)
  draw_rulers(edit canvas, layout, stage)

  scale = layout.scale
  heading = report.heading(cue, readings)
  (width, height) = padded_size(heading, scale)
  heading_patch = Patch { left: layout.width / 2 - width / 2, top: 8 * scale, width, height }
  write_padded(edit canvas, heading, heading_patch, scale)
  draw_marks(edit canvas, layout, readings, heading_patch)

  caption = "Audience side. Meters. Stripes are below the level."
  brightened = if look.brighten == 0 { "" } else { " Stops: {look.brighten}" }
  write_centered(
    edit canvas,
    caption + brightened,
    layout.width / 2,
    layout.height - 12 * scale,
    scale,
    frame,
  )
  canvas
}

// Each mark is a cross with a tag. Dim marks have the first choice of room for their tags, and
// their crosses go over lit ones.
fn draw_marks(edit canvas: Canvas, layout: Layout, readings: [Reading], heading: Patch) {
  scale = layout.scale
  var obstacles: List<Patch> = [heading]
  for reading in readings.sorted_by(reading => reading.is_dim) {
    (x, y) = layout.pixel_at(reading.mark.point)
    (edge, color) = cross_colors(reading)
    for bar in bars_of_cross(x, y, 11 * scale, 4 * scale) {
      canvas.fill(bar, edge)
      obstacles.push(bar)
    }

    for bar in bars_of_cross(x, y, 9 * scale, 2 * scale) { canvas.fill(bar, color) }
  }

  var room = Room(obstacles)
  for reading in readings.sorted_by(reading => not reading.is_dim) {
    draw_tag(edit canvas, edit room, layout, reading)
  }
}

// The colors of a cross's edge and of its middle. With both, it shows on any light.
fn cross_colors(reading: Reading) -> (Color, Color) {
  if reading.is_dim { (ink, alarm) } else { (paper, ink) }
}

// A tag takes the first of its places that's clear. With none, it's left out.
fn draw_tag(edit canvas: Canvas, edit room: Room, layout: Layout, reading: Reading) {
  tag = "{reading.mark.name} {reading.total / 1000}{if reading.is_dim { " dim" } else { "" }}"
  for patch in places_for(tag, reading.mark.point, layout) {
    if room.reserve(patch) {
      draw_line_to(edit canvas, patch, layout, reading)
      draw_box(edit canvas, patch, layout.scale, if reading.is_dim { alarm } else { paper })
      write_padded(edit canvas, tag, patch, layout.scale)
      return
    }
  }
}

// The border takes at most the outer half of the space around a tag's lettering.
fn draw_box(edit canvas: Canvas, patch: Patch, scale: Int, background: Color) {
  canvas.fill(patch, ink)
  canvas.fill(patch.grown_by(-scale.ceil_div(2)), background)
}

// Joins a cross to its tag. The gap between them is too narrow for any other tag, so the line needs
// no room of its own.
fn draw_line_to(edit canvas: Canvas, tag: Patch, layout: Layout, reading: Reading) {
  (x, y) = layout.pixel_at(reading.mark.point)
  (edge, color) = cross_colors(reading)
  scale = layout.scale
  canvas.fill(bar_to(tag, x, y, 5 * scale, 3 * scale), edge)
  canvas.fill(bar_to(tag, x, y, 4 * scale, scale), color)
}

// A bar that starts `gap` pixels from a point, and runs straight to a tag.
fn bar_to(tag: Patch, x: Int, y: Int, gap: Int, thickness: Int) -> Patch {
  (right, bottom) = (tag.left + tag.width, tag.top + tag.height)
  if 0 <= y - tag.top < tag.height {
    (start, end) = if x < tag.left { (x + gap, tag.left) } else { (right, x - gap) }
    Patch { left: start, top: y - thickness / 2, width: end - start, height: thickness }
  } else {
    (start, end) = if y < tag.top { (y + gap, tag.top) } else { (bottom, y - gap) }
    Patch { left: x - thickness / 2, top: start, width: thickness, height: end - start }
  }
}

// Under the cross, above it, to its right and to its left. The first two are moved in from the
// picture's side, and the others only count if they're wholly inside it.
fn places_for(tag: Str, point: Point, layout: Layout) -> List<Patch> {
  (x, y) = layout.pixel_at(point)
  (width, height) = padded_size(tag, layout.scale)
  gap = 7 * layout.scale
  centered = max(min(x - width / 2, layout.width - width), 0)
  var places = [y + gap, y - gap - height].map(top => Patch { left: centered, top, width, height })
  for left in [x + gap, x - gap - width] {
    if 0 <= left <= layout.width - width {
      places.push(Patch { left, top: y - height / 2, width, height })
    }
  }

  places
}

fn bars_of_cross(x: Int, y: Int, length: Int, thickness: Int) -> [Patch; 2] {
  [
    Patch { left: x - length / 2, top: y - thickness / 2, width: length, height: thickness },
    Patch { left: x - thickness / 2, top: y - length / 2, width: thickness, height: length },
  ]
}

fn draw_light(layout: Layout, beams: [Beam], level: Level, brighten: Stops) -> Canvas {
  Layout { grid, scale, left, top, width, height } = layout
  var canvas = Canvas(width, height, paper)
  canvas.fill(Patch { left, top, width: grid.columns, height: grid.rows }.grown_by(scale), frame)

  gain = exposure.gain_of(level, brighten)
  stride = 3 * width
  edit lines = canvas.pixels[top * stride..(top + grid.rows) * stride]
  var is_lit = List.filled(grid.rows, List<Bool>())
  parallel.each_index(grid.rows, index => {
    lit = raster.light_row(beams, grid.row(index))
    edit line = lines.chunk(index, stride)
    edit cells = line[3 * left..3 * (left + grid.columns)]
    exposure.paint_row(edit cells, lit, gain)
    stripes.paint_row(edit cells, lit.totals, level, index, scale)
    is_lit[index] = lit.totals.map(total => total >= level)
  })

  outline.draw(edit canvas, left, top, is_lit)
  canvas
}
