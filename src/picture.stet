// Draws a plan in color, with the audience at the bottom.
import parallel
import ./canvas { Canvas }
import ./light { Beam }
import ./meter { Reading }
import ./patch { Patch }
import ./picture/exposure { Stops }
import ./picture/layout { Layout, Pixels, draw_rulers, layout_of }
import ./picture/lettering { padded_size, write_centered, write_padded }
import ./picture/marks
import ./picture/outline
import ./picture/palette { frame, paper }
import ./picture/stripes
import ./plot { Cue, Level, Stage }
import ./raster
import ./report

pub data Look { size: Pixels, brighten: Stops }

pub fn draw(stage: Stage, beams: [Beam], cue: Cue, readings: [Reading], look: Look) -> Canvas {
  layout = layout_of(stage, look.size)
  var canvas = draw_light(layout, beams, cue.level, look.brighten)
  draw_rulers(edit canvas, layout, stage)

  scale = layout.scale
  heading = report.heading(cue, readings)
  (width, height) = padded_size(heading, scale)
  heading_patch = Patch { left: layout.width / 2 - width / 2, top: 8 * scale, width, height }
  write_padded(edit canvas, heading, heading_patch, scale)
  marks.draw(edit canvas, layout, readings, heading_patch)

  caption = "Audience side. Meters. Stripes are below the level."
  brightened = if look.brighten == 0 { "" } else { " Stops: {look.brighten}" }
  write_centered(
    edit canvas,
    caption + brightened,
    layout.width / 2,
    layout.height - 12 * scale,
    scale,
    frame,
  )
  canvas
}

fn draw_light(layout: Layout, beams: [Beam], level: Level, brighten: Stops) -> Canvas {
  Layout { grid, scale, left, top, width, height } = layout
  var canvas = Canvas(width, height, paper)
  canvas.fill(Patch { left, top, width: grid.columns, height: grid.rows }.grown_by(scale), frame)

  gain = exposure.gain_of(level, brighten)
  stride = 3 * width
  edit lines = canvas.pixels[top * stride..(top + grid.rows) * stride]
  var is_lit = List.filled(grid.rows, List<Bool>())
  parallel.each_index(grid.rows, index => {
    lit = raster.light_row(beams, grid.row(index))
    edit line = lines.chunk(index, stride)
    edit cells = line[3 * left..3 * (left + grid.columns)]
    stripes.paint_row(
      edit cells,
      lit.totals,
      level,
      index,
      scale,
      i => exposure.color_at(lit, i, gain),
    )
    is_lit[index] = lit.totals.map(total => total >= level)
  })

  outline.draw(edit canvas, left, top, is_lit)
  canvas
}
