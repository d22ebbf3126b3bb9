// Where the stage is in a picture, and the rulers that show its size.
import ../canvas { Canvas }
import ../font
import ../grid { Grid }
import ../patch { Patch }
import ../plot { Stage }
import ../space { Point }
import ./lettering { write_centered }
import ./palette { frame }

// The most pixels along the stage's longer side.
pub type Pixels = Int where 200 <= it <= 8000

// The first cell is the pixel at `left` and `top`. Lines and lettering are `scale` pixels thick.
pub data Layout { grid: Grid, scale: Int, left: Int, top: Int, width: Size, height: Size }

pub fn layout_of(stage: Stage, size: Pixels) -> Layout {
  grid = Grid(stage, size, size, stretch: 1)
  scale = size.ceil_div(600)
  margin = 30 * scale
  width = max(grid.columns, 400 * scale) + 2 * margin
  Layout {
    grid,
    scale,
    left: (width - grid.columns) / 2,
    top: margin,
    width,
    height: grid.rows + 2 * margin,
  }
}

pub fn Layout.pixel_at(self, point: Point) -> (Int, Int) {
  (@left + @grid.column_at(point.x), @top + @grid.row_at(point.y))
}

// Numbers the front edge and the left side, as densely as there's room for.
pub fn draw_rulers(edit canvas: Canvas, layout: Layout, stage: Stage) {
  Layout { grid, scale, left, top, .. } = layout
  room = 30 * scale * grid.cell_width
  spacing = [1, 2, 5, 10, 20, 50].first_where(meters => 1000 * meters >= room) else 100
  (bottom, tick) = (top + grid.rows, 4 * scale)

  reach = stage.width / 2000 / spacing * spacing
  for meters in -reach..=reach by spacing {
    x = left + grid.column_at(1000 * meters)
    canvas.fill(Patch { left: x - scale / 2, top: bottom, width: scale, height: tick }, frame)
    write_centered(edit canvas, "{meters}", x, bottom + 6 * scale, scale, frame)
  }

  for meters in 0..=stage.depth / 1000 by spacing {
    y = top + grid.row_at(1000 * meters)
    canvas.fill(Patch { left: left - tick, top: y - scale / 2, width: tick, height: scale }, frame)
    start = left - (6 + font.width_of("{meters}")) * scale
    font.write(edit canvas, "{meters}", start, y - font.height * scale / 2, scale, frame)
  }
}
