// The cells of a plan. They're centered on the stage, and row 0 is the farthest upstage.
import ./plot { Stage }
import ./space { Point }
import ./spans { Column, Row, Step }

pub type Grid {
  pub readonly columns: Column,
  pub readonly rows: Column,
  pub readonly cell_width: Step,
  cell_depth: Step,
  first: Point,  // the middle of the top left cell, at face height
}

// The finest grid of whole millimeters that has at most this many columns and rows. `stretch` is a
// cell's depth over its width.
pub fn Grid.new(stage: Stage, max_columns: Int, max_rows: Int, stretch: Int) -> Grid {
  require max_columns > 0, max_rows > 0, 1 <= stretch <= 2

  cell_width = max(stage.width.ceil_div(max_columns), stage.depth.ceil_div(max_rows * stretch))
  cell_depth = cell_width * stretch
  (columns, rows) = (stage.width.ceil_div(cell_width), stage.depth.ceil_div(cell_depth))
  first = Point {
    x: -(columns - 1) * cell_width / 2,
    y: (stage.depth + (rows - 1) * cell_depth) / 2,
    z: stage.face,
  }

  Grid { columns, rows, cell_width, cell_depth, first }
}

// The middles of one row's cells.
pub fn Grid.row(self, index: Int) -> Row {
  require 0 <= index < @rows

  start = Point { ..@first, y: @first.y - index * @cell_depth }
  Row { start, step: @cell_width, size: @columns }
}

// The column nearest to x. The stage's very edge belongs to the outermost one.
pub fn Grid.column_at(self, x: Int) -> Int {
  (x - @first.x + @cell_width / 2).floor_div(@cell_width).clamp(0, @columns - 1)
}

pub fn Grid.row_at(self, y: Int) -> Int {
  (@first.y - y + @cell_depth / 2).floor_div(@cell_depth).clamp(0, @rows - 1)
}
