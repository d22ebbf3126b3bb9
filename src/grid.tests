type Limit = Int where 1 <= it <= 10_000

test "a grid fits its limits, and every spot on stage is within half a cell of its cell's middle" (
  stage: Stage,
  limit: Limit,
  across: u32,
  back: u32,
) {
  stretch = each(1, 2)
  grid = Grid(stage, limit, limit, stretch)
  expect grid.columns <= limit and grid.rows <= limit

  x = each(-stage.width / 2, stage.width / 2, Int(across) % stage.width - stage.width / 2)
  y = each(0, stage.depth, Int(back) % stage.depth)
  middle = grid.row(grid.row_at(y)).point(grid.column_at(x))
  expect (middle.x - x).abs() <= grid.cell_width.ceil_div(2)
  expect (middle.y - y).abs() <= grid.cell_depth.ceil_div(2) and middle.z == stage.face
}
