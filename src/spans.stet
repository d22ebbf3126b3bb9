// Solves where a cone crosses a row of evenly spaced points.
//
// What a lamp covers is convex, so it crosses a row in one span. The plane of the lens and each
// shutter give a linear bound on the column, and the cone gives a quadratic one.
part proofs/spans

import ./cone { Cone, along, clears_shutters, is_in_angle, is_in_front, one, rounding_margin }
import ./space { Distance, Point, max_coordinate }

pub type Column = Int where 0 <= it <= 2 * max_coordinate + 1
pub type Step = Int where 1 <= it <= 2 * max_coordinate

// `size` points, which run to the right from `start`.
pub data Row { start: Point, step: Step, size: Column }
  where start.x + (size - 1) * step <= max_coordinate

pub fn Row.point(self, column: Column) -> Point {
  require column < @size

  Point { ..@start, x: @start.x + column * @step }
}

// The columns from `start` up to, but not including, `end`.
pub data Span { start: Column, end: Column } where start <= end

const empty = Span { start: 0, end: 0 }

pub fn span_of(cone: Cone, row: Row) -> Span {
  claim terminates
  claim never panics
  claim result.end <= row.size

  // The span has every column that the cone covers, and no other.
  claim every column in 0..row.size {
    (result.start <= column < result.end) == cone.covers(row.point(column))
  }

  ray = cone.apex.to(row.start)
  var span = Span { start: 0, end: row.size }
  span = span.where_positive(cone.axis.dot(ray), cone.axis.x, row.step)
  for i, blade in cone.blades {
    invariant every column in 0..row.size {
      (span.start <= column < span.end)
        == (is_in_front(cone, row.point(column)) and every done in cone.blades[..i] {
          along(done.x, done.y, done.z, cone, row.point(column)) > rounding_margin
        })
    }

    span = span.where_positive(blade.clearance(ray) - rounding_margin, blade.x, row.step)
  }

  quadratic = quadratic_of(cone, row)
  prove has_no_gap(quadratic, span) by { front_has_no_gap(cone, row, quadratic, span) }
  span.within_cone(quadratic)
}

// The part of the span in which `first + slope * step * column` is positive.
fn Span.where_positive(self, first: Int, slope: Int, step: Step) -> Span {
  proved require -(1 << 62) <= first <= 1 << 62, -one <= slope <= one
  claim result.end <= @end
  claim every column: Int {
    (result.start <= column < result.end)
      == (@start <= column < @end and first + slope * step * column > 0)
  }

  rise = slope * step
  var start: Int = @start, end: Int = @end
  if rise > 0 {
    start = max(start, (-first).floor_div(rise) + 1)
  } else if rise < 0 {
    end = min(end, first.ceil_div(-rise))
  } else if first <= 0 {
    return empty
  }

  if start < end { Span { start, end } } else { empty }
}

// A cone's `insideness` along a row, as a·x² + 2b·x + c, where x is measured from the lamp.
data Quadratic {
  a: i128 where -(1 << 82) <= it <= 1 << 82,
  b: i128 where -(1 << 101) <= it <= 1 << 101,
  c: i128 where -(1 << 124) <= it <= 1 << 124,
  first_x: Distance,
  step: Step,
}

spec fn value_at(quadratic: Quadratic, column: Int) -> Int {
  x = quadratic.first_x + column * quadratic.step
  (quadratic.a * x + 2 * quadratic.b) * x + quadratic.c
}

fn quadratic_of(cone: Cone, row: Row) -> Quadratic {
  claim is_quadratic_of(result, cone, row)
  claim every column in 0..row.size {
    (value_at(result, column) > 0) == is_in_angle(cone, row.point(column))
  }

  ray = cone.apex.to(row.start)
  axis = cone.axis
  depth = axis.y * ray.y + axis.z * ray.z
  spread = i128(axis.dot(axis)) * cone.cosine_squared
  Quadratic {
    a: i128(axis.x * axis.x) * one - spread,
    b: i128(axis.x * depth) * one,
    c: i128(depth) * depth * one - spread * (ray.y * ray.y + ray.z * ray.z),
    first_x: ray.x,
    step: row.step,
  }
}

// The column is near enough to the lamp for the quadratic's value there to fit in 128 bits.
spec fn is_in_hall(quadratic: Quadratic, column: Int) -> Bool {
  quadratic.first_x + column * quadratic.step <= 2 * max_coordinate
}

fn Quadratic.is_inside(self, column: Column) -> Bool {
  proved require is_in_hall(self, column)
  claim never panics
  claim result == (value_at(self, column) > 0)

  x: Distance = @first_x + column * @step
  prove -(1 << 102) <= @a * x <= 1 << 102
  (@a * x + 2 * @b) * x + @c > 0
}

// Narrows a span that's all in front of the lamp. Floating point guesses each end, and exact tests
// then move it to the true one, so a bad guess only costs time.
fn Span.within_cone(self, quadratic: Quadratic) -> Span {
  proved require has_no_gap(quadratic, self), is_in_hall(quadratic, @end - 1)
  claim result == empty or (@start <= result.start and result.end <= @end)
  claim every column in @start..@end {
    (result.start <= column < result.end) == (value_at(quadratic, column) > 0)
  }

  seed = @inside_column(quadratic) else return empty
  (entry, exit) = quadratic.estimated_crossings()

  var start = entry.ceil().to_int_clamped(@start, seed)
  while start < seed and not quadratic.is_inside(start) { start += 1 }
  while start > @start and quadratic.is_inside(start - 1) {
    invariant start <= seed and value_at(quadratic, start) > 0

    start -= 1
  }

  var last = exit.floor().to_int_clamped(seed, @end - 1)
  while last > seed and not quadratic.is_inside(last) { last -= 1 }
  while last < @end - 1 and quadratic.is_inside(last + 1) { last += 1 }

  Span { start, end: last + 1 }
}

// Finds a column that's inside the cone, if any is. A quadratic is highest at an end of the span,
// or next to its vertex.
fn Span.inside_column(self, quadratic: Quadratic) -> Column? {
  proved require is_in_hall(quadratic, @end - 1)
  claim if result is some(column) { @start <= column < @end and value_at(quadratic, column) > 0 }
  claim if result is none {
    every column in @start..@end { value_at(quadratic, column) <= 0 }
  }

  if @start == @end { return none }
  if quadratic.is_inside(@start) { return @start }
  if quadratic.is_inside(@end - 1) { return @end - 1 }
  if quadratic.a >= 0 {
    prove every column in @start..@end { value_at(quadratic, column) <= 0 } by {
      between(quadratic, @start, column, @end - 1)
    }

    return none
  }

  vertex = quadratic.column_before_vertex()
  before = Int(vertex.clamp(@start, @end - 1))
  if quadratic.is_inside(before) { return before }
  if before + 1 < @end and quadratic.is_inside(before + 1) { return before + 1 }
  prove every column in @start..@end { value_at(quadratic, column) <= 0 } by {
    falls_from(quadratic, before, column)
    falls_from(quadratic, before + 1, column)
  }

  none
}

// The last column that isn't to the right of the vertex. It may be far outside the row.
fn Quadratic.column_before_vertex(self) -> i128 {
  require @a < 0
  claim slope_at(self, result) >= 0 and slope_at(self, result + 1) < 0

  (@a * @first_x + @b).floor_div(-@a * @step)
}

fn Quadratic.column_at(self, x: F64) -> F64 { (x - F64(@first_x)) / F64(@step) }

// About where the row enters the cone and leaves it. An end that's open is infinite.
fn Quadratic.estimated_crossings(self) -> (F64, F64) {
  (a, b, c) = (F64(@a), F64(@b), F64(@c))

  // This form of the roots doesn't cancel when `a` is near 0, where the row runs along the edge.
  q = -(b + max(b * b - a * c, 0.0).sqrt().copysign(b))
  (one_root, other_root) = (@column_at(q / a), @column_at(c / q))
  low = one_root.min_ignoring_nan(other_root)
  high = one_root.max_ignoring_nan(other_root)
  if a < 0.0 {
    (low, high)
  } else if b > 0.0 {
    // The row passes through the cone and its mirror image, and the lamp faces to the right.
    (high, F64.infinity())
  } else {
    (-F64.infinity(), low)
  }
}
