// Why a few exact tests are enough to find a cone's whole span.
part of spans

// Half of the quadratic's derivative in x.
spec fn slope_at(quadratic: Quadratic, column: Int) -> Int {
  quadratic.a * (quadratic.first_x + column * quadratic.step) + quadratic.b
}

// Whatever is between two inside columns of the span is inside too.
spec fn has_no_gap(quadratic: Quadratic, span: Span) -> Bool {
  every left in span.start..span.end {
    every right in left..span.end {
      if value_at(quadratic, left) > 0 and value_at(quadratic, right) > 0 {
        every column in left..right { value_at(quadratic, column) > 0 }
      }
    }
  }
}

spec fn is_quadratic_of(quadratic: Quadratic, cone: Cone, row: Row) -> Bool {
  (axis, y, z) = (cone.axis, row.start.y - cone.apex.y, row.start.z - cone.apex.z)
  depth = axis.y * y + axis.z * z
  spread = (axis.x * axis.x + axis.y * axis.y + axis.z * axis.z) * cone.cosine_squared
  quadratic.a == axis.x * axis.x * one - spread
    and quadratic.b == axis.x * depth * one
    and quadratic.c == depth * depth * one - spread * (y * y + z * z)
    and quadratic.first_x == row.start.x - cone.apex.x
    and quadratic.step == row.step
}

proof fn difference(quadratic: Quadratic, from: Int, to: Int) {
  claim value_at(quadratic, to) - value_at(quadratic, from)
    == (to - from) * quadratic.step * (slope_at(quadratic, from) + slope_at(quadratic, to))
  claim slope_at(quadratic, to) - slope_at(quadratic, from)
    == (to - from) * quadratic.step * quadratic.a
}

// A quadratic that opens upward has no peak between two columns, and one that opens downward has no
// dip.
proof fn between(quadratic: Quadratic, left: Int, column: Int, right: Int) {
  require left <= column <= right
  claim if quadratic.a >= 0 {
    value_at(quadratic, column) <= max(value_at(quadratic, left), value_at(quadratic, right))
  }

  claim if quadratic.a <= 0 {
    value_at(quadratic, column) >= min(value_at(quadratic, left), value_at(quadratic, right))
  }

  difference(quadratic, left, column)
  difference(quadratic, column, right)
}

// One that opens downward falls all the way from its vertex, on either side.
proof fn falls_from(quadratic: Quadratic, near: Int, far: Int) {
  require quadratic.a < 0
  claim if far <= near and slope_at(quadratic, near) >= 0 {
    value_at(quadratic, far) <= value_at(quadratic, near)
  }

  claim if far >= near and slope_at(quadratic, near) <= 0 {
    value_at(quadratic, far) <= value_at(quadratic, near)
  }

  difference(quadratic, near, far)
}

spec fn depth_at(cone: Cone, row: Row, column: Int) -> Int {
  cone.axis.x * (row.start.x + column * row.step - cone.apex.x)
    + cone.axis.y * (row.start.y - cone.apex.y)
    + cone.axis.z * (row.start.z - cone.apex.z)
}

// A quadratic that opens upward does have a gap, between the cone and its mirror image. But a row
// that's inside the cone then stays inside as it goes farther in front of the lamp.
proof fn stays_inside(cone: Cone, row: Row, quadratic: Quadratic, near: Int, far: Int) {
  require is_quadratic_of(quadratic, cone, row), quadratic.a > 0
  require 0 < depth_at(cone, row, near) <= depth_at(cone, row, far), value_at(quadratic, near) > 0
  claim value_at(quadratic, far) > 0

  (axis, y, z) = (cone.axis, row.start.y - cone.apex.y, row.start.z - cone.apex.z)
  depth = axis.y * y + axis.z * z
  spread = (axis.x * axis.x + axis.y * axis.y + axis.z * axis.z) * cone.cosine_squared
  (near_x, far_x) = (quadratic.first_x + near * row.step, quadratic.first_x + far * row.step)
  prove spread >= 0
  deeper_is_inside(axis.x, depth, spread, y * y + z * z, near_x, far_x)
}

// The same in plain numbers. The depth at x is `slope * x + depth`. Written in terms of that depth,
// the quadratic is a product that grows with it, less a constant.
proof fn deeper_is_inside(slope: Int, depth: Int, spread: Int, gap: Int, near_x: Int, far_x: Int) {
  spec (a, b, c) =
    (slope * slope * one - spread, slope * depth * one, depth * depth * one - spread * gap)
  spec (near, far) = (slope * near_x + depth, slope * far_x + depth)

  require spread >= 0, gap >= 0, a > 0, 0 < near <= far, (a * near_x + 2 * b) * near_x + c > 0

  claim (a * far_x + 2 * b) * far_x + c > 0

  rest = spread * (depth * depth + slope * slope * gap)
  prove rest >= 0

  // The quadratic at the nearer point, in terms of its depth.
  prove slope * slope * ((a * near_x + 2 * b) * near_x + c)
    == near * (a * near + 2 * spread * depth) - rest

  // The same at the farther one.
  prove slope * slope * ((a * far_x + 2 * b) * far_x + c)
    == far * (a * far + 2 * spread * depth) - rest
  grows(a, 2 * spread * depth, near, far)
}

proof fn grows(a: Int, b: Int, near: Int, far: Int) {
  require a > 0, 0 < near <= far, near * (a * near + b) > 0
  claim far * (a * far + b) >= near * (a * near + b)
}

proof fn inside_between(
  cone: Cone,
  row: Row,
  quadratic: Quadratic,
  left: Int,
  column: Int,
  right: Int,
) {
  require is_quadratic_of(quadratic, cone, row), left <= column <= right
  require depth_at(cone, row, left) > 0, depth_at(cone, row, right) > 0
  require value_at(quadratic, left) > 0, value_at(quadratic, right) > 0
  claim value_at(quadratic, column) > 0

  if quadratic.a <= 0 {
    between(quadratic, left, column, right)
  } else {
    stays_inside(cone, row, quadratic, if cone.axis.x >= 0 { left } else { right }, column)
  }
}

proof fn front_has_no_gap(cone: Cone, row: Row, quadratic: Quadratic, span: Span) {
  require is_quadratic_of(quadratic, cone, row)
  require every column in span.start..span.end { depth_at(cone, row, column) > 0 }
  claim has_no_gap(quadratic, span)

  prove every left in span.start..span.end {
    every right in left..span.end {
      every column in left..right {
        if value_at(quadratic, left) > 0 and value_at(quadratic, right) > 0 {
          value_at(quadratic, column) > 0
        }
      }
    }
  } by {
    inside_between(cone, row, quadratic, left, column, right)
  }
}
