import random
import ./cone { Shutter, Side }
import ./samples { Sample, Spot, at }

// The plain version tests every column.
fn expect_exact_span(cone: Cone, row: Row) {
  span = span_of(cone, row)
  for column in 0..row.size {
    expect (span.start <= column < span.end) == cone.covers(row.point(column))
  }
}

// Column 100 is on the center line, and the columns are 100 mm apart.
fn row_at(y: Int, z: Int) -> Row { Row { start: at(-10_000, y, z), step: 100, size: 201 } }

test "a downlight's circle, worked by hand" {
  cone = Cone(at(0, 0, 5000), at(0, 0, 0), 90.0, [])
  expect span_of(cone, row_at(0, 0)) == Span { start: 51, end: 150 }
  expect span_of(cone, row_at(3000, 0)) == Span { start: 61, end: 140 }
  expect span_of(cone, row_at(4999, 0)) == Span { start: 100, end: 101 }
  expect span_of(cone, row_at(5000, 0)) == empty
  expect span_of(cone, row_at(0, 10_000)) == empty
}

test "a pool that's narrower than a step is found on either side of its middle" {
  (x, span) = each((-51, Span { start: 99, end: 100 }), (-49, Span { start: 100, end: 101 }))
  expect span_of(Cone(at(x, 0, 50), at(x, 0, 0), 90.0, []), row_at(0, 0)) == span
  expect span_of(Cone(at(-50, 0, 50), at(-50, 0, 0), 90.0, []), row_at(0, 0)) == empty
}

test "a side light at face height lights one way, and not its mirror image" {
  rightward = Cone(at(0, 0, 0), at(1000, 0, 0), 90.0, [])
  expect span_of(rightward, row_at(0, 0)) == Span { start: 101, end: 201 }
  expect span_of(rightward, row_at(2000, 0)) == Span { start: 121, end: 201 }
  leftward = Cone(at(0, 0, 0), at(-1000, 0, 0), 90.0, [])
  expect span_of(leftward, row_at(2000, 0)) == Span { start: 0, end: 80 }
}

test "rows that run along the cone's edge" {
  cone = Cone(at(0, 0, 0), at(each(1000, -1000), 0, -1000), 90.0, [])
  expect_exact_span(cone, row_at(each(0, 100, 3000), each(-1000, -1, 0, 1)))
}

test "shutters cut a span from both ends, and can close it" {
  left = Shutter { side: :left, cut: 0.0 }
  cone = Cone(at(0, 0, 4000), at(0, 0, 0), 170.0, [left, Shutter { side: :right, cut: 45.0 }])
  expect span_of(cone, row_at(0, 0)) == Span { start: 101, end: 140 }
  closed = Cone(at(0, 0, 4000), at(0, 0, 0), 170.0, [left, Shutter { side: :right, cut: 0.0 }])
  expect span_of(closed, row_at(0, 0)) == empty
}

test "rows at the far corners of the largest hall don't overflow" {
  corner = at(each(-500_000, 500_000), each(-500_000, 500_000), each(-500_000, 500_000))
  cone = Cone(corner, at(-corner.x, -corner.y, -corner.z), each(1.0, 179.0), [])
  expect_exact_span(cone, Row {
    start: at(-500_000, -corner.y, -corner.z),
    step: 100_000,
    size: 11,
  })
}

test "a span has just the covered columns" (sample: Sample, spot: Spot) {
  cone = sample.beam().lamp.cone
  for y in -3000..=3000 by 500 {
    expect_exact_span(cone, Row { start: at(-5000, y, spot.point().z), step: 250, size: 41 })
  }
}

test "so it does at any scale, on rows near the lamp's aim" (seed: u32) {
  var rng = random.new(u64(seed))
  for reach in [3, 1000, 30_000, max_coordinate] {
    numbers = List.filled_by(6, _ => rng.below(2 * reach + 1) - reach)
    (apex, aim) = (at(numbers[0], numbers[1], numbers[2]), at(numbers[3], numbers[4], numbers[5]))
    if apex == aim { continue }
    shutters = Side.all[..rng.below(5)].map(side => {
      Shutter { side, cut: 60.0 * rng.float() - 5.0, turn: 90.0 * rng.float() - 45.0 }
    })

    cone = Cone(apex, aim, 1.0 + 178.0 * rng.float().powi(2), shutters)
    step = (2 * reach).ceil_div(100)
    for y in [aim.y, aim.y - aim.y / 50, aim.y / 2] {
      expect_exact_span(cone, Row { start: at(-reach, y, aim.z), step, size: 2 * reach / step + 1 })
    }
  }
}
