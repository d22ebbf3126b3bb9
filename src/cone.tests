import ./samples { at }

// A lamp 4 m above the origin, pointing straight down, whose pool on the floor is 4 m in radius.
fn downlight(shutters: [Shutter]) -> Cone { Cone(at(0, 0, 4000), at(0, 0, 0), 90.0, shutters) }

// A lamp at the origin, pointing upstage.
fn headlight(shutters: [Shutter]) -> Cone { Cone(at(0, 0, 0), at(0, 1000, 0), 120.0, shutters) }

test "the pool ends a millimeter before the beam's edge" {
  cone = downlight([])
  expect cone.covers(at(0, 0, 0)) and cone.covers(at(3999, 0, 0)) and cone.covers(at(2400, 3199, 0))
  expect not cone.covers(at(4000, 0, 0)) and not cone.covers(at(2400, 3200, 0))
}

// These are the only beams, besides 90°, whose edge can pass exactly through a whole millimeter.
test "the very edge of a 60° or a 120° beam is dark" {
  (angle, edge) = each((60.0, at(2000, 1000, 1000)), (120.0, at(1000, 0, 1000)))
  cone = Cone(at(0, 0, 0), at(1, 1, 0), angle, [])
  expect not cone.covers(edge) and cone.covers(Point { ..edge, z: 999 })
}

test "every beam's angle is rounded inward, by less than one unit" {
  for thousandths in 1000..=179_000 {
    angle = F64(thousandths) / 1000.0
    exact = F64(one) * (1.0 + angle.to_radians().cos()) / 2.0

    // The floats themselves are good to a thousandth of a unit.
    expect -0.001 < F64(Cone(at(0, 0, 0), at(0, 1, 0), angle, []).cosine_squared) - exact < 1.001
  }
}

test "a point that clears a shutter by 25 nanometers is lit" {
  expect headlight([Shutter { side: :top, cut: 45.001 }]).covers(at(0, 1, 1))
}

test "nothing is covered behind the lamp, beside it or at it" {
  cone = downlight([])
  expect not cone.covers(each(at(0, 0, 4001), at(0, 0, 8000), at(1, 0, 4000), at(0, 0, 4000)))
}

test "each shutter comes in from its own side, and its cut is dark" {
  (side, x, z) =
    each((Side.top, 0, 1), (Side.right, 1, 0), (Side.bottom, 0, -1), (Side.left, -1, 0))
  cone = headlight([Shutter { side, cut: 45.0 }])
  expect cone.covers(at(999 * x, 1000, 999 * z)) and cone.covers(at(-1500 * x, 1000, -1500 * z))
  expect not cone.covers(at(1000 * x, 1000, 1000 * z))
}

test "a downlight's top is upstage, and its right is the audience's" {
  cone = downlight([Shutter { side: :top, cut: 0.0 }, Shutter { side: :right, cut: 0.0 }])
  expect cone.covers(at(-1, -1, 0))
  expect not cone.covers(at(-1, 0, 0)) and not cone.covers(at(0, -1, 0))
}

test "a shutter can go past the axis, and can be turned" {
  past = headlight([Shutter { side: :top, cut: -45.0 }])
  expect past.covers(at(0, 1000, -1001)) and not past.covers(at(0, 1000, -1000))

  turned = headlight([Shutter { side: :top, cut: 0.0, turn: 45.0 }])
  expect turned.covers(at(-500, 1000, 499)) and not turned.covers(at(500, 1000, -500))
}

test "the far corners of the largest hall don't overflow" {
  corner = at(each(-500_000, 500_000), each(-500_000, 500_000), each(-500_000, 500_000))
  opposite = at(-corner.x, -corner.y, -corner.z)
  expect Cone(corner, opposite, each(1.0, 179.0), [Shutter { side: :left, cut: 89.0 }])
    .covers(opposite)
}
