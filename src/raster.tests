import ./light { Color, Focus, Lamp }
import ./samples { LargeRig, Spot }
import ./space { Point }

fn row_through(spot: Spot) -> Row {
  Row { start: Point { ..spot.point(), x: -4000 }, step: 125, size: 65 }
}

test "each point of a row gets the light that a mark there would" (rig: LargeRig, spot: Spot) {
  (beams, row) = (rig.map(sample => sample.beam()), row_through(spot))
  expect light_row(beams, row).totals
    == List.filled_by(row.size, i => total_at(beams, row.point(i)))
}

test "a row and its colors ignore the order of the lamps" (rig: LargeRig, spot: Spot) {
  (beams, row) = (rig.map(sample => sample.beam()), row_through(spot))
  expect light_row(beams, row) == light_row(beams.reversed(), row)
}

fn downlight(color: Color) -> Beam {
  (position, aim) = (Point { x: 0, y: 0, z: 4000 }, Point { x: 0, y: 0, z: 0 })
  Beam {
    lamp: Lamp("test", Focus { position, aim, angle: 60.0, candela: 16_000, color }),
    percent: 100,
  }
}

test "colors mix where pools overlap" {
  beams = [
    downlight(Color { red: 255, green: 0, blue: 0 }),
    downlight(Color { red: 255, green: 0, blue: 255 }),
  ]
  lit = light_row(beams, Row { start: Point { x: 0, y: 0, z: 0 }, step: 3000, size: 2 })
  expect lit
    == LitRow { totals: [497_400, 0], red: [2_000_000, 0], green: [0, 0], blue: [1_000_000, 0] }
}
