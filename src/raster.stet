// Accumulates the lamps' light along their spans in one row.
import ./cone { clears_shutters, is_in_angle, is_in_front }
import ./light { Beam, Profile, rounded, total_at }
import ./space { Distance, Point, max_coordinate }
import ./spans { Row, Step, span_of }

// The millilux at each point of a row. The primaries only serve to color the picture.
pub data LitRow { totals: List<Int>, red: List<Int>, green: List<Int>, blue: List<Int> }
  where red.size == totals.size, green.size == totals.size, blue.size == totals.size

pub fn light_row(beams: [Beam], row: Row) -> LitRow {
  claim result.totals.size == row.size

  // A cell gets exactly what a mark there would, and each of its primaries is an exact sum too.
  claim every column in 0..row.size { result.totals[column] == total_at(beams, row.point(column)) }

  claim are_sums_of(beams, row, result.totals, result.red, result.green, result.blue)

  // A cell has no light of any color, unless a lamp that's on can reach it.
  claim every column in 0..row.size {
    is_black(result, column) or any beam in beams { shines_on(beam, row.point(column)) }
  }

  var white = List.filled(row.size, 0.0), totals = List.filled(row.size, 0)
  var red = List.filled(row.size, 0)
  var green = List.filled(row.size, 0)
  var blue = List.filled(row.size, 0)
  for done, beam in beams {
    invariant are_sums_of(beams[..done], row, totals, red, green, blue)

    if beam.percent == 0 { continue }
    span = span_of(beam.lamp.cone, row)
    (start, end) = (span.start, span.end)
    if start == end { continue }

    ray = beam.lamp.cone.apex.to(row.point(start))
    shine(beam.profile(ray), ray.x, row.step, edit white[start..end])
    filter = beam.lamp.filter
    add_filtered(white[start..end], filter.overall, edit totals[start..end])
    add_filtered(white[start..end], filter.red, edit red[start..end])
    add_filtered(white[start..end], filter.green, edit green[start..end])
    add_filtered(white[start..end], filter.blue, edit blue[start..end])
  }

  LitRow { totals, red, green, blue }
}

spec fn are_sums_of(
  beams: [Beam],
  row: Row,
  totals: [Int],
  red: [Int],
  green: [Int],
  blue: [Int],
) -> Bool {
  totals.size == row.size
    and red.size == row.size
    and green.size == row.size
    and blue.size == row.size
    and every column in 0..row.size {
      point = row.point(column)
      totals[column] == beams.sum(beam => beam.light_through(beam.lamp.filter.overall, point))
        and red[column] == beams.sum(beam => beam.light_through(beam.lamp.filter.red, point))
        and green[column] == beams.sum(beam => beam.light_through(beam.lamp.filter.green, point))
        and blue[column] == beams.sum(beam => beam.light_through(beam.lamp.filter.blue, point))
    }
}

spec fn is_black(lit: LitRow, column: Int) -> Bool {
  lit.totals.get(column) == 0
    and lit.red.get(column) == 0
    and lit.green.get(column) == 0
    and lit.blue.get(column) == 0
}

spec fn shines_on(beam: Beam, point: Point) -> Bool {
  cone = beam.lamp.cone
  beam.percent > 0
    and is_in_front(cone, point)
    and clears_shutters(cone, point)
    and is_in_angle(cone, point)
}

pub proof fn lamp_order_is_ignored(beams: [Beam], reordered: [Beam], row: Row) {
  require is_permutation(beams, reordered)
  claim light_row(beams, row) == light_row(reordered, row)
}

// Works out a lamp's light along a span that starts `first_x` millimeters to its right. Short loops
// keep the processor busy, where a single one would wait on each square root and division.
simd fn shine(profile: Profile, first_x: Distance, step: Step, edit white: [F64]) {
  require white.size <= 1 << 20, first_x + (white.size - 1) * step <= 2 * max_coordinate
  claim every i in 0..white.size {
    identical(white[i], profile.white_light_at(first_x + i * step))
  }

  for i in 0..white.size {
    white[i] = profile.inverse_distance(F64(i32(first_x) + i32(i) * i32(step)))
  }

  for i in 0..white.size {
    white[i] = profile.white_light(F64(i32(first_x) + i32(i) * i32(step)), white[i])
  }
}

simd fn add_filtered(white: [F64], passed: F64, edit sums: [Int]) {
  require sums.size == white.size
  claim every i in 0..sums.size { sums[i] == (old sums)[i] + rounded(white[i] * passed) }

  for i in 0..sums.size { sums[i] += rounded(white[i] * passed) }
}
