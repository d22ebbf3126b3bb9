// Accumulates the lamps' light along their spans in one row.
import ./cone { clears_shutters, is_in_front }
import ./light { Beam, Profile, rounded, total_at }
import ./spans { Row, Step, span_of }

// The millilux at each point of a row. The primaries only serve to color the picture.
pub data LitRow { totals: List<Int>, red: List<Int>, green: List<Int>, blue: List<Int> }
  where red.size == totals.size, green.size == totals.size, blue.size == totals.size

pub fn light_row(beams: [Beam], row: Row) -> LitRow {
  claim result.totals.size == row.size
  claim every column in 0..row.size {
    result.totals[column] == 0 or any beam in beams { may_reach(beam, row, column) }
  }

  tested claim every column in 0..row.size {
    result.totals[column] == total_at(beams, row.point(column))
  }

  var white = List.filled(row.size, 0.0), totals = List.filled(row.size, 0)
  var red = List.filled(row.size, 0)
  var green = List.filled(row.size, 0)
  var blue = List.filled(row.size, 0)
  for beam in beams {
    if beam.percent == 0 { continue }
    span = span_of(beam.lamp.cone, row)
    (start, end) = (span.start, span.end)
    if start == end { continue }

    ray = beam.lamp.cone.apex.to(row.point(start))
    shine(beam.profile(ray), ray.x, row.step, edit white[start..end])
    filter = beam.lamp.filter
    add_filtered(white[start..end], filter.overall, edit totals[start..end])
    add_filtered(white[start..end], filter.red, edit red[start..end])
    add_filtered(white[start..end], filter.green, edit green[start..end])
    add_filtered(white[start..end], filter.blue, edit blue[start..end])
  }

  LitRow { totals, red, green, blue }
}

spec fn may_reach(beam: Beam, row: Row, column: Int) -> Bool {
  0 <= column < row.size
    and is_in_front(beam.lamp.cone, row.point(column))
    and clears_shutters(beam.lamp.cone, row.point(column))
}

// Works out a lamp's light along a span that starts `first_x` millimeters to its right. Short loops
// keep the processor busy, where a single one would wait on each square root and division.
simd fn shine(profile: Profile, first_x: Int, step: Step, edit white: [F64]) {
  require white.size < 1 << 31

  for i in 0..white.size {
    white[i] = profile.inverse_distance(F64(first_x) + F64(i32(i)) * F64(step))
  }

  for i in 0..white.size {
    white[i] = profile.white_light(F64(first_x) + F64(i32(i)) * F64(step), white[i])
  }
}

simd fn add_filtered(white: [F64], passed: F64, edit sums: [Int]) {
  require sums.size == white.size

  for i in 0..sums.size { sums[i] += rounded(white[i] * passed) }
}
