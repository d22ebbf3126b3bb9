// What a relight knows about its beams, part of the way through.
part of dimmers

// The same lamps, none of them higher in `low` than in `high`.
spec fn is_below(low: [Beam], high: [Beam]) -> Bool {
  low.size == high.size and every i in 0..low.size {
    identical(low[i].lamp, high[i].lamp) and low[i].percent <= high[i].percent
  }
}

spec fn all_lit(beams: [Beam], points: [Point], level: Int) -> Bool {
  every point in points { total_of(beams, point) >= level }
}

spec fn all_at_max(beams: [Beam], lamps: [Size]) -> Bool {
  every lamp in lamps {
    lamp < beams.size and beams[lamp].percent == beams[lamp].lamp.max
  }
}

// Each of these lamps is where it started, or else some point needs its last step.
spec fn all_needed(
  beams: [Beam],
  start: [Beam],
  lamps: [Size],
  points: [Point],
  level: Int,
) -> Bool {
  beams.size == start.size and every lamp in lamps {
    lamp < beams.size
      and (beams[lamp].percent == start[lamp].percent or any point in points {
        total_of(beams, point) - last_step(beams[lamp], point) < level
      })
  }
}

proof fn more_light(low: [Beam], high: [Beam]) {
  claim if all_rise(low) and is_below(low, high) {
    every point: Point { total_of(low, point) <= total_of(high, point) }
  }

  if all_rise(low) and is_below(low, high) {
    prove every point: Point { total_of(low, point) <= total_of(high, point) } by {
      more_light_at(low, high, point)
    }
  }
}

proof fn more_light_at(low: [Beam], high: [Beam], point: Point) {
  require all_rise(low), is_below(low, high)
  claim total_of(low, point) <= total_of(high, point)

  if low.size > 0 {
    last = low.size - 1
    more_light_at(low[..last], high[..last], point)
    prove light_of(low[last].lamp, low[last].percent, point)
      <= light_of(low[last].lamp, high[last].percent, point)
  }
}
