// Works out the dimmer settings that light a cue's dim marks.
part proofs/dimmers

import ./light { Beam, Lamp, Percent, total_at }
import ./plot { Cue, Level, Mark, Plot }
import ./space { Point }

pub spec fn light_of(lamp: Lamp, percent: Int, point: Point) -> Int {
  if 0 <= percent <= lamp.max { Beam { lamp, percent }.light_at(point) } else { 0 }
}

pub spec fn total_of(beams: [Beam], point: Point) -> Int { beams.sum(beam => beam.light_at(point)) }

// A higher dimmer never gives less light. That rests on floating point, so it's only tested, and
// the claims that need it say so.
pub spec fn rises(lamp: Lamp) -> Bool {
  every point: Point {
    every low in 0..=lamp.max {
      every high in low..=lamp.max { light_of(lamp, low, point) <= light_of(lamp, high, point) }
    }
  }
}

pub spec fn all_rise(beams: [Beam]) -> Bool {
  every beam in beams { rises(beam.lamp) }
}

// The same lamps, none of them lower, and none higher that was off or is held.
pub spec fn raises_free_lamps(start: [Beam], beams: [Beam], holds: Set<Size>) -> Bool {
  beams.size == start.size and every i in 0..start.size {
    identical(beams[i].lamp, start[i].lamp)
      and beams[i].percent >= start[i].percent
      and if start[i].percent == 0 or holds.has(i) { beams[i].percent == start[i].percent }
  }
}

// Whatever a cue or a trim says, no lamp gives a point more than it does at its max.
pub proof fn no_lamp_outshines_its_max(plot: Plot, cue: Cue, place: Size, point: Point) {
  require place < plot.lamps.size

  spec lamp = plot.lamps[place]
  claim if rises(lamp) {
    plot.beams_in(cue)[place].light_at(point) <= light_of(lamp, lamp.max, point)
  }

  claim if lamp.max == 0 { plot.beams_in(cue)[place].light_at(point) == 0 }

  beam = plot.beams_in(cue)[place]
  prove beam.light_at(point) == light_of(lamp, beam.percent, point)
}

// The light that a point would lose if this lamp were 1% lower.
pub spec fn last_step(beam: Beam, point: Point) -> Int {
  beam.light_at(point) - light_of(beam.lamp, beam.percent - 1, point)
}

// Whether a relight may raise the lamp at this place in the list.
fn is_free(beams: [Beam], holds: Set<Size>, lamp: Size) -> Bool {
  beams[lamp].percent > 0 and not holds.has(lamp)
}

// The beams with every free lamp at its max. A mark that's dim even then is out of reach.
pub fn at_max(beams: [Beam], holds: Set<Size>) -> List<Beam> {
  claim raises_free_lamps(beams, result, holds)
  claim every i, beam in beams {
    beam.percent == 0 or holds.has(i) or result[i].percent == beam.lamp.max
  }

  List.filled_by(beams.size, lamp => {
    if is_free(beams, holds, lamp) { beams[lamp].lamp.at_max() } else { beams[lamp] }
  })
}

// The beams with free lamps raised until every mark that's in reach is lit, and no further.
pub fn relit(beams: [Beam], holds: Set<Size>, marks: [Mark], level: Level) -> List<Beam> {
  claim raises_free_lamps(beams, result, holds)

  // Just the marks that are out of reach stay dim, and no mark loses any light.
  claim if all_rise(beams) {
    every mark in marks {
      (total_of(result, mark.point) < level) == (total_of(at_max(beams, holds), mark.point) < level)
    }
  }

  claim if all_rise(beams) {
    every mark in marks { total_of(result, mark.point) >= total_of(beams, mark.point) }
  }

  // No lamp that was raised could be 1% lower without a lit mark going dim.
  claim if all_rise(beams) {
    every i, beam in result {
      beam.percent == beams[i].percent or any mark in marks {
        level <= total_of(result, mark.point) < level + last_step(beam, mark.point)
      }
    }
  }

  maxed = at_max(beams, holds)
  in_reach = marks.map(mark => mark.point).filter(point => total_at(maxed, point) >= level)
  free = free_by_name(beams, holds)

  var raised = copy beams
  for done, point in in_reach {
    invariant raises_free_lamps(beams, raised, holds)
    invariant if all_rise(beams) { all_lit(raised, in_reach[..done], level) }

    spec before = raised
    if total_at(raised, point) < level {
      light_up(edit raised, strongest_first(free, maxed, point), point, level)
      prove raises_free_lamps(beams, raised, holds)
      prove total_of(raised, point) >= level or is_below(maxed, raised)
      proof more_light(before, raised)

      // If every free lamp went to its max, the point is lit, since it's in reach.
      proof more_light(maxed, raised)
    }
  }

  take_back(edit raised, beams, free, in_reach, level)
  prove every point in in_reach {
    any mark in marks { mark.point == point }
  }

  // A mark that's out of reach is dim at these settings too.
  proof more_light(raised, maxed)
  raised
}

fn free_by_name(beams: [Beam], holds: Set<Size>) -> List<Size> {
  claim every lamp in result { lamp < beams.size and is_free(beams, holds, lamp) }
  claim every lamp in 0..beams.size {
    if is_free(beams, holds, lamp) { result.has(lamp) }
  }

  var free = List<Size>()
  for lamp in 0..beams.size {
    if is_free(beams, holds, lamp) { free.push(lamp) }
  }

  free.sorted_by(lamp => beams[lamp].lamp.name[..])
}

// The sort is stable, so lamps that tie stay in order of name.
fn strongest_first(free: [Size], maxed: [Beam], point: Point) -> List<Size> {
  claim is_permutation(result, free)

  lights = maxed.map(beam => beam.light_at(point))
  free.sorted_by(lamp => -lights[lamp])
}

// Raises each of these lamps in turn, as far as its max, until the point has the level.
fn light_up(edit beams: [Beam], lamps: [Size], point: Point, level: Level) {
  claim is_below(old beams, beams)
  claim every i, beam in beams { lamps.has(i) or beam.percent == (old beams)[i].percent }
  claim total_of(beams, point) >= level or all_at_max(beams, lamps)

  var total = total_at(beams, point)
  for lamp in lamps {
    invariant total == total_of(beams, point) and is_below(old beams, beams)

    if total >= level { return }
    others = total - beams[lamp].light_at(point)
    raise(edit beams[lamp], point, level - others)
    total = others + beams[lamp].light_at(point)
  }
}

// Raises a lamp until it gives a point the millilux that are needed, or is at its max. Light is
// rounded at each percent, so the answer can't be found by dividing.
fn raise(edit beam: Beam, point: Point, needed: Int) {
  claim identical(beam.lamp, old beam.lamp) and beam.percent >= old beam.percent
  claim beam.percent == beam.lamp.max or beam.light_at(point) >= needed
  claim beam.percent == old beam.percent or light_of(beam.lamp, beam.percent - 1, point) < needed

  while beam.percent < beam.lamp.max and beam.light_at(point) < needed { beam.percent += 1 }
}

// Lowers each of these lamps in turn, as far as it can go with every point still lit. One that was
// raised for one point may have been overtaken by those that were raised for later ones.
fn take_back(edit beams: [Beam], start: [Beam], lamps: [Size], points: [Point], level: Level) {
  proved require is_below(start, beams)
  spec is_sound = all_rise(start) and all_lit(old beams, points, level)
  claim is_below(start, beams)
  claim every i, beam in beams { lamps.has(i) or beam.percent == (old beams)[i].percent }
  claim if is_sound {
    all_lit(beams, points, level) and all_needed(beams, start, lamps, points, level)
  }

  var totals = points.map(point => total_at(beams, point))
  for done, lamp in lamps {
    invariant is_below(start, beams)
    invariant totals.size == points.size
      and every i, point in points { totals[i] == total_of(beams, point) }
    invariant if is_sound {
      all_lit(beams, points, level) and all_needed(beams, start, lamps[..done], points, level)
    }

    spec before = beams
    if beams[lamp].percent > start[lamp].percent {
      lower(edit beams[lamp], start[lamp].percent, points, edit totals, level)
      prove every i, point in points { totals[i] == total_of(beams, point) }
      proof more_light(beams, before)
    }
  }
}

// Lowers a lamp as far as `start`, or as the neediest point allows, and keeps the points' totals up
// to date. Coming up from below passes over the points once, and not once for each percent.
fn lower(edit beam: Beam, start: Percent, points: [Point], edit totals: [Int], level: Level) {
  proved require totals.size == points.size, start <= beam.percent
  spec was = old beam
  spec is_sound = rises(was.lamp) and every total in old totals { total >= level }
  claim identical(beam.lamp, was.lamp) and beam.percent >= start
  claim every i, point in points {
    totals[i] == (old totals)[i] - was.light_at(point) + beam.light_at(point)
  }

  claim if is_sound {
    beam.percent <= was.percent and every total in totals { total >= level }
  }

  claim beam.percent == start
    or any i, point in points { totals[i] - last_step(beam, point) < level }

  others = List.filled_by(points.size, i => totals[i] - beam.light_at(points[i]))
  beam.percent = start
  for i, point in points {
    invariant if is_sound {
      beam.percent <= was.percent and every j in 0..i {
        others[j] + light_of(was.lamp, beam.percent, points[j]) >= level
      }
    }

    invariant beam.percent == start or any j in 0..i {
      others[j] + light_of(was.lamp, beam.percent - 1, points[j]) < level
    }

    raise(edit beam, point, level - others[i])
  }

  for i, point in points { totals[i] = others[i] + beam.light_at(point) }
}
