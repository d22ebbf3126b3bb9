// Works out the dimmer settings that light a cue's dim marks.
import ./light { Beam, Percent, total_at }
import ./plot { Level, Mark }
import ./space { Point }

// Whether a relight may raise the lamp at this place in the list.
fn is_free(beams: [Beam], holds: Set<Size>, lamp: Size) -> Bool {
  beams[lamp].percent > 0 and not holds.has(lamp)
}

// The beams with every free lamp at full. A mark that's dim even then is out of reach.
pub fn at_full(beams: [Beam], holds: Set<Size>) -> List<Beam> {
  List.filled_by(beams.size, lamp => {
    if is_free(beams, holds, lamp) { Beam { ..beams[lamp], percent: 100 } } else { beams[lamp] }
  })
}

// The beams with free lamps raised until every mark that's in reach is lit, and no further.
pub fn relit(beams: [Beam], holds: Set<Size>, marks: [Mark], level: Level) -> List<Beam> {
  full = at_full(beams, holds)
  in_reach = marks.map(mark => mark.point).filter(point => total_at(full, point) >= level)
  free = free_by_name(beams, holds)

  var raised = copy beams
  for point in in_reach {
    if total_at(raised, point) < level {
      light_up(edit raised, strongest_first(free, full, point), point, level)
    }
  }

  // A lamp that was raised for one mark may have been overtaken by those raised for later ones.
  var totals = in_reach.map(point => total_at(raised, point))
  for lamp in free {
    if raised[lamp].percent > beams[lamp].percent {
      lower(edit raised[lamp], beams[lamp].percent, in_reach, edit totals, level)
    }
  }

  raised
}

fn free_by_name(beams: [Beam], holds: Set<Size>) -> List<Size> {
  var free = List<Size>()
  for lamp in 0..beams.size {
    if is_free(beams, holds, lamp) { free.push(lamp) }
  }

  free.sorted_by(lamp => beams[lamp].lamp.name[..])
}

// The sort is stable, so lamps that tie stay in order of name.
fn strongest_first(free: [Size], full: [Beam], point: Point) -> List<Size> {
  lights = full.map(beam => beam.light_at(point))
  free.sorted_by(lamp => -lights[lamp])
}

// Raises each of these lamps in turn, as far as full, until the point has the level.
fn light_up(edit beams: [Beam], lamps: [Size], point: Point, level: Level) {
  var total = total_at(beams, point)
  for lamp in lamps {
    if total >= level { return }
    others = total - beams[lamp].light_at(point)
    raise(edit beams[lamp], point, level - others)
    total = others + beams[lamp].light_at(point)
  }
}

// Raises a lamp until it gives a point the millilux that are needed, or is at full. Light is
// rounded at each percent, so the answer can't be found by dividing.
fn raise(edit beam: Beam, point: Point, needed: Int) {
  while beam.percent < 100 and beam.light_at(point) < needed { beam.percent += 1 }
}

// Lowers a lamp as far as `start`, or as the neediest point allows, and keeps the points' totals up
// to date. Coming up from below passes over the points once, and not once for each percent.
fn lower(edit beam: Beam, start: Percent, points: [Point], edit totals: [Int], level: Level) {
  others = List.filled_by(points.size, i => totals[i] - beam.light_at(points[i]))
  beam.percent = start
  for i, point in points { raise(edit beam, point, level - others[i]) }
  for i, point in points { totals[i] = others[i] + beam.light_at(point) }
}
