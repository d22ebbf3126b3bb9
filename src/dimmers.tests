import ./light { Focus, Lamp }
import ./reader
import ./samples { Tour }
import ./statement { statements_of }

fn percents(beams: [Beam]) -> List<Percent> { beams.map(beam => beam.percent) }

fn dim_ones(beams: [Beam], marks: [Mark], level: Level) -> List<Mark> {
  marks.filter(mark => beams.sum(beam => beam.light_at(mark.point)) < level)
}

fn set_to(beams: [Beam], lamp: Int, percent: Percent) -> List<Beam> {
  var changed = copy beams
  changed[lamp].percent = percent
  changed
}

// The plain version of the steps that README.md gives for a relight. It moves one lamp by 1% at a
// time.
fn plain_relit(start: [Beam], holds: Set<Size>, marks: [Mark], level: Level) -> List<Beam> {
  by_name = List.filled_by(start.size, i => i).sorted_by(i => start[i].lamp.name[..])
  free = by_name.filter(i => start[i].percent > 0 and not holds.has(i))
  var maxed = copy start, beams = copy start
  for i in free { maxed[i].percent = start[i].lamp.max }

  for mark in dim_ones(start, marks, level) {
    if dim_ones(maxed, [mark], level).size == 1 { continue }
    while dim_ones(beams, [mark], level).size == 1 {
      best = free
        .filter(i => beams[i].percent < start[i].lamp.max)
        .min_by(i => (-maxed[i].light_at(mark.point), start[i].lamp.name[..]))
      beams[best else panic("the mark is in reach")].percent += 1
    }
  }

  for i in by_name {
    while beams[i].percent > start[i].percent {
      lowered = set_to(beams, i, beams[i].percent - 1)
      if dim_ones(lowered, marks, level) != dim_ones(beams, marks, level) { break }
      beams = lowered
    }
  }

  beams
}

// The order of lowering seldom matters in one tour, so each seed tries many.
test "a relight matches the plain version" (seed: u32) {
  for n in 0..40 {
    tour = Tour(seed *% 40 +% u32(n)).plot()
    for cue in tour.cues {
      (beams, marks) = (tour.beams_in(cue), tour.marks_in(cue))
      expect percents(relit(beams, cue.holds, marks, cue.level))
        == percents(plain_relit(beams, cue.holds, marks, cue.level))
    }
  }
}

// For ann, b goes to full and a to 21%. Then c goes to 95% for bo, and gives ann 108.8 lux more.
test "of two lamps that could come down, the first by name does" {
  plot = reader.plot_of(
    statements_of(
      "f",
      """
        stage width=8 depth=6
        mark ann at=-3,3
        mark bo  at=0,3
        lamp b at=-3,3,5.6 aim=ann beam=20 candela=2400
        lamp a at=-3,3,5.6 aim=ann beam=20 candela=2080
        lamp c at=0,3,5.6  aim=bo  beam=90 candela=3200
        cue one level=190
          on a b c at=10
        """,
    )
  )
  expect percents(relit(plot.beams_in(plot.cues[0]), Set(), plot.marks, 190_000)) == [37, 10, 95]
}

test "only free lamps are raised, and each is needed to light the marks that are in reach" (
  seed: u32,
) {
  tour = Tour(seed).plot()
  for cue in tour.cues {
    (start, marks) = (tour.beams_in(cue), tour.marks_in(cue))
    beams = relit(start, cue.holds, marks, cue.level)
    dim = dim_ones(beams, marks, cue.level)
    expect dim == dim_ones(at_max(start, cue.holds), marks, cue.level)

    for i, beam in beams {
      if beam.percent == start[i].percent { continue }
      expect beam.percent > start[i].percent > 0 and not cue.holds.has(i)
      expect dim_ones(set_to(beams, i, beam.percent - 1), marks, cue.level).size > dim.size
    }
  }
}

const center = Mark { name: "center", point: Point { x: 0, y: 0, z: 0 } }

// At full, it gives the center a tenth of a millilux for each candela.
fn faint(name: Str, candela: light.Candela, percent: Percent, limit: Percent = 100) -> Beam {
  position = Point { x: 0, y: 0, z: 100_000 }
  focus = Focus { position, aim: center.point, angle: 9.0, candela, max: limit }
  Beam { lamp: Lamp(name, focus), percent }
}

test "a lamp stops at the first percent whose light rounds up to the level" {
  expect percents(relit([faint("a", 30, 1)], Set(), [center], 3)) == [84]
}

test "a lamp that rounds to nothing at its own percent is still free" {
  expect percents(relit([faint("a", 30, 1), faint("b", 90, 0)], Set(), [center], 1)) == [17, 0]
}

test "nothing is raised for a mark that's a millilux out of reach" {
  beams = [faint("a", 1000, 10), faint("b", 1000, 10)]
  expect percents(relit(beams, Set.of([1]), [center], 110)) == [100, 10]
  expect percents(relit(beams, Set.of([1]), [center], 111)) == [10, 10]
}

test "a mark is in reach only if the lamps can light it at their max" {
  beams = [faint("a", 1000, 10, limit: 80), faint("b", 1000, 10, limit: 10)]
  expect percents(relit(beams, Set(), [center], 90)) == [80, 10]
  expect percents(relit(beams, Set(), [center], 91)) == [10, 10]
}

test "the strongest lamp is the one that gives the most at its max" {
  for (limit, expected) in [(49, [10, 40]), (50, [25, 10]), (51, [25, 10])] {
    beams = [faint("a", 2000, 10, limit), faint("b", 1000, 10)]
    expect percents(relit(beams, Set(), [center], 60)) == expected
  }
}

test "a cue with no lamp has nothing to raise" { expect relit([], Set(), [center], 1).is_empty() }
