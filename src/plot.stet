// A show as it's hung in one hall: the stage, the marks, the lamps and the cues.
import ./light { Beam, Lamp, Percent }
import ./space { Coordinate, Point }

// In millimeters. The top leaves a plan's outermost cells well inside the hall.
pub type StageLength = Int where 100 <= it <= 400_000

// The stage is centered on x = 0, and runs back from y = 0. Light is measured at the height `face`.
pub data Stage { width: StageLength, depth: StageLength, face: Coordinate }

// Where an actor's face will be.
pub data Mark { name: Text, point: Point }

// In millilux.
pub type Level = Int where 0 <= it <= 1_000_000_000

// Lamps and marks are named by their places in the plot's lists.
pub data Cue {
  name: Text,
  level: Level,
  percents: Map<Size, Percent> = Map(),  // as the show sets them
  trims: Map<Size, Percent> = Map(),     // as this hall sets them, in place of those
  holds: Set<Size> = Set(),              // the lamps that a relight leaves alone
  marks: Set<Size> = Set(),
}

// A lamp that the cue doesn't name is off, unless it's trimmed.
fn Cue.own_percent_of(self, lamp: Size) -> Percent { @percents.get(lamp) else 0 }

pub fn Cue.percent_of(self, lamp: Size) -> Percent { @trims.get(lamp) else @own_percent_of(lamp) }

// A lamp's highest trim in a cue, and the cue's own percent for it. Both are before any max.
pub data Trim { lamp: Text, own_percent: Percent, percent: Percent }

pub data Plot { stage: Stage, marks: List<Mark>, lamps: List<Lamp>, cues: List<Cue> }

// Every lamp as it runs in the cue, after its trims and its max.
pub fn Plot.beams_in(self, cue: Cue) -> List<Beam> {
  claim result.size == @lamps.size
  claim every i, beam in result {
    identical(beam.lamp, @lamps[i])
      and if cue.trims.has(i) {
        beam.percent == min(cue.trims[i], @lamps[i].max)
      } else if cue.percents.has(i) {
        beam.percent == min(cue.percents[i], @lamps[i].max)
      } else {
        beam.percent == 0
      }
  }

  claim every point: Point {
    result.sum(beam => beam.light_at(point)) == light_in(self, cue, point)
  }

  List.filled_by(@lamps.size, i => @lamps[i].set_to(cue.percent_of(i)))
}

// The trims that change a lamp's setting in the cue, by name.
pub fn Plot.trims_in(self, cue: Cue) -> List<Trim> {
  // No lamp is set to anything but the cue's own percent without being listed.
  claim every i, lamp in @lamps {
    own = cue.percents.get(i) else 0
    cue.percent_of(i) == own
      or result.has(Trim { lamp: lamp.name, own_percent: own, percent: cue.percent_of(i) })
  }

  // No other lamp is listed.
  claim every trim in result {
    trim.percent != trim.own_percent and any i, lamp in @lamps {
      trim == Trim {
        lamp: lamp.name,
        own_percent: cue.percents.get(i) else 0,
        percent: cue.percent_of(i),
      }
    }
  }

  var trims = List<Trim>()
  for lamp, percent in cue.trims {
    invariant every i, done in @lamps {
      own = cue.percents.get(i) else 0
      _rest.has(i)
        or cue.percent_of(i) == own
        or trims.has(Trim { lamp: done.name, own_percent: own, percent: cue.percent_of(i) })
    }

    own_percent = cue.own_percent_of(lamp)
    if percent != own_percent {
      trims.push(Trim { lamp: @lamps[lamp].name, own_percent, percent })
    }
  }

  trims.sorted_by(trim => trim.lamp[..])
}

// The marks that a cue names, or all of them if it names none.
pub fn Plot.marks_in(self, cue: Cue) -> List<Mark> {
  claim if cue.marks.is_empty() { result == @marks } else { result.size == cue.marks.size }
  claim every place in cue.marks { place < @marks.size and result.has(@marks[place]) }
  claim every mark in result {
    cue.marks.is_empty() or any place in cue.marks { @marks.get(place) == mark }
  }

  if cue.marks.is_empty() { @marks } else { cue.marks.map(i => @marks[i]) }
}

// The sum of what each of the plot's lamps gives at a point, in a cue.
pub spec fn light_in(plot: Plot, cue: Cue, point: Point) -> Int {
  range_list(0, plot.lamps.size).sum(i => {
    Beam { lamp: plot.lamps[i], percent: min(cue.percent_of(i), plot.lamps[i].max) }.light_at(point)
  })
}

pub spec fn has_dim_mark(plot: Plot, cue: Cue) -> Bool {
  any place, mark in plot.marks {
    (cue.marks.is_empty() or cue.marks.has(place)) and light_in(plot, cue, mark.point) < cue.level
  }
}
