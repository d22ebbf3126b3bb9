// What a relight proposes for a cue, and what becomes of the marks that were dim.
import ./dimmers { all_rise, total_of }
import ./light { Beam, Percent, total_at }
import ./plot { Cue, Mark, Plot }

// A lamp that a relight raises. `ran_at` is where it started, after its trims and its max.
pub data Raise { lamp: Text, ran_at: Percent, percent: Percent }

// The totals of a mark that was dim: before, with the raises, and with free lamps at their max.
pub data Outcome { mark: Text, before: Int, after: Int, at_max: Int, stays_dim: Bool }

pub data Relight { cue: Text, raises: List<Raise>, outcomes: List<Outcome> }

pub spec fn has_mark_out_of_reach(plot: Plot, cue: Cue) -> Bool {
  any mark in plot.marks_in(cue) {
    total_of(dimmers.at_max(plot.beams_in(cue), cue.holds), mark.point) < cue.level
  }
}

pub fn Relight.new(plot: Plot, cue: Cue) -> Relight {
  spec before = plot.beams_in(cue)
  spec after = dimmers.relit(before, cue.holds, plot.marks_in(cue), cue.level)
  spec were_dim = plot.marks_in(cue).filter(mark => total_of(before, mark.point) < cue.level)
  claim result.cue == cue.name and result.raises == raises_between(before, after)

  // Each mark that was dim is listed, in the cue's order, with its totals under those very raises.
  claim result.outcomes.size == were_dim.size
  claim every i, mark in were_dim {
    outcome = result.outcomes[i]
    outcome.mark == mark.name
      and outcome.before == total_of(before, mark.point)
      and outcome.after == total_of(after, mark.point)
      and outcome.at_max == total_of(dimmers.at_max(before, cue.holds), mark.point)
      and outcome.stays_dim == (outcome.after < cue.level)
  }

  claim if all_rise(before) { (result.dim_after() > 0) == has_mark_out_of_reach(plot, cue) }

  (start, marks) = (plot.beams_in(cue), plot.marks_in(cue))
  relit = dimmers.relit(start, cue.holds, marks, cue.level)
  maxed = dimmers.at_max(start, cue.holds)

  dim = marks.filter(mark => total_at(start, mark.point) < cue.level)
  outcomes = dim.map(mark => {
    total = total_at(relit, mark.point)
    Outcome {
      mark: mark.name,
      before: total_at(start, mark.point),
      after: total,
      at_max: total_at(maxed, mark.point),
      stays_dim: total < cue.level,
    }
  })

  prove dim == were_dim
  prove outcomes.any(outcome => outcome.stays_dim)
    == any mark in dim { total_of(relit, mark.point) < cue.level }

  prove if all_rise(start) {
    outcomes.any(outcome => outcome.stays_dim)
      == any mark in marks { total_of(maxed, mark.point) < cue.level }
  }

  Relight { cue: cue.name, raises: raises_between(start, relit), outcomes }
}

spec fn is_raise_of(raise: Raise, start: Beam, relit: Beam) -> Bool {
  raise.lamp == relit.lamp.name
    and raise.ran_at == start.percent
    and raise.percent == relit.percent
    and raise.percent > raise.ran_at
}

// A raise for each lamp that ended higher, by name.
fn raises_between(start: [Beam], relit: [Beam]) -> List<Raise> {
  proved require start.size == relit.size
  claim every raise in result {
    any i, beam in relit { is_raise_of(raise, start[i], beam) }
  }

  claim every i, beam in relit {
    beam.percent <= start[i].percent or any raise in result { is_raise_of(raise, start[i], beam) }
  }

  var raises = List<Raise>()
  for i, beam in relit {
    if beam.percent > start[i].percent {
      raises.push(Raise { lamp: beam.lamp.name, ran_at: start[i].percent, percent: beam.percent })
    }
  }

  raises.sorted_by(raise => raise.lamp[..])
}

pub fn Relight.dim_after(self) -> Int { @outcomes.count(outcome => outcome.stays_dim) }
