// What a relight proposes for a cue, and what becomes of the marks that were dim.
import ./dimmers
import ./light { Beam, Percent, total_at }
import ./plot { Cue, Mark, Plot }

pub data Trim { lamp: Text, was: Percent, percent: Percent }

// The totals of a mark that was dim: before, with the new trims, and with every free lamp at full.
pub data Outcome { mark: Text, before: Int, after: Int, at_full: Int, stays_dim: Bool }

pub data Relight { cue: Text, trims: List<Trim>, outcomes: List<Outcome> }

pub fn Relight.new(plot: Plot, cue: Cue) -> Relight {
  (start, marks) = (plot.beams_in(cue), plot.marks_in(cue))
  relit = dimmers.relit(start, cue.holds, marks, cue.level)
  full = dimmers.at_full(start, cue.holds)

  dim = marks.filter(mark => total_at(start, mark.point) < cue.level)
  outcomes = dim.map(mark => {
    after = total_at(relit, mark.point)
    Outcome {
      mark: mark.name,
      before: total_at(start, mark.point),
      after,
      at_full: total_at(full, mark.point),
      stays_dim: after < cue.level,
    }
  })

  Relight { cue: cue.name, trims: trims_between(start, relit), outcomes }
}

// A trim for each lamp that ended higher, by name.
fn trims_between(start: [Beam], relit: [Beam]) -> List<Trim> {
  var trims = List<Trim>()
  for i, beam in relit {
    if beam.percent > start[i].percent {
      trims.push(Trim { lamp: beam.lamp.name, was: start[i].percent, percent: beam.percent })
    }
  }

  trims.sorted_by(trim => trim.lamp[..])
}

pub fn Relight.dim_after(self) -> Int { @outcomes.count(outcome => outcome.stays_dim) }
