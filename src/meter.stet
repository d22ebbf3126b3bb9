// Measures the light on each mark, at its exact position. Nothing here knows how a plan is drawn.
import ./light { Beam, Millilux, Percent, total_at }
import ./plot { Level, Mark }

// A lamp whose cone and shutters admit a mark, whether it's on or off.
pub data Reach {
  lamp: Text,
  percent: Percent,
  max: Percent,
  light: Millilux,
  light_at_max: Millilux,
}

pub data Reading { mark: Mark, total: Int, is_dim: Bool, reaches: List<Reach> }

pub fn measure_all(beams: [Beam], marks: [Mark], level: Level) -> List<Reading> {
  // No mark is skipped, and each is flagged exactly when it's short of light.
  claim result.size == marks.size
  claim every i, mark in marks {
    reading = result[i]
    reading.mark == mark
      and reading.total == beams.sum(beam => beam.light_at(mark.point))
      and reading.is_dim == (reading.total < level)
  }

  // This adds the lamps that reach each mark. It can't stand in for the claim above, since proofs
  // about a whole cue need the total as a plain sum, which can't overflow as `total_at` might.
  claim every i, mark in marks { result[i] == measure(beams, mark, level) }

  marks.map(mark => measure(beams, mark, level))
}

fn measure(beams: [Beam], mark: Mark, level: Level) -> Reading {
  claim result.mark == mark, result.total == total_at(beams, mark.point)
  claim result.is_dim == (total_at(beams, mark.point) < level)
  claim result.reaches.map(reach => reach.lamp)
    == beams.filter(beam => beam.lamp.cone.covers(mark.point)).map(beam => beam.lamp.name)

  // Each is listed with its own dimmer and max, and the light that it gives at each of them.
  claim every i, beam in beams.filter(each => each.lamp.cone.covers(mark.point)) {
    reach = result.reaches[i]
    reach.percent == beam.percent
      and reach.max == beam.lamp.max
      and reach.light == beam.light_at(mark.point)
      and reach.light_at_max
        == Beam { lamp: beam.lamp, percent: beam.lamp.max }.light_at(mark.point)
  }

  // The lamps that are listed account for all of the mark's light.
  claim result.reaches.sum(reach => reach.light) == result.total

  // An actor whom no lamp reaches is never passed as lit, unless the cue asks for no light.
  claim if result.reaches.is_empty() and level > 0 { result.is_dim }

  var reaches = List<Reach>()
  for beam in beams {
    if not beam.lamp.cone.covers(mark.point) { continue }
    reaches.push(Reach {
      lamp: beam.lamp.name,
      percent: beam.percent,
      max: beam.lamp.max,
      light: beam.light_at(mark.point),
      light_at_max: beam.lamp.at_max().light_at(mark.point),
    })
  }

  total = total_at(beams, mark.point)
  Reading { mark, total, is_dim: total < level, reaches }
}
