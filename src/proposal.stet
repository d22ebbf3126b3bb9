// Words a relight as lines of a plot.
import ./relight { Outcome, Raise, Relight }
import ./report { lux }

// The whole text can be added to any of the plot's files. Its first line is empty, which ends the
// file's last line if that's unfinished, and every other line is a trim or a comment.
pub fn text_of(relights: [Relight]) -> Text {
  spec lines = relights.flat_map(relight => relight_lines(relight).bytes)
  claim ("\n".bytes + lines).is_prefix_of(result.bytes)

  var text = "\n"
  for relight in relights { text.add(relight_lines(relight)) }

  before = relights.sum(relight => relight.outcomes.size)
  after = relights.sum(relight => relight.dim_after())
  text + "# dim marks: {before} before, {after} after\n"
}

fn relight_lines(relight: Relight) -> Text {
  // No raise and no mark is left out.
  claim result.bytes
    == relight.raises.flat_map(raise => raise_line(relight.cue, raise).bytes)
      + relight.outcomes.flat_map(outcome => outcome_line(relight.cue, outcome).bytes)

  var text = ""
  for raise in relight.raises { text.add(raise_line(relight.cue, raise)) }
  for outcome in relight.outcomes { text.add(outcome_line(relight.cue, outcome)) }
  text
}

// A raise is written as the trim that makes it.
fn raise_line(cue: Str, raise: Raise) -> Text {
  "trim {cue} {raise.lamp} at={raise.percent} # was {raise.ran_at}\n"
}

fn outcome_line(cue: Str, outcome: Outcome) -> Text {
  change = if outcome.stays_dim {
    "stays dim at {lux(outcome.after)}, and can reach only {lux(outcome.at_max)}"
  } else {
    "goes from {lux(outcome.before)} to {lux(outcome.after)}"
  }

  "# {cue}: {outcome.mark} {change}\n"
}
