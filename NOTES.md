# Notes

## Open questions
None.

## Rules that must always hold
1. A total is the exact sum of what each lamp gives, in whole millilux. The order of lamps and trims
   never changes it, or any other answer.
2. Nothing is lit behind a lamp, or beyond its shutters or its beam angle, however soft its edge is.
3. No lamp gives a mark or a cell more light than it does at its max, whatever a cue or a trim says.
4. Each cell of a plan shows the same light that a mark at its middle would get.
5. A mark is flagged exactly when its total is below the cue's level. Brightening the picture never
   changes that.
6. A dim mark is listed with every lamp that reaches it, on or off, and with no other.
7. A report names every lamp whose setting a trim changes in that cue, and calls no other trimmed. That
   includes a lamp that reaches no mark, or whose max leaves its light the same.
8. A run that reports on its cues has checked at least one mark in each.
9. No plot is accepted with a lamp under the stage's floor.
10. With `--out`, a run that gives a verdict has saved a fresh picture of each cue that it reported. It
    replaces older pictures of those cues alone, and never an input.
11. Nothing covers any part of a tag in a picture. Each tag has a border that's clear of its lettering,
    and a line to its own cross.
12. In a picture, an outline parts every dim area from the lit cells beside it, and covers no lit cell.
    It shows on light of any color, and brightening never moves it.
13. Adding a relight's output to the plot gives exactly the totals that it stated, and leaves dim just
    the marks that were out of reach. That includes adding it to the end of a file whose last line is
    unfinished.
14. A relight only raises free lamps, and none that it raises could be 1% lower without a mark going
    dim.

## Other rules

### Reading a plot and the command line
- A line, and so a comment, ends at any of Unicode's line endings: LF, CR LF, CR, a vertical tab, a
  form feed, U+0085, U+2028 or U+2029.
- Lines other than `on`, `marks` and `hold` can be in any order, and one among a cue's lines doesn't
  end that cue unless it begins another.
- A name is one word with no comma, slash or `=`.
- A number is a whole count of thousandths, and a finer one is refused, not rounded. Candela and
  percentages are whole.
- The ranges keep the integer arithmetic exact, and input outside them is refused: positions within
  500 m, a stage's sides from 0.1 to 400 m, `face` up to 400 m, `beam` from 1° to 179°, `soft` up to
  half of `beam`, a shutter's cut within 90° and its turn within 180°, 10 million candela, a level of
  a million lux, and a million lamps.
- These are refused too: an unknown setting, a mark that's off the stage, a lamp that a cue's `on`
  lines set twice, two lamps or two marks with one name, and cues whose names differ only in case.
- A plot with no mark is refused, whatever the options and levels, even an unknown `--cue`. If the
  plot itself has another mistake, the message is about that one.
- A `trim` has to spell its cue as the `cue` line does, in the same case. A mistake in a trim is
  refused even if its cue wasn't asked for.
- `--relight` with `--out` is refused before any file is read. `--size` and `--brighten` have to be in
  range even with `--relight`.

### Light
- A soft edge goes by the angle to the nearest edge alone, so a shutter that's outside the beam changes
  nothing. The fade is 3t² − 2t³, where t runs from 0 to 1 with the cosine of the angle from the axis.
  A shutter fades the light just as the cone's edge would from the same angle away.
- A point within 10 cm of a lamp gets the light that it would get at 10 cm.
- A lamp that points straight up or down has its right on the audience's right. Pointing down, its
  top is upstage.

### Reports and relights
- Names are ordered by their UTF-8 bytes, in a report and a relight alike, so `Z` comes before `a`,
  and `l10` before `l2`.
- Tags never overlap, and dim marks get theirs first. A terminal plan names those that it had no room
  for in a line under it.
- A relight raises a lamp that a trim turned on, and leaves alone one that a trim turned off. It prints
  no trim to bring down a lamp that's set above its max.
- Settled by the owner: the memory for thousands of overlapping lamps and marks is acceptable. 3,000
  lamps that each reach 3,000 marks take 580 MB.

### Pictures
- A picture's cells are whole millimeters, so it can be smaller than `--size`.
- A picture shows a name in capitals without accents, and with `?` for a character that its font lacks.
  A tag rounds down to whole lux.
- A tag goes in the first of these places that's clear of every cross, every earlier tag and the
  heading: under its cross, above it, to its right, to its left. A cross takes up only its two bars,
  and the heading its lettering and a margin like a tag's.
- A tag under or above its cross is moved in from the picture's side. One beside its cross is level
  with it, and wholly inside the picture. A tag may cover a ruler. A heading or a tag that's wider
  than the picture is cut off.
- The line to a tag has its cross's colors, and takes no room from other tags. It can cover the tip of
  another cross that's nearly on the same spot.
- The outline is one cell wide at any size: just the dim cells that have a lit one directly above,
  below, left or right. It goes over the stripes, and under crosses and tags. The stage's edge isn't
  outlined.
- Each cell of the outline is the first of yellow, magenta, blue, green, cyan and red that stands out,
  in color and in lightness, from that cell and the four beside it. If none does, it's the one that
  comes nearest. So brightening can change the outline's color.
