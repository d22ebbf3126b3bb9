# Pools of Stage Light

`pools` shows where actors would stand in darkness. Give it a hall's lamps and a show's marks and
cues. For each cue it draws the light at face height, and lists the marks that are below the level
you asked for, with the lamps that reach them.

    stet build -o tmp/pools
    tmp/pools examples/town-hall.plot examples/show.plot
    tmp/pools examples/town-hall.plot examples/show.plot --cue tomb --out tmp/plans --brighten 2

Plans are printed in the terminal, unless you pass `--brief`. `--out` also saves each in color, as
`cue-NAME.png`. `--size` sets the picture's pixels, and `--brighten` its exposure in stops. Whatever is
below the level is striped, and it's outlined where it meets a lit area, so a band that falls between
the stripes still shows. The outline is yellow, or another strong color where yellow wouldn't show.

Each mark is a cross, with a tag of its name and lux under it, above it or beside it, wherever nothing
covers the tag. A tag has a border, and a short line joins it to its cross. A mark with no such place
has just its cross.

It exits with 0 if every mark is lit, 1 if any is dim, 2 for a mistake in the input, and 3 if it
couldn't write its output.

## A plot

All the files are read as one plot, so the show can stay in one and each hall can have its own.
A plot needs a stage, a cue and a mark, so a run that leaves out the file of marks is refused.

    stage width=8 depth=6 face=1.6
    mark juliet at=-1,3
    mark romeo  at=1.5,3
    lamp key at=-1,-3,6 aim=juliet beam=50 soft=8 candela=30000 color=ffe2c0 right=20
    lamp rim at=2,6,5   aim=-1,3,1 beam=20 candela=9000

    cue balcony level=200   # in lux
      on key at=80          # in percent
      marks juliet romeo

With `--brief`, that prints:

    Cue balcony: 1 of 2 marks below 200 lux
      A  juliet    344.473 lux
      B  romeo      33.678 lux  DIM, 166.322 lux short
           key gives 33.678 lux at 80%, and would give 42.097 lux at full

Lengths are in meters. As the audience sees it, X runs right from the center line, Y back from the
stage's front edge, and Z up from the floor. `face` is 1.6 unless you set it. A cue may have several
`on` and `marks` lines, each with several names. `on` without `at=` means full, and a cue without
`marks` checks them all.

| A lamp's setting | |
|-|-|
| `at=X,Y,Z` | Where it hangs |
| `aim=X,Y,Z` or `aim=MARK` | A point on its axis, or the face at a mark |
| `beam=DEGREES` | The cone's whole width |
| `candela=N` | Its intensity at full, in white |
| `soft=DEGREES` | Optional. The light fades smoothly over this angle, inside the nearest edge of the cone or a shutter |
| `color=RRGGBB` | Optional. A filter, which passes light by its luminance, so pure blue passes 7% |
| `max=PERCENT` | Optional. The highest that it can run, a whole number from 0 to 100. It's 100 if left out |
| `top=`, `bottom=`, `left=`, `right=` | Optional shutters, as seen from behind the lamp. `top=8` cuts 8° above the axis, `top=-2` goes 2° past it, and `top=8,15` also turns the blade 15° clockwise |

A lamp whose Z is below 0 is refused as under the floor if its X and Y are on the stage, edges included,
even if no cue uses it. One at Z=0 is fine, and so is a lower one off the stage, as in an orchestra pit.
The floor casts no shadow for such a lamp, so its light reaches a face even through the stage.

A lamp gives candela × dimmer × filter × fade ÷ distance² lux, rounded once to a millilux. A mark counts
light from every direction, backlight included, so one that's lit only from behind can pass.

Where a cue or a trim sets a lamp above its max, it runs at its max, even if it's held, and there's no
warning. A lower percent isn't scaled, so 40% is still 40%. With `max=0` it's off in every cue. Under a
dim mark, a lamp whose max is below 100 shows what it would give there, in place of at full:

    key gives 200.000 lux at its max of 80%
    key gives 100.000 lux at 40%, and would give 200.000 lux at its max of 80%
    key is off, and would give 200.000 lux at its max of 80%

Lamps are listed by what they give, most first, then by what they would give at their max, and then by
name.

A point exactly on a cone's edge or a shutter's cut is dark, which errs toward a warning. That holds
even on the seam between two lamps that are cut to the same line, so a mark there is told that no
lamp reaches it.

## A new hall

A hall can keep its own dimmer settings, so the show that travels needn't change.

| Line | |
|-|-|
| `trim CUE LAMP... at=PERCENT` | Sets those lamps in that cue, in place of what the cue says. It can raise, lower, turn on or turn off, from anywhere in any file. Of several trims for one lamp in one cue, the highest wins |
| `hold LAMP...` | Goes under a cue, as `on` does. A relight leaves those lamps alone in that cue, though a trim still sets them |

1. Write the hall's stage and lamps in a file, and see which marks are dim.

       tmp/pools examples/town-hall.plot examples/show.plot --brief

2. Ask for a relight, and save what it prints.

       tmp/pools examples/town-hall.plot examples/show.plot --relight > tmp/town-hall-trims.plot

   That file now has an empty line, and then:

       trim market front-right at=96 # was 90
       # market: door goes from 284.101 lux to 303.041 lux
       # balcony: nurse stays dim at 17.044 lux, and can reach only 21.305 lux
       # tomb: door stays dim at 0.000 lux, and can reach only 0.000 lux
       # tomb: friar stays dim at 57.394 lux, and can reach only 57.394 lux
       # dim marks: 4 before, 3 after

3. Add it to the command line from then on.

       tmp/pools examples/town-hall.plot examples/show.plot tmp/town-hall-trims.plot --out tmp/plans

   Each cue's report now ends with the lamps whose settings a trim changes, by name:

       Trimmed: front-right is set to 96% in place of 90%

   Those are the highest trim and the cue's own percent, both before any max. A lamp that the cue leaves
   out counts as 0%. Trims still win when the show changes, so look here for any that are out of date.

4. For a mark that stays dim, the report lists the lamps that reach it. Turn one on with a trim of
   your own, or refocus one, and relight again.

A relight prints only new trims. So if the hall's trims are on its command line, add to that file with
`>>`, or save to another. With `>`, the shell would empty it before it's read. The output always begins
with an empty line, so `>>` is safe even if the file's last line has no ending. To bring a trimmed lamp
down, edit or delete its higher trims.

A relight only raises *free* lamps, which are above 0% and aren't held. It never raises one past its
max. A mark is *out of reach* if it would be dim with each of them at its max, and nothing is raised for
its sake. For each other dim mark, in the cue's order, it raises the free lamp that would give that mark
the most at its max, then the next, until the mark is lit. A tie goes to the first by name. Then it
lowers each raised lamp, by name, as far as it can without a lit mark going dim, but never below where
it started.

It exits with 0 if no mark stays dim, and otherwise with 1. `--cue` chooses the cues, `--out` is
refused, and `--brief`, `--size` and `--brighten` change nothing.

## What's proved, and what's tested

The proofs hold for every run that doesn't panic. Each group ends with what's only tested.

A rule marked † is proved provided that a higher dimmer never gives less light. That rests on floating
point, and is only tested.

**Reading a plot**

- A plot that's accepted has as many marks, lamps and cues as it has lines for them.
- A cue checks every mark on its `marks` lines, or all the marks if it has no such line.
- A lamp that's trimmed in a cue is set to the highest of its trims. Any other lamp on an `on` line is
  set to that line's percent, and the cue's other lamps are off.
- A lamp's max is what its line says, or else 100. It runs at the lower of its max and its setting,
  held or not, so one with `max=0` gives no light.
- A cue holds just the lamps on its `hold` lines.
- A plot that's accepted has no lamp under the stage's floor, going by the positions as they were read.
- Only tested: reading the command line and the files, and splitting lines into words. So is reading
  the stage, levels, marks' and cues' names, positions, aims, angles, shutters, candela and colors. So
  is which other plots are accepted or refused, including that no name is used twice, and that a lamp
  may be in a pit.

**Light**

- A mark's total is the exact sum of what each lamp gives it, in whatever order the lamps come.
- A mark gets nothing from a lamp that's off, or if it's behind that lamp, beyond its shutters or
  outside its cone.
- No lamp gives a mark or a plan's cell more light than it does at its max. †
- A cell's total is exactly what a mark at its middle would get, and finding the cells that a lamp
  covers never overflows. A cell's color ignores the order of the lamps too, and it has no light of any
  color unless a lamp that's on covers it.
- A lamp's cone starts where it hangs, faces its aim and is cut by each of its shutters. Rounding a
  shutter's edge to integers lets no light past it.
- Only tested, against plain trigonometry: that a cone's edge and its shutters lie at the angles that
  you gave, and how bright a lamp is inside them, including its soft edge. It's also only tested that a
  max doesn't scale a lamp's light, and that a plot with no max below 100 keeps its answers.

**The report and the exit code**

- A mark is flagged exactly when its total is below the cue's level, whatever the brightening.
- Every cue that's reported has at least one mark checked, and was asked for.
- The report has a line for each of the cue's marks. Under each flagged mark, and no other, it has a
  line for each lamp that reaches it, and for no other lamp.
- A lamp's line is made from its own percent and max, and its light at each. What the listed lamps give
  adds up to the mark's total.
- A cue's report ends with a line for each lamp whose setting a trim changes, and for no other. The line
  is made from that lamp's trim and the cue's own percent, before any max.
- The heading, the list, the terminal plan and the picture are all made from the cue's own lamps, level
  and totals.
- A finished report exits with 1 if any cue that was asked for has a dim mark, and otherwise with 0.
  After a mistake in the plot or a failed write, the exit code is neither.
- With `--out`, a finished report has saved a fresh picture of every cue that was asked for, at the size
  and exposure asked for. No other file is written, and no picture is saved until it's been checked
  that its file is none of the inputs.
- Only tested: what each printed line says, here and in a relight, including its numbers and the word
  `DIM`. So are the order of the lamps under a mark, that trimmed lamps are listed once and by name,
  that every cue that was asked for is printed once, that each picture has a file name of its own, and
  the exit code for a bad command line.

**A relight**

- It lowers no lamp below where it started, raises none that's off or held, and writes no file.
- It raises no lamp past its max. Wherever that isn't proved, it's checked as the program runs.
- Just the marks that are out of reach stay dim, and no mark loses any light. †
- No lamp that it raises could be 1% lower without a lit mark going dim. †
- It exits with 1 if any mark is out of reach, and otherwise with 0. †
- Its output begins with an empty line.
- For each cue that was asked for, it prints a trim for just the lamps that it raised. Then it prints a
  line for each mark that was dim, made from that mark's exact totals: before, after, and with every
  free lamp at its max.
- Only tested: that nothing follows those lines but the count of dim marks, and that the output reads
  back as a plot with the totals it stated, even after an unfinished line. So are which lamps it
  chooses, the order in which it prints them, and that the order of a plot's lamps and trims doesn't
  change its answer.

**Drawing**

- A terminal plan's character for a total is `+` or `#` exactly when that total is above 0 and at least
  the level.
- The room that's reserved for a tag never overlaps another tag's, or anything that was set aside.
- Given which cells are lit, those chosen for the outline are just the dim ones with a lit one above,
  below, left or right.
- Given what's shown in a cell and the four beside it, the color chosen for its outline differs from
  each of them by at least half the range of red, green or blue.
- Only tested: everything else. That includes where cells and marks are drawn, that a tag keeps to its
  room, and that every cross and the heading are set aside. It includes that the outline is given the
  right cells and colors, and is painted as it was chosen. It also includes a picture's colors, stripes,
  labels and file, each tag's border and line, and that brightening moves no stripe or outline.

Where the compiler couldn't rule out an overflow or a bad index, it's checked as the program runs. Tests
try the corners of the largest hall, and a million of the strongest lamps.

## Speed

On four cores, 1,000 narrow lamps and 1,000 marks take 0.25 s with a picture of the usual size, and 7 s
and 310 MB with the largest. Wider lamps take longer: if each covers the whole stage, those times are
about 4 s and 100 s. Relighting them takes under half a second, even if every lamp reaches every mark.
