# Pools of Stage Light

`pools` shows a touring lighting designer where actors would stand in darkness. You give it a hall's
lamps, and a show's marks and cues. For each cue it draws the light at face height, and lists the marks
that are below the level you asked for, with the lamps that reach them. It can also work out the dimmer
settings that would light them.

## A first run

The file examples/balcony.plot has a stage, two marks, two lamps and a cue:

    stage width=8 depth=6 face=1.6
    mark juliet at=-1,3
    mark romeo  at=1.5,3
    lamp key at=-1,-3,6 aim=juliet beam=50 soft=8 candela=30000 color=ffe2c0 right=20
    lamp rim at=2,6,5   aim=-1,3,1 beam=20 candela=9000

    cue balcony level=200   # in lux
      on key at=80          # in percent
      marks juliet romeo

From the project's folder, build the program and run it on that file:

    stet build -o tmp/pools
    tmp/pools examples/balcony.plot

The second command prints a plan of the stage, with the audience at the bottom, and then the light on
each mark. A mark's letter on the plan is its place in that list.

    Cue balcony: 1 of 2 marks below 200 lux
      +----------------------------------------------------------------+
      |::::::::::::::::::::::::::::::::::::::::::::::......            |
      |::::::::::::::++++++++++++++++++++::::::::::::......            |
      |:::::++++++++++++++++++++++++++++++++++++:::::.....             |
      |::+++++++++++++++++++++++++++++++++++++++:::::.....             |
      |::++++++++++++++++++++++++++++++++++++++++:::.....              |
      |:+++++++++++++++++++++++++++++++++++++++++:::....               |
      |:+++++++++++++++++++++++++++++++++++++++++:::....               |
      |:+++++++++++++++++++++++++++++++++++++++++::....                |
      |:++++++++++++++++++++++++++++++++++++++++:::....                |
      |:++++++++++++++++++++++++++++++++++++++++:::...                 |
      |:++++++++++++++++++++++++++++++++++++++++::....                 |
      |::+++++++++++++++++++++++++++++++++++++++::...                  |
      |::++++++++++++++++++++(A)++++++++++++++++:!B!                   |
      |.:++++++++++++++++++++++++++++++++++++++::...                   |
      |.::+++++++++++++++++++++++++++++++++++++::..                    |
      |..::+++++++++######################+++++:...                    |
      |...:++++############################+++::..                     |
      | ...:+++############################+++:..                      |
      |  ...:+++###########################+++:..                      |
      |    ..:+++##########################++:..                       |
      |     ..::++#########################++:..                       |
      |       ..:++########################+:..                        |
      |         ..:++####################++:..                         |
      |           ..:+++##############+++:..                           |
      +----------------------------------------------------------------+
      blank: no light   . :  below the level   + #  at it or above   !A!  a dim mark
      A  juliet    344.473 lux
      B  romeo      33.678 lux  DIM, 166.322 lux short
           key gives 33.678 lux at 80%, and would give 42.097 lux at full

Romeo is at the edge of the key light, and wouldn't have enough even with that lamp at full. A mark
whose total equals the level passes.

The program exits with 0 if every mark is lit, 1 if any is dim, 2 for a mistake in the input, and 3 if
it couldn't write its output.

| Option | What it does |
|-|-|
| `--cue NAME` | Reports on just that cue. You can give it more than once |
| `--brief` | Leaves the plans out |
| `--out FOLDER` | Also saves each plan in color, as `cue-NAME.png` |
| `--size N` | Sets the most pixels along the stage's longer side, from 200 to 8000. It's 1200 if left out |
| `--brighten STOPS` | Sets the pictures' exposure, from -10 to 10. It never changes which marks are dim |
| `--relight` | Prints new dimmer settings in place of the report, as in [A new hall](#a-new-hall) |

In a picture, whatever is below the level is striped. It's also outlined where it meets a lit area, so
a band that falls between the stripes still shows. The outline is yellow, or another strong color where
yellow wouldn't show. Each mark is a cross, with a tag of its name and lux. A mark with no clear place
for its tag has just its cross.

## Writing a plot

All the files on the command line are read as one plot, so the show can stay in one and each hall can
have its own. A plot needs one stage, and at least one mark and one cue.

Lengths are in meters, and decimals take a point. As the audience sees it, X runs right from the center
line, Y back from the stage's front edge, and Z up from the floor. A word that starts with `#` begins a
comment.

| Line | What it says |
|-|-|
| `stage width=W depth=D face=H` | The stage's size, and the height at which light is measured. `face` is 1.6 if left out |
| `mark NAME at=X,Y` | A place on the stage where an actor stands |
| `lamp NAME ...` | A lamp, with the settings in the next table |
| `cue NAME level=LUX` | Begins a cue, and gives the light that each of its marks needs |
| `on LAMP... at=PERCENT` | Turns those lamps on in the cue above, at full if `at` is left out. The cue's other lamps are off |
| `marks MARK...` | Has the cue above check those marks. A cue with no such line checks them all |
| `hold LAMP...` | Keeps a relight from raising those lamps in the cue above. A trim still sets them |
| `trim CUE LAMP... at=PERCENT` | Sets those lamps in that cue, in place of what the cue says. It can raise, lower, turn on or turn off, from anywhere in any file. Of several trims for one lamp in one cue, the highest wins |

A cue may have several `on`, `marks` and `hold` lines, which have to be in its own file.

| A lamp's setting | What it says |
|-|-|
| `at=X,Y,Z` | Where it hangs |
| `aim=X,Y,Z` or `aim=MARK` | A point on its axis, or the face at a mark |
| `beam=DEGREES` | The cone's whole width |
| `candela=N` | Its intensity at full, in white |
| `soft=DEGREES` | Optional. The light fades smoothly over this angle, inside the nearest edge of the cone or a shutter |
| `color=RRGGBB` | Optional. A filter, which passes light by its luminance, so pure blue passes 7% |
| `max=PERCENT` | Optional. The highest that it can run, a whole number from 0 to 100. It's 100 if left out |
| `top=`, `bottom=`, `left=`, `right=` | Optional shutters, as seen from behind the lamp. `top=8` cuts 8° above the axis, `top=-2` goes 2° past it, and `top=8,15` also turns the blade 15° clockwise |

A lamp gives candela × dimmer × filter × fade ÷ distance² lux, rounded once to a thousandth of a lux.

Where a cue or a trim sets a lamp above its max, it runs at its max, even if it's held, and there's no
warning. A lower percent isn't scaled, so 40% is still 40%. With `max=0` it's off in every cue. Under a
dim mark, a lamp whose max is below 100 shows what it would give there, in place of at full:

    key gives 200.000 lux at its max of 80%
    key gives 100.000 lux at 40%, and would give 200.000 lux at its max of 80%
    key is off, and would give 200.000 lux at its max of 80%

A dim mark's lamps are listed by what they give, most first, then by what they would give at their max,
and then by name.

## Limits to know about

- A mark counts light from every direction, backlight included, so one that's lit only from behind can
  pass.
- Nothing casts a shadow or reflects.
- A lamp whose Z is below 0 is refused as under the floor if its X and Y are on the stage, edges
  included, even if no cue uses it. One at Z=0 is fine, and so is a lower one off the stage, as in an
  orchestra pit. Its light then reaches a face even through the stage.
- A point exactly on a cone's edge or a shutter's cut is dark, which errs toward a warning. That holds
  even on the seam between two lamps that are cut to the same line, so a mark there is told that no
  lamp reaches it.
- A mark is measured at its exact position, but a plan only at the middle of each character or pixel.
  So a plan can miss a dark strip that's narrower than one of those.

## A new hall

A hall can keep its own dimmer settings as `trim` lines, so the show that travels needn't change.

1. Write the hall's stage and lamps in a file, and see which marks are dim.

       tmp/pools examples/town-hall.plot examples/show.plot --brief

   The report has four dim marks in its three cues, and begins:

       Cue market: 1 of 5 marks below 300 lux
         A  juliet    415.188 lux
         B  romeo    1289.594 lux
         C  nurse    1061.199 lux
         D  door      284.101 lux  DIM, 15.899 lux short
              front-right gives 284.101 lux at 90%, and would give 315.668 lux at full
         E  friar     696.909 lux

2. Ask for a relight, and save what it prints.

       tmp/pools examples/town-hall.plot examples/show.plot --relight > tmp/town-hall-trims.plot

   That file now has an empty line, and then:

       trim market front-right at=96 # was 90
       # market: door goes from 284.101 lux to 303.041 lux
       # balcony: nurse stays dim at 17.044 lux, and can reach only 21.305 lux
       # tomb: door stays dim at 0.000 lux, and can reach only 0.000 lux
       # tomb: friar stays dim at 57.394 lux, and can reach only 57.394 lux
       # dim marks: 4 before, 3 after

   `was` gives the percent that the lamp ran at, after any earlier trim and its max.

3. Add it to the command line from then on.

       tmp/pools examples/town-hall.plot examples/show.plot tmp/town-hall-trims.plot --out tmp/plans

   Each cue's report now ends with the lamps whose settings a trim changes, by name:

       Trimmed: front-right is set to 96% in place of 90%

   Those are the highest trim and the cue's own percent, both before any max. A lamp that the cue leaves
   out counts as 0%. Trims still win when the show changes, so look here for any that are out of date.

4. For a mark that stays dim, the report lists the lamps that reach it. Turn one on with a trim of
   your own, or refocus one, and relight again.

A relight prints only new trims. So if the hall's trims are on its command line, add to that file with
`>>`, or save to another. With `>`, the shell would empty it before it's read. The output always begins
with an empty line, so `>>` is safe even if the file's last line has no ending. To bring a trimmed lamp
down, edit or delete its higher trims.

A relight only raises *free* lamps, which are above 0% and aren't held. It never raises one past its
max. A mark is *out of reach* if it would be dim with each of them at its max, and nothing is raised for
its sake. For each other dim mark, in the cue's order, it raises the free lamp that would give that mark
the most at its max, then the next, until the mark is lit. A tie goes to the first by name. Then it
lowers each raised lamp, by name, as far as it can without a lit mark going dim, but never below where
it started.

A relight exits with 0 if no mark stays dim, and otherwise with 1. `--cue` chooses the cues, `--out` is
refused, and `--brief`, `--size` and `--brighten` change nothing.

## What's proved, and what's tested

The compiler proves these for every run that doesn't crash:

- A mark's total is the exact sum of what each lamp gives it, in any order of the lamps. The light that's
  worked out for a spot on a plan is just what a mark there would get.
- A lamp gives nothing when it's off, or to anything behind it, beyond its shutters or outside its cone.
- Each lamp runs at its highest trim, or else as its cue sets it, but never above its max.
- A cue checks every mark that it names, or all of them if it names none. A mark is dim exactly when
  its total is below the level, however much the picture is brightened.
- A cue's report has a line for each of those marks, for each lamp that reaches a dim one, and for each
  lamp whose setting a trim changes.
- A finished report exits with 1 if a cue that you asked for has a dim mark, and otherwise with 0.
- With `--out`, a finished report has saved a picture of each of those cues. No other file is written,
  and no picture is saved before checking that it wouldn't replace an input.
- No plot is accepted with a lamp under the stage's floor.
- A relight lowers no lamp below where it started, and raises none that's off or held. That it stops
  at each lamp's max is checked as it runs.

One more is proved on the assumption that a higher dimmer never gives less light, which is only tested.
A relight leaves dim just the marks that are out of reach, and no lamp that it raises could be 1% lower
without a mark going dim.

These are only tested:

- Reading the command line and the files is tested, including positions, angles, colors and levels,
  and which other mistakes are refused.
- How bright a lamp is, and that its edges and shutters lie at the angles that you gave, are tested
  against plain trigonometry.
- Tests check the wording of each printed line, with its numbers and the word `DIM`. They also check the
  order of the lines, and that each cue is printed once.
- For a relight, tests cover which lamps it chooses, and that adding its output to the plot gives the
  totals that it stated.
- Drawing the light on a plan or a picture is tested, including where each spot goes, and the colors,
  stripes, outlines, crosses and tags.

## Speed

On four cores, 1,000 narrow lamps and 1,000 marks take 0.25 s with a picture of the usual size, and 7 s
and 310 MB with the largest. Wider lamps take longer: if each covers the whole stage, those times are
about 4 s and 100 s. Relighting them takes under half a second, even if every lamp reaches every mark.
