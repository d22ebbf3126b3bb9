# Reviews

## 2027-01-09, after a lamp's max was added

No bug found.

### What I tried

- 4,000 random plots against a separate model in plain trigonometry, with shutters, soft edges, colors,
  maxes, trims and holds, on stages from 0.1 to 400 m. The totals (within rounding), flags, lists of
  lamps, exit codes and relights all agreed. Shuffling the lamps and trims changed nothing, and each
  relight read back with the totals that it stated and left nothing more to raise.
- Odd numbers, maxes, colors, shutters, names, encodings and options. Each was read sensibly or refused.
- Inputs and `--out` through links, a picture that would replace an input, a full disk, six runs into
  one folder at once, and a relight piped back in through `/dev/stdin`. Nothing was lost, and every
  failure had a message and exit code 2 or 3.
- 36 pictures of the smallest, largest and thinnest stages, at sizes from 200 to 8,000. All were valid.
- A million lamps (5 s), 100,000 cues (1.5 s), and 500 cues of a 400-lamp rig with pictures (26 s).

### For the owner to decide

I saw each of these. None is a wrong answer for the plot that was read, but each could hurt a user.

1. **Adding a relight with `>>` can lose its first trim.** README.md says to use `>>`, and to write
   trims by hand. Take this plot, and a file `trims` that holds `# Town hall` with no line ending:

       stage width=8 depth=6
       mark a at=0,3
       lamp k at=0,3,5.6 aim=a beam=20 candela=4000
       cue c level=200
       on k at=20

   `pools plot trims --relight >> trims` exits with 0 and says that `a` goes to 200 lux. But the first
   line is now the comment `# Town halltrim c k at=80 # was 20`, so `a` stays at 50 lux, and nothing
   says so until the next report flags it. If the last line was a trim with no comment, the next run
   is refused instead. Should the program or README.md warn of this?
2. **A plan can show a dark strip as fully lit,** as NOTES.md says. On a stage 8 m wide, hang two lamps
   `at=0,0.5,5.6 aim=0,0.5,0 beam=100 candela=4000`, one with `right=-0.6` and one with `left=-0.6`.
   They leave 8 cm with no light, and at `level=100` the terminal plan is solid `#` across it. A mark in
   the strip is flagged, but an actor who only crosses it gets no warning.
3. **A lamp under the floor lights a mark,** since nothing casts a shadow. In the plot above,
   `at=0,3,-2.4` at full passes `a` with 250 lux, so a stray minus sign can go unnoticed.
4. **An old picture looks current,** since `--out` leaves other pictures alone. Rename cue `c` to `d`
   and run again, and `cue-c.png` stays beside `cue-d.png`, with the old verdict and no date or hall.
5. **Pictures can't name marks in other alphabets,** as NOTES.md says. `Ромео` and `Рома` are tagged
   `?????` and `????`, and a tag has no letter by which to find its mark in the report.
6. **Wide lamps make a large picture slow.** 1,000 lamps that each cover the whole stage took 4 s at
   the usual size, and 104 s with `--size 8000`. With 15° beams, those took 0.25 s and 1.3 s.

## 2027-01-09, a second look at the same program

No bug found. The six cases above are still open, and aren't repeated here.

### What I tried

- 3,000 plots in round numbers, so that marks fall exactly on cones' edges and shutters' cuts, with lamps
  at face height, pointing straight up or down, and on a mark. A separate model agreed with 275,000
  totals and lists of lamps, with the terminal plans' shades and the places of their tags, and with the
  colors and stripes of sampled pixels in 300 pictures, at exposures from -10 to 10 stops.
- 36 odd names for a cue, such as `..`, `-1`, `a#b` and emoji, through `--cue`, `--out` and a relight
  that was read back. All worked, except that one too long for a file's name exits with 3 under `--out`.
- Ways to spell an option or a path; a link or a pipe where a picture goes; closed standard streams; a
  file given twice; a report or a picture given as a plot; and files whose names differ only in a byte
  that isn't UTF-8. Each worked or was refused, and no other file was replaced.
- 60 runs killed while they replaced a folder of pictures, and a run on one core. The pictures were
  byte for byte the same afterward.
- 160,000 marks with the largest picture (3 s), a relight of 100,000 lamps (1 s), and a relight of 1,000
  cues of 1,000 lamps and 200 marks (10 s), which read back with as many dim marks as it stated.

### For the owner to decide

I saw each of these. The program follows its rules in each, but could hurt a user. Unless a case gives
its own, the plot starts with:

    stage width=8 depth=6
    mark a at=0,3
    lamp k at=0,3,5.6 aim=a beam=20 candela=4000

1. **An old trim overrides a later change to the show.** Relight `cue c level=200` with `on k at=20`,
   and save its `trim c k at=80`. Now take `on k` out of the cue. The trim turns `k` back on, so `a`
   passes with 200 lux and exit code 0, where the show alone leaves it at 0 lux. If the cue is raised to
   full instead, the trim keeps it at 80%. A report never says that a percent came from a trim, and
   nothing checks a trim's `# was 20`. Should a report say which lamps are trimmed?
2. **A relight saved with `>` wipes the hall's trims,** as README.md warns.
   `pools plot trims --relight > trims` lost a trim that I'd written by hand, and exited with 0 and no
   message. The empty file was accepted. Should a relight refuse an input that's also its output? That
   couldn't save the trims, but it would tell the user that they're gone.
3. **A mark that no cue checks is never mentioned.** Add `mark b at=3,3`, which no lamp reaches, to a
   show whose cues all have `marks` lines without it. The run exits with 0, and `b` is in no list.
4. **Commenting out a `cue` line gives its lamps to the cue above.** With the lines
   `cue dusk level=200`, `# cue day level=200` and `on k`, dusk passes with 250 lux, though no lamp was
   meant to be on in it.
5. **Numbers in the European style can be read as other numbers.** `left=-2,5` is a cut of -2° and a
   turn of 5°. On `k`, aimed straight down, it passes a mark at `0.16,3` with 249.601 lux, where
   `left=-2.5` leaves it at 0. And `level=1.000` is 1 lux, which only the heading gives away.
6. **A dim band that runs along a picture's stripes can get none.** README.md says that there are
   "stripes over whatever is below the level". This plot has a band 8 cm wide at 45°, right across the
   stage, with 148 lux at its middle. Its picture has no stripe at all, so the band is just a darker
   gray. A mark in the band is flagged.

       stage width=10 depth=6.5
       mark a at=-3,3
       lamp w at=0.05,3,5.6 aim=0.05,3,0 beam=140 candela=30000 right=-0.6,45
       lamp e at=0.05,3,5.6 aim=0.05,3,0 beam=140 candela=30000 left=-0.6,45
       lamp fill at=0,3,20 aim=0,3,0 beam=90 candela=50000
       cue c level=200
       on w e fill

7. **A chorus's tags are easy to misread.** I put 42 marks, named `1` to `42`, in three ranks on a stage
   10 m wide, 0.6 m apart with 0.5 m between ranks. A tag between two ranks is nearly as close to the
   wrong cross as to its own. Tags may also touch, so `7 538` beside `8 550` looks like `7 5388 550`.
   The crosses' colors and the report were right.
