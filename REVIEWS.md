# Reviews

## 2027-01-09, after a lamp's max was added

No bug found.

### What I tried

- 4,000 random plots against a separate model in plain trigonometry, with shutters, soft edges, colors,
  maxes, trims and holds, on stages from 0.1 to 400 m. The totals (within rounding), flags, lists of
  lamps, exit codes and relights all agreed. Shuffling the lamps and trims changed nothing, and each
  relight read back with the totals that it stated and left nothing more to raise.
- Odd numbers, maxes, colors, shutters, names, encodings and options. Each was read sensibly or refused.
- Inputs and `--out` through links, a picture that would replace an input, a full disk, six runs into
  one folder at once, and a relight piped back in through `/dev/stdin`. Nothing was lost, and every
  failure had a message and exit code 2 or 3.
- 36 pictures of the smallest, largest and thinnest stages, at sizes from 200 to 8,000. All were valid.
- A million lamps (5 s), 100,000 cues (1.5 s), and 500 cues of a 400-lamp rig with pictures (26 s).

### For the owner to decide

I saw each of these. None is a wrong answer for the plot that was read, but each could hurt a user.

1. **Adding a relight with `>>` can lose its first trim.** README.md says to use `>>`, and to write
   trims by hand. Take this plot, and a file `trims` that holds `# Town hall` with no line ending:

       stage width=8 depth=6
       mark a at=0,3
       lamp k at=0,3,5.6 aim=a beam=20 candela=4000
       cue c level=200
       on k at=20

   `pools plot trims --relight >> trims` exits with 0 and says that `a` goes to 200 lux. But the first
   line is now the comment `# Town halltrim c k at=80 # was 20`, so `a` stays at 50 lux, and nothing
   says so until the next report flags it. If the last line was a trim with no comment, the next run
   is refused instead. Should the program or README.md warn of this?
2. **A plan can show a dark strip as fully lit,** as NOTES.md says. On a stage 8 m wide, hang two lamps
   `at=0,0.5,5.6 aim=0,0.5,0 beam=100 candela=4000`, one with `right=-0.6` and one with `left=-0.6`.
   They leave 8 cm with no light, and at `level=100` the terminal plan is solid `#` across it. A mark in
   the strip is flagged, but an actor who only crosses it gets no warning.
3. **A lamp under the floor lights a mark,** since nothing casts a shadow. In the plot above,
   `at=0,3,-2.4` at full passes `a` with 250 lux, so a stray minus sign can go unnoticed.
4. **An old picture looks current,** since `--out` leaves other pictures alone. Rename cue `c` to `d`
   and run again, and `cue-c.png` stays beside `cue-d.png`, with the old verdict and no date or hall.
5. **Pictures can't name marks in other alphabets,** as NOTES.md says. `Ромео` and `Рома` are tagged
   `?????` and `????`, and a tag has no letter by which to find its mark in the report.
6. **Wide lamps make a large picture slow.** 1,000 lamps that each cover the whole stage took 4 s at
   the usual size, and 104 s with `--size 8000`. With 15° beams, those took 0.25 s and 1.3 s.
