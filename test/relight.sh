#!/bin/sh
# Relights a cue in which each of 1,000 lamps reaches each of 1,000 marks, and most lamps go from 1%
# to full. That takes minutes if every total is worked out again at each step.
set -eu

awk 'BEGIN {
  for (i = 0; i < 1000; i++)
    printf "lamp l%d at=%d,%d,%d aim=0,16,0 beam=170 soft=20 candela=%d top=85\n",
      i, i % 41 - 20, i % 37 - 2, 30 + i % 5, 500 + i % 90
}' > lamps
awk '{ lines[NR] = $0 } END { for (i = NR; i > 0; i--) print lines[i] }' lamps > reversed
awk 'BEGIN {
  print "stage width=32 depth=32"
  for (i = 0; i < 1000; i++) printf "mark m%d at=%d,%d\n", i, i % 31 - 15, i / 32
  print "cue all level=380"
  for (i = 0; i < 1000; i++) printf "on l%d at=1\n", i
}' > show

expect_dim() {
  code=0
  timeout 30 "$PROGRAM" "$@" || code=$?
  [ "$code" = 1 ]
}

for rig in lamps reversed; do expect_dim "$rig" show --relight > "$rig.trims"; done
cmp lamps.trims reversed.trims
[ "$(grep -c '^trim' lamps.trims)" -gt 900 ]
out_of_reach=$(grep -c 'stays dim' lamps.trims)
[ "$(tail -n 1 lamps.trims)" = "# dim marks: 1000 before, $out_of_reach after" ]

# With the trims, each mark has the total that was stated, and is dim only if that was stated. The
# report names just the lamps that were raised.
expect_as_stated() {
  expect_dim "$1" show "$1.trims" --brief > report
  awk '$4 == "goes" { print $3, $9, "" } $4 == "stays" { print $3, $7, "DIM," }' "$1.trims" > stated
  awk '/^  [A-Z]+ / { print $2, $3, $5 }' report > measured
  cmp stated measured
  awk -F '[ =]' '$1 == "trim" { print "  Trimmed:", $3, "is set to", $5 "% in place of 1%" }' "$1.trims" > raised
  grep Trimmed report | cmp raised -
}

expect_as_stated lamps

# The same holds when the lamps have maxes, and no trim is above its lamp's.
awk '{ print $0, "max=" (NR % 50 ? 100 - NR % 10 : 0) }' lamps > limited
expect_dim limited show --relight > limited.trims
[ "$(grep -c '^trim' limited.trims)" -gt 900 ]
expect_as_stated limited
awk -F '[ =]' '$1 == "lamp" { max[$2] = $NF } $1 == "trim" && $5 > max[$3] { exit 1 }' limited limited.trims
