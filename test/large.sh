#!/bin/sh
# Runs a rig far beyond any tour's: in both orders, and then at the largest picture size.
set -eu

awk 'BEGIN {
  for (i = 0; i < 1000; i++)
    printf "lamp l%d at=%d,%d,%d aim=m%d beam=%d soft=2 candela=%d color=ff%04x top=%d,%d\n",
      i, i % 41 - 20, i % 37 - 6, 6 + i % 5, i, 6 + i % 20, 500 + i * 9, i * 65, 2 + i % 9, i % 30
}' > lamps
awk '{ lines[NR] = $0 } END { for (i = NR; i > 0; i--) print lines[i] }' lamps > reversed
awk 'BEGIN {
  print "stage width=32 depth=32"
  for (i = 0; i < 1000; i++) printf "mark m%d at=%d,%d\n", i, i % 31 - 15, i / 32
  print "cue all level=100"
  for (i = 0; i < 1000; i++) printf "on l%d at=%d\n", i, 1 + i % 100
}' > show

expect_dim() {
  code=0
  "$PROGRAM" "$@" || code=$?
  [ "$code" = 1 ]
}

for rig in lamps reversed; do expect_dim "$rig" show --out "$rig.plans" > "$rig.report"; done
grep -q '^Cue all: [1-9][0-9]* of 1,000 marks below 100 lux$' lamps.report
cmp lamps.report reversed.report
cmp lamps.plans/cue-all.png reversed.plans/cue-all.png

expect_dim lamps show --out largest --size 8000 --brighten 10 > largest.report
cmp lamps.report largest.report
[ -s largest/cue-all.png ]

# A crowd like this takes minutes if each tag is compared with every cross.
awk 'BEGIN {
  print "stage width=50 depth=50\ncue all level=1"
  for (i = 0; i < 250000; i++) printf "mark m%d at=%.1f,%.1f\n", i, i % 500 / 10 - 25, int(i / 500) / 10
}' > crowd
expect_dim crowd --brief --out crowd.plans > crowd.report
[ -s crowd.plans/cue-all.png ]
