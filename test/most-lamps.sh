#!/bin/sh
# The most lamps that a plot may have, all at their strongest and nearest, still add up exactly.
set -eu

awk 'BEGIN {
  print "stage width=1 depth=1\nmark m at=0,0\ncue all level=1000000"
  for (i = 0; i < 1000000; i++)
    printf "lamp l%d at=0,0,1.7 aim=m beam=9 candela=10000000\non l%d\n", i, i
}' > plot
"$PROGRAM" plot --brief > report
grep -q '^  A  m 1000000000000000.000 lux$' report

# A relight can raise every one of them. Each gives this mark 1 lux at full.
awk 'BEGIN {
  print "stage width=1 depth=1\nmark m at=0,0\ncue all level=1000000"
  for (i = 0; i < 1000000; i++)
    printf "lamp l%d at=0,0,101.6 aim=m beam=9 candela=10000\non l%d at=1\n", i, i
}' > far
"$PROGRAM" far --relight > trims
[ "$(grep -c '^trim all l[0-9]* at=100 # was 1$' trims)" = 1000000 ]
grep -q '^# all: m goes from 10000.000 lux to 1000000.000 lux$' trims

echo 'lamp extra at=0,0,1.7 aim=m beam=9 candela=1' > extra
code=0
"$PROGRAM" plot extra --brief 2> refusal || code=$?
[ "$code" = 2 ]
grep -qF "extra:1: a plot can't have over a million lamps" refusal
