#!/bin/sh
# Tests the output and exit codes of the built program, $PROGRAM. It runs in an empty folder.
set -eu

# Runs a command, saves what it prints in the files out and err, and checks its exit code.
expect_exit() {
  expected_code=$1
  shift
  code=0
  "$@" > out 2> err || code=$?
  if [ "$code" != "$expected_code" ]; then
    echo "$*: expected exit code $expected_code, but got $code: $(cat err)"
    exit 1
  fi
}

expect_text() {
  grep -qF -- "$2" "$1" || { echo "expected '$2' in $1, but got: $(cat "$1")"; exit 1; }
}

cat > plot <<END
stage width=8 depth=4
mark center at=0,2
lamp top at=0,2,5.6 aim=center beam=40 soft=8 candela=16000
cue bright level=1000
  on top
cue half level=1000
  on top at=50
END

expect_exit 0 "$PROGRAM" plot --cue bright
expect_exit 1 "$PROGRAM" plot
expect_text out 'DIM, 500.000 lux short'

expect_exit 2 "$PROGRAM" missing
expect_text err 'no such file or folder'

expect_exit 0 "$PROGRAM" --help
expect_text out usage
