#!/bin/sh
# Long made-up runs print what they always have, down to the order of the lines.
set -e

# Takes a checksum, and the options.
expect() {
  sum=$1
  shift
  { "$PROGRAM" script "$@" | "$PROGRAM" play; "$PROGRAM" simulate "$@"; } > told
  test "$(cksum < told)" = "$sum" || { echo "the run with $* has changed"; exit 1; }
}

expect '245056643 2707216' --ticks 20000
expect '3018848220 3783250' --ticks 20000 --devices 6 --photos 300 --delay 3000 --repeats 40
expect '1010772231 2168747' --ticks 20000 --loss 99 --photos 40
expect '3459264744 1073274' --ticks 10000 --enroll 4 --retire 4 --photos 100
