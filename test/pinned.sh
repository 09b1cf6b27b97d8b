#!/bin/sh
# Long made-up runs print what they always have, down to the order of the lines.
set -e

# Takes a checksum, and the options.
expect() {
  sum=$1
  shift
  { "$PROGRAM" script "$@" | "$PROGRAM" play; "$PROGRAM" simulate "$@" | sed '/^All /d'; } > told
  test "$(cksum < told)" = "$sum" || { echo "the run with $* has changed"; exit 1; }
}

expect '1811749876 2707153' --ticks 20000
expect '1580672561 3783186' --ticks 20000 --devices 6 --photos 300 --delay 3000 --repeats 40
expect '3311089522 2168684' --ticks 20000 --loss 99 --photos 40
expect '2716305281 1073201' --ticks 10000 --enroll 4 --retire 4 --photos 100
