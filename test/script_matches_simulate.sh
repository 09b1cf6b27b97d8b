#!/bin/sh
# A made-up script plays through a pipe, and ends as the simulation of it does.
set -e

options="--seed 11 --devices 8 --photos 500 --ticks 10000"
"$PROGRAM" script $options | "$PROGRAM" play > told
"$PROGRAM" simulate $options > summary
sed -n 's/^  IMG/IMG/p' summary > expected
test -s expected
tail -n 1 told | sed 's/^  client7: //' | tr -d ' ' | tr ',' '\n' | cmp - expected
