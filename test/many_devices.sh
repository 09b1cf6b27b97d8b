#!/bin/sh
# A run with 30 devices and 3,000 photos converges.
set -e

"$PROGRAM" simulate --devices 30 --photos 3000 --ticks 50000 > summary
grep -q '^All devices agree' summary
