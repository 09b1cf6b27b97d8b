#!/bin/sh
# Half of 40 devices join partway through, and half are retired.
set -e

"$PROGRAM" simulate --devices 20 --enroll 20 --retire 20 --photos 500 --ticks 20000 > summary
grep -q '^All enrolled devices agree' summary
