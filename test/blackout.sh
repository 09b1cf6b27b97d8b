#!/bin/sh
# Long made-up runs in which the devices are out of touch.
set -e

# Takes a limit in seconds, and the options.
simulate() {
  limit=$1
  shift
  timeout "$limit" "$PROGRAM" simulate "$@" > summary \
    || { echo "simulate $* failed, or took over $limit seconds"; exit 1; }
}

simulate 10 --loss 100 --ticks 400000
simulate 90 --loss 100 --ticks 1000000 --devices 30 --photos 5000

simulate 10 --loss 100 --ticks 200000
cat > expected <<END
changes:     36360 picked, 18301 removed
messages:    139418 sent, 139400 lost, 0 repeated
devices:     1822 crashed, 4545 went offline
stale picks: 56 ignored
tombstones:  at most 4654 on one device
All devices agree on 11 favorites, and no tombstones are left.
END
printf '  IMG_%04d\n' 1 2 3 4 5 6 8 9 10 11 12 >> expected
cmp summary expected

# Changes pile up whenever a device goes unacknowledged, whether its messages are lost or it's retired,
# and whether they fall on one photo or on many.
for cause in "--loss 100" "--retire 3" "--enroll 3 --retire 3 --loss 100"; do
  for photos in 1 12 5000; do
    simulate 10 $cause --photos $photos --ticks 150000
  done
done
