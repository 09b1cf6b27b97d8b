#!/bin/sh
# Devices catch up after each change, at README.md's size of 30 devices and 5,000 photos.
set -e

play() {
  timeout 20 "$PROGRAM" play > told || { echo "$1 failed, or took over 20 seconds"; exit 1; }
}

# One client is away while another removes every photo.
{
  echo devices studio $(seq -f c%g 29)
  seq -f 'pick studio IMG_%g' 0 4999
  printf 'settle\noffline c2\n'
  seq 0 4999 | sed 's/.*/unpick c1 IMG_&\nsettle/'
} | play "a settle after each removal"
test "$(grep -c ' loses ' told)" = 140000
test "$(grep -c ' stores tombstone ' told)" = 140000

{
  echo devices studio $(seq -f c%g 29)
  seq 0 4999 | sed 's/.*/pick c1 IMG_&\nsettle/'
} | play "a settle after each pick"
test "$(grep -c ' gains ' told)" = 145000
