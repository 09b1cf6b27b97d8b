#!/bin/sh
# Devices catch up after each change, at README.md's size of 30 devices and 5,000 photos.
set -e

play() {
  timeout 20 "$PROGRAM" play > told || { echo "$1 failed, or took over 20 seconds"; exit 1; }
}

# One client is away while another removes every photo.
{
  echo devices studio $(seq -f c%g 29)
  seq -f 'pick studio IMG_%g' 0 4999
  printf 'settle\noffline c2\n'
  seq 0 4999 | sed 's/.*/unpick c1 IMG_&\nsettle/'
} | play "a settle after each removal"
test "$(grep -c ' loses ' told)" = 140000
test "$(grep -c ' stores tombstone ' told)" = 140000

{
  echo devices studio $(seq -f c%g 29)
  seq 0 4999 | sed 's/.*/pick c1 IMG_&\nsettle/'
} | play "a settle after each pick"
test "$(grep -c ' gains ' told)" = 145000

# A step should cost about as much as it changes, whatever has piled up before it. So the clients take
# turns to make each kind of change, with and without c29, and pass it on in each way.
for change in "pick WHO NEW" "unpick WHO OLD"; do
  for away in "online c29" "offline c29"; do
    for passing in "settle" "sync WHO studio" "send WHO studio\ndeliver N"; do
      {
        echo devices studio $(seq -f c%g 29)
        seq -f 'pick studio IMG_%g' 5000
        printf 'settle\n%s\n' "$away"
        seq 5000 | awk -v steps="$change\n$passing" '{
          text = steps
          gsub(/WHO/, "c" ($1 % 28 + 1), text)
          sub(/NEW/, "new_" $1, text)
          sub(/OLD/, "IMG_" $1, text)
          sub(/N$/, $1, text)
          print text
        }'
      } | play "$change, then $passing, after $away,"
      test "$(grep -c -e '^  studio gains ' -e '^  studio loses ' told)" = 5000
    done
  done
done
