#!/bin/sh
# Ben is away while 3,000 picks are removed. The message that carried them comes last of all.
set -e

{
  echo "devices studio ann ben"
  seq 3000 | sed 's/^/pick ann IMG_/'
  printf 'send ann ben\nsettle\noffline ben\n'
  seq 3000 | sed 's/^/unpick studio IMG_/'
  printf 'settle\nshow\nonline ben\nsettle\ndeliver 1\nshow\n'
} > away
"$PROGRAM" play away > told
test "$(grep -c 'waits for ben$' told)" = 6000
test "$(grep -c '^  ben ignores pick' told)" = 3000
printf 'the state is now:\n  studio: no favorites\n  ann: no favorites\n  ben: no favorites\n' > expected
tail -n 4 told | cmp - expected
