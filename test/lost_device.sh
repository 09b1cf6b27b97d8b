#!/bin/sh
# The tablet is lost. Retiring it frees 3,000 tombstones, and 20,000 later removals leave none.
set -e

{
  echo "devices studio tablet"
  seq 23000 | sed 's/^/pick studio IMG_/'
  printf 'send studio tablet\ndeliver 1\nsend tablet studio\n'
  seq 3000 | sed 's/^/unpick studio IMG_/'
  echo "retire tablet"
  seq 3001 23000 | sed 's/^/unpick studio IMG_/'
  printf 'enroll phone\ndeliver 2\nshow\n'
} > lost
"$PROGRAM" play lost > told
test "$(grep -c '^  studio discards tombstone' told)" = 3000
grep -q '^message 2 is refused, since tablet is retired$' told
test "$(grep -c -e 'waits for' -e '^  phone gains' -e '^  phone stores' told)" = 0
grep -q '^  studio: no favorites$' told
