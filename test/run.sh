#!/bin/sh
# Runs the built program at the size of a large job.
set -e

# A made-up script plays through a pipe, and ends as the simulation of it does.
options="--seed 11 --devices 8 --photos 500 --ticks 10000"
"$PROGRAM" script $options | "$PROGRAM" play > told
"$PROGRAM" simulate $options > summary
sed -n 's/^  IMG/IMG/p' summary > expected
test -s expected
tail -n 1 told | sed 's/^  client7: //' | tr -d ' ' | tr ',' '\n' | cmp - expected

"$PROGRAM" simulate --devices 30 --photos 3000 --ticks 50000 > summary
grep -q '^All devices agree' summary

# Ben is away while 3,000 picks are removed. The message that carried them comes last of all.
{
  echo "devices studio ann ben"
  seq 3000 | sed 's/^/pick ann IMG_/'
  printf 'send ann ben\nsettle\noffline ben\n'
  seq 3000 | sed 's/^/unpick studio IMG_/'
  printf 'settle\nshow\nonline ben\nsettle\ndeliver 1\nshow\n'
} > away
"$PROGRAM" play away > told
test "$(grep -c 'waits for ben$' told)" = 6000
test "$(grep -c '^  ben ignores pick' told)" = 3000
printf 'the state is now:\n  studio: no favorites\n  ann: no favorites\n  ben: no favorites\n' > expected
tail -n 4 told | cmp - expected

# Half of 40 devices join partway through, and half are retired.
"$PROGRAM" simulate --devices 20 --enroll 20 --retire 20 --photos 500 --ticks 20000 > summary
grep -q '^All enrolled devices agree' summary

# The tablet is lost. Retiring it frees 3,000 tombstones, and 20,000 later removals leave none.
{
  echo "devices studio tablet"
  seq 23000 | sed 's/^/pick studio IMG_/'
  printf 'send studio tablet\ndeliver 1\nsend tablet studio\n'
  seq 3000 | sed 's/^/unpick studio IMG_/'
  echo "retire tablet"
  seq 3001 23000 | sed 's/^/unpick studio IMG_/'
  printf 'enroll phone\ndeliver 2\nshow\n'
} > lost
"$PROGRAM" play lost > told
test "$(grep -c '^  studio discards tombstone' told)" = 3000
grep -q '^message 2 is refused, since tablet is retired$' told
test "$(grep -c -e 'waits for' -e '^  phone gains' -e '^  phone stores' told)" = 0
grep -q '^  studio: no favorites$' told

# The phone has 10,000 picks that the studio lacks, so a message to it offers just one more. That
# message changes its address 20,000 times, and Ben removes them all before it reaches the tablet.
{
  echo "devices studio phone ben"
  seq 10000 | sed 's/^/pick ben IMG_/'
  printf 'sync ben phone\npick ben veil\nsend ben phone\n'
  seq 10000 | sed 's/^/unpick ben IMG_/'
  printf 'retire phone\nenroll tablet\n'
  seq 10000 | sed 's/.*/redirect 1 studio\nredirect 1 tablet/'
  printf 'deliver 1\nsettle\nshow\n'
} > redirected
"$PROGRAM" play redirected > told
grep -q '^ben sends message 1 to phone, with 1 pick and 0 tombstones$' told
test "$(grep -c '^message 1 from ben now goes to ' told)" = 20000
test "$(grep -c '^  tablet gains ' told)" = 10001
test "$(grep -c '^  tablet loses ' told)" = 10000
test "$(grep -c -e '^  studio: veil$' -e '^  ben: veil$' -e '^  tablet: veil$' told)" = 3
