#!/bin/sh
# The phone has 10,000 picks that the studio lacks, so a message to it offers just one more. That
# message changes its address 20,000 times, and Ben removes them all before it reaches the tablet.
set -e

{
  echo "devices studio phone ben"
  seq 10000 | sed 's/^/pick ben IMG_/'
  printf 'sync ben phone\npick ben veil\nsend ben phone\n'
  seq 10000 | sed 's/^/unpick ben IMG_/'
  printf 'retire phone\nenroll tablet\n'
  seq 10000 | sed 's/.*/redirect 1 studio\nredirect 1 tablet/'
  printf 'deliver 1\nsettle\nshow\n'
} > redirected
"$PROGRAM" play redirected > told
grep -q '^ben sends message 1 to phone, with 1 pick and 0 tombstones$' told
test "$(grep -c '^message 1 from ben now goes to ' told)" = 20000
test "$(grep -c '^  tablet gains ' told)" = 10001
test "$(grep -c '^  tablet loses ' told)" = 10000
test "$(grep -c -e '^  studio: veil$' -e '^  ben: veil$' -e '^  tablet: veil$' told)" = 3
