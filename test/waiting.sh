#!/bin/sh
# Has a long queue wait for a restart, in the built program, $PROGRAM. It runs in an empty folder.
set -eu

export TMPDIR="$PWD"

# The run takes a few seconds of CPU.
ulimit -t 60

# While every node is down, the most canaries that the options allow all match v2. Thousands of
# revocations come after them, and then v2's withdrawal.
{
  printf 'baseline v1 a1\ncrash n1\ncrash n2\ncrash n3\nstage v2 b2 epoch 1\n'
  seq 65535 | sed 's/.*/report c& b2 epoch 1/'
  seq 5000 | sed 's/.*/revoke f&/'
  printf 'withdraw v2\nrestart n2\n'
} > largest.txt
"$PROGRAM" largest.txt --seed 1 --canaries 65535 > out
[ "$(grep -c ' n2 judged ' out)" = 65535 ]
grep -q 'v2 (b2) for epoch 1: withdrawn' out
