#!/bin/sh
# Runs the largest quorums through the built program, $PROGRAM. It runs in an empty folder.
set -eu

export TMPDIR="$PWD"

# The run takes a few seconds of CPU.
ulimit -t 60

# A build needs every one of the most canaries that the options allow. The last never reports, so
# the build is staged again for one fewer.
{
  printf 'baseline v1 a1\nstage v2 b2 epoch 1 quorum 65535\n'
  seq 65534 | sed 's/.*/report c& b2 epoch 1/'
  printf 'wait 20\nstage v2.1 b2 epoch 1 quorum 65534 at n2\nstage v3 c3 epoch 2 quorum 65535\n'
} > largest.txt
"$PROGRAM" largest.txt --seed 1 --canaries 65535 > out
[ "$(grep -c ' is in epoch 1 with baseline v2.1 ' out)" = 3 ]
grep -q 'v3 (c3) for epoch 2: waiting, with 0 of the 65535 votes that it needs' out
