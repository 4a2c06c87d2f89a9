#!/bin/sh
# Runs fleets with many canaries through the built program, $PROGRAM. It runs in an empty folder.
set -eu

export TMPDIR="$PWD"

# Each run takes a few seconds of CPU. It takes minutes if a report's work grows with the fleet.
ulimit -t 60

# The most canaries that the options allow, and just enough of them match.
{
  printf 'baseline v1 a1\nstage v2 b2 epoch 1\n'
  seq 32768 | sed 's/.*/report c& b2 epoch 1/'
} > largest.txt
"$PROGRAM" largest.txt --seed 1 --canaries 65535 > out
[ "$(grep -c ' is in epoch 1 with baseline v2 ' out)" = 3 ]

# Made-up rollouts, which also have withdrawals, replacements, waiting epochs and restarts.
for seed in 1 2 3; do
  "$PROGRAM" --seed "$seed" --canaries 10000 > out
  [ "$(grep -c ' is in epoch 3 ' out)" = 3 ]
done
