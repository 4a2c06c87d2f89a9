#!/bin/sh
# Runs large fleets and a long history through the built program, $PROGRAM, which exits with 1 if its
# audit sees a rule broken. It runs in an empty folder.
set -eu

mkdir disks
export TMPDIR="$PWD/disks"

# Checks that the run in the file out ended with this many nodes in this epoch.
expect_nodes() {
  count=$(grep -c " is in epoch $2 " out || true)
  [ "$count" = "$1" ] || { echo "expected $1 nodes in epoch $2, but got: $(tail out)"; exit 1; }
}

"$PROGRAM" --seed 1 --canaries 1000 > out
expect_nodes 3 3

"$PROGRAM" --seed 1 --nodes 50 --canaries 100 > out
expect_nodes 50 3

echo "baseline v0 0" > long.txt
for epoch in $(seq 300); do
  echo "stage v$epoch $epoch epoch $epoch"
  for canary in c1 c3 c5; do echo "report $canary $epoch epoch $epoch"; done
  echo "wait 20"
done >> long.txt
"$PROGRAM" long.txt --seed 1 --loss 50 > out
expect_nodes 3 300

# The same history, with a retirement and a revocation in each epoch that only one node is told of.
sed 's/^stage v\([0-9]*\) .*/&\nretire epoch \1 at n1\nrevoke f\1 at n2/' long.txt > bans.txt
"$PROGRAM" bans.txt --seed 1 --loss 50 > out
revoked=$(seq 300 | sed 's/^/f/' | LC_ALL=C sort | paste -sd ' ')
expect_nodes 3 300
[ "$(grep -c "; retired through epoch 299; revoked $revoked\$" out)" = 3 ]

# The nodes' logs are removed even if the reader goes away in the middle of a run.
"$PROGRAM" long.txt --seed 1 2> err | head -n 2 > out
[ ! -s err ]
rmdir disks
