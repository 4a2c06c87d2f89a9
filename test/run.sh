#!/bin/sh
# Tests the output and exit codes of the built program, $PROGRAM. It runs in an empty folder.
set -eu

# Runs a command, saves what it prints in the files out and err, and checks its exit code.
expect_exit() {
  expected_code=$1
  shift
  code=0
  "$@" > out 2> err || code=$?
  if [ "$code" != "$expected_code" ]; then
    echo "$*: expected exit code $expected_code, but got $code: $(cat err)"
    exit 1
  fi
}

expect_text() {
  grep -qF -- "$2" "$1" || { echo "expected '$2' in $1, but got: $(cat "$1")"; exit 1; }
}

example=$(dirname "$0")/../examples/rollout.txt
mkdir disks
export TMPDIR="$PWD/disks"

# However a run goes, it ends the same way, and its seed replays it.
for seed in 1 2 3 4 5; do
  expect_exit 0 "$PROGRAM" "$example" --seed "$seed" --log
  for node in n1 n2 n3; do expect_text out "$node is in epoch 1 with baseline v2.1 (c3c3)"; done
  "$PROGRAM" "$example" --seed "$seed" --log > replayed.out 2> replayed.err
  diff out replayed.out
  diff err replayed.err
done

# A node's log vanishes while it's down. The run can't get to the restart any sooner, since it
# prints far more than a pipe holds on the way there.
{
  printf 'baseline v1 a1\nstage v2 b2 epoch 1\ncrash n1\n'
  seq 20000 | sed 's/.*/show/'
  echo 'restart n1'
} > forgetful.txt
{ "$PROGRAM" forgetful.txt --seed 1 2> err || echo "exit code $?" >> err; } | {
  grep -q 'n1 crashed'
  rm disks/*/n1.*
  cat > out
}
expect_text err 'quorum: seed 1 broke a rule: a node forgot something when it restarted'
grep -qx 'exit code 1' err

# The nodes' logs are removed.
rmdir disks

expect_exit 2 "$PROGRAM" missing
expect_text err 'no such file or folder'

expect_exit 0 "$PROGRAM" --help
expect_text out usage
