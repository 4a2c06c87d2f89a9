# Reviews

## 2027-01-07, at 98f5045: no bug found

### What was tried
- 20,000 drawn scripts through the built program, with mixed quorums, builds staged again,
  withdrawals, bans and crashes, on 1 to 7 nodes and with up to 100% loss and crashes. A separate
  checker read each transcript for one baseline in each epoch, enough matches before each promotion,
  the verdicts and the closing lines. About 8,000 promoted something. One in ten was replayed, with
  the same output and log.
- Q at each edge, missing, signed, fractional, huge, given twice and given after `at NODE`. A BOM,
  CRLF, names such as `quorum` and `at`, epoch 2^56, an empty script, one cut short, one behind a
  link, and the program piped into itself.
- A node's log cut short, removed and overwritten during a run, a file size limit, too few open
  files, and a full output. Each run said so, and exited with 3.
- A quorum of 65,535 with 128-digit digests (11 s), a build staged 100 times with ever lower quorums
  on 1,000 canaries (21 s), 1,000 epochs staged ahead (6 s), a node 2,000 epochs behind (14 s), and
  200,000 device reports (2 s).

### For the owner to decide
None of these is counted as a bug, but each was seen, and could hurt a user. Scripts begin with
`baseline v1 a1`, and run with `--seed 1 --loss 0 --crash 0` unless other options are given. A `;`
stands for a new line.

1. **An urgent fix can't ask for fewer canaries under the default `--quorum`.**
   `stage v2 b2 epoch 1 quorum 2` exits with 2. That follows SPEC.md, and is the open question in
   NOTES.md.
2. **Raising a build's quorum may not hold it back, even before any canary has reported.**
   `stage boot b2 epoch 1; stage boot b2 epoch 1 quorum 5 at n1; report c2 b2 epoch 1 at n2;
   report c5 b2 epoch 1 at n2; report c3 b2 epoch 1 at n3` promotes boot on 3 matches, since n2 and
   n3 haven't heard of the second staging. Its closing line is `passed over for boot (b2)`, just as
   for a staging whose quorum was lowered on purpose. Only the order of the lines shows which quorum
   won. Withdrawing such a staging prints `promoted, as the withdrawal came too late`, though its own
   quorum never matched.
3. **Lowering the quorum doesn't get round a node that's down.** `stage v2 b2 epoch 1 quorum 5`, have
   c1, c3 and c4 match at their homes, then `wait 30; crash n2; stage v2 b2 epoch 1 quorum 3;
   wait 500`. Nothing is promoted until n2 is back, though three canaries matched and their homes
   are running. Their votes are held by the first staging, which only n2 can drop.
4. **Lowering the quorum can promote a build that no canary still runs.** Stage v2 with `quorum 5`,
   have c1 to c3 report `b2` and then `dead`, wait, and stage it again with `quorum 3`. It's promoted
   with no warning, since a match doesn't expire.
5. **A node that's catching up can pass firmware that was revoked long before.** `crash n3`, stage v2
   and have c1, c2 and c4 match it, then `wait 50; revoke b2 at n1; wait 50; restart n3`, and
   `wait 1; report k b2 epoch 1 at n3` 15 times. With `--seed 134 --crash 0`, n3 promotes v2 and
   passes k, 58 ticks after the revocation. It happened with 1 seed in 200.
6. **`withdraw` leaves the same build staged for another epoch.** `stage v2 b2 epoch 1;
   stage v2 b2 epoch 2; withdraw v2` and three matches for epoch 1 promote v2.
7. **A drop waits for the staging to arrive, and not just the withdrawal.**
   `stage boot b2 epoch 1 quorum 5 at n1; crash n1; withdraw boot; wait 100`. Its quorum is out of
   reach at tick 0, when n2 and n3 hear the withdrawal, but nothing is dropped until n1 is back at
   tick 100. The ticket says "as soon as". It still ends as `withdrawn`, and can't be promoted.
8. **Memory grows with `--max-delay` times the canaries,** which the README's sizes leave out. A
   build that waits with 999 of 1,000 matches takes 105 MB with `--canaries 1000 --max-delay 1000`,
   and 6.2 GB and 30 s with `--max-delay 65535`. Both options at their limits weren't tried, and at
   that rate would need about 400 GB.

## 2027-01-07, at a977aa1: no bug found

This review looked where the one above didn't, and left out the check of what README.md calls proved.

### What was tried
- 6,000 drawn scripts on 1 to 11 nodes, with `--max-delay` from 1 to 200. Each one's `--log` agreed
  with its transcript, had each report once and each ban once per node, and showed no node acting
  while it was down. The output didn't change without `--log`, with the first line's options, or with
  tabs, comments and upper-case digests. Giving `--quorum` as each Q changed only the stagings' lines.
  In runs with no loss or chance crashes, 1,500 more ticks changed no closing line.
- The last two tickets' promise that older scripts print what they did. Each drawn script that the
  program could read at bbb6026 or 041d3ba gave the same output there.
- A script from a named pipe, `/dev/stdin` and a folder. `TMPDIR` empty, relative, missing and behind
  a link. Each standard stream closed, a log reader that stalls for 40 s, and the largest seed.
- A wait of a million ticks (9 s, 3 MB), 10,000 revocations (4 s), and a node that catches up on six
  epochs of 65,535 canaries and then restarts (44 s). The README's sizes held for four seeds at
  65,535 canaries (up to 60 s and 980 MB), and for 200 nodes.

### For the owner to decide
As above, none is counted as a bug, each was seen, and the scripts begin and run in the same way.

1. **A node that restarts acts on all that waited for it in order, even if a withdrawal or a
   revocation is waiting too.** `crash n1; stage v2 b2 epoch 1; report c1 b2 epoch 1 at n1;
   report c2 b2 epoch 1 at n2; report c4 b2 epoch 1 at n1; withdraw v2; wait 500; restart n1`. Every
   node is sent the withdrawal at tick 0, when v2 has one vote. n1 casts two more at tick 500, and v2
   is `promoted, as the withdrawal came too late`. In the same way, `crash n1;
   report k a1 epoch 0 at n1; revoke a1; wait 100; restart n1` passes k, 100 ticks after the
   revocation.
2. **A revocation that's given at one node goes down with it.** `revoke a1 at n1; crash n1; wait 500;
   report k a1 epoch 0` passes k at n2. The others only hear of it once n1 is back.
3. **A log that can't be written is lost without a word.** `tmp/main --seed 1 --log 2>/dev/full` exits
   with 0. The README promises 3 "if the real disk or the output failed", but that holds only for
   standard output and the nodes' write-ahead logs.
4. **A slip in a canary's name can make it an ordinary device.** `stage v2 b2 epoch 1`, and reports
   of `b2` for epoch 1 from `C1`, `C2` and `C3`, end in `waiting, with 0 of the 3 votes that it
   needs`, with no warning. A pasted no-break or zero-width space after `c2` has the same effect, and
   can't be seen in the output.
5. **A report that names no node can wait while others are running,** if all were down when it came.
   `crash n1; crash n2; crash n3; report k a1 epoch 0; restart n2; restart n3; wait 500` only judges
   k at tick 500, when the script ends and n1 restarts.
6. **A withdrawal that comes after the promotion isn't in any node's log.** Stage v2, have c1 to c3
   match it, then `wait 50; withdraw v2`. The transcript shows it, but `--log` has no `withdrawal`.
7. **Two more costs that the README's sizes leave out.** Time grows with the square of the builds
   that are withdrawn in one epoch. With `--canaries 1000` and the default faults, repeating
   `stage bN N epoch 1; wait 100; withdraw bN` takes 3 s for 25 builds, 13 s for 50 and 54 s for 100.
   Memory grows with the nodes times the canaries: the made-up rollout of
   `--seed 1 --nodes 50 --canaries 10000` takes 1.9 GB and 41 s.
