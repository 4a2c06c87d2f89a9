# Reviews

## 2027-01-07, at 98f5045: no bug found

### What was tried
- 20,000 drawn scripts through the built program, with mixed quorums, builds staged again,
  withdrawals, bans and crashes, on 1 to 7 nodes and with up to 100% loss and crashes. A separate
  checker read each transcript for one baseline in each epoch, enough matches before each promotion,
  the verdicts and the closing lines. About 8,000 promoted something. One in ten was replayed, with
  the same output and log.
- Q at each edge, missing, signed, fractional, huge, given twice and given after `at NODE`. A BOM,
  CRLF, names such as `quorum` and `at`, epoch 2^56, an empty script, one cut short, one behind a
  link, and the program piped into itself.
- A node's log cut short, removed and overwritten during a run, a file size limit, too few open
  files, and a full output. Each run said so, and exited with 3.
- A quorum of 65,535 with 128-digit digests (11 s), a build staged 100 times with ever lower quorums
  on 1,000 canaries (21 s), 1,000 epochs staged ahead (6 s), a node 2,000 epochs behind (14 s), and
  200,000 device reports (2 s).

### For the owner to decide
None of these is counted as a bug, but each was seen, and could hurt a user. Scripts begin with
`baseline v1 a1`, and run with `--seed 1 --loss 0 --crash 0` unless other options are given. A `;`
stands for a new line.

1. **An urgent fix can't ask for fewer canaries under the default `--quorum`.**
   `stage v2 b2 epoch 1 quorum 2` exits with 2. That follows SPEC.md, and is the open question in
   NOTES.md.
2. **Raising a build's quorum may not hold it back, even before any canary has reported.**
   `stage boot b2 epoch 1; stage boot b2 epoch 1 quorum 5 at n1; report c2 b2 epoch 1 at n2;
   report c5 b2 epoch 1 at n2; report c3 b2 epoch 1 at n3` promotes boot on 3 matches, since n2 and
   n3 haven't heard of the second staging. Its closing line is `passed over for boot (b2)`, just as
   for a staging whose quorum was lowered on purpose. Only the order of the lines shows which quorum
   won. Withdrawing such a staging prints `promoted, as the withdrawal came too late`, though its own
   quorum never matched.
3. **Lowering the quorum doesn't get round a node that's down.** `stage v2 b2 epoch 1 quorum 5`, have
   c1, c3 and c4 match at their homes, then `wait 30; crash n2; stage v2 b2 epoch 1 quorum 3;
   wait 500`. Nothing is promoted until n2 is back, though three canaries matched and their homes
   are running. Their votes are held by the first staging, which only n2 can drop.
4. **Lowering the quorum can promote a build that no canary still runs.** Stage v2 with `quorum 5`,
   have c1 to c3 report `b2` and then `dead`, wait, and stage it again with `quorum 3`. It's promoted
   with no warning, since a match doesn't expire.
5. **A node that's catching up can pass firmware that was revoked long before.** `crash n3`, stage v2
   and have c1, c2 and c4 match it, then `wait 50; revoke b2 at n1; wait 50; restart n3`, and
   `wait 1; report k b2 epoch 1 at n3` 15 times. With `--seed 134 --crash 0`, n3 promotes v2 and
   passes k, 58 ticks after the revocation. It happened with 1 seed in 200.
6. **`withdraw` leaves the same build staged for another epoch.** `stage v2 b2 epoch 1;
   stage v2 b2 epoch 2; withdraw v2` and three matches for epoch 1 promote v2.
7. **A drop waits for the staging to arrive, and not just the withdrawal.**
   `stage boot b2 epoch 1 quorum 5 at n1; crash n1; withdraw boot; wait 100`. Its quorum is out of
   reach at tick 0, when n2 and n3 hear the withdrawal, but nothing is dropped until n1 is back at
   tick 100. The ticket says "as soon as". It still ends as `withdrawn`, and can't be promoted.
8. **Memory grows with `--max-delay` times the canaries,** which the README's sizes leave out. A
   build that waits with 999 of 1,000 matches takes 105 MB with `--canaries 1000 --max-delay 1000`,
   and 6.2 GB and 30 s with `--max-delay 65535`. Both options at their limits weren't tried, and at
   that rate would need about 400 GB.
