# Notes

## Open questions
None.

## Rules that must always hold
1. No two nodes ever judge reports of the same epoch against different baselines, whatever crashes
   and whatever is lost. Nor does one node change its mind about an epoch's baseline.
2. No candidate is promoted until the operator has staged it for that epoch and its own quorum of
   different canaries has matched it. That's the one that its staging gave, or else `--quorum`, at
   every node and after any restart. A quorum is always more than half of the canaries.
3. A report of an epoch that the node hasn't reached is unknown-epoch. Whether any other is drift
   depends only on the measurement and that epoch's baseline, so all nodes that have reached the
   epoch agree on it.
4. A node that has heard that a candidate was withdrawn or replaced, or that its digest was revoked,
   casts no new vote for it, and no other candidate is ever dropped. Once any node says that one is
   dropped, no node ever promotes it.
5. A node that restarts remembers everything that it has told anyone.
6. Once the faults stop, every node reaches the same epoch and gives the same verdict for the same
   report, and the next epoch's candidate is promoted if its own quorum matched it, unless it was
   withdrawn, replaced or revoked.
7. The same seed, options and script always give the same run.
8. A node that has heard a revocation never again passes that digest, and a node never again passes
   an epoch that's retired there, whatever crashes.
9. Nothing is judged retired or revoked unless the operator said so, and a node's current epoch is
   never retired.
10. A restarted node casts no vote and gives no verdict until it knows every instruction that waited
    for it.
11. A node never hears of a promotion without the retirements and revocations that its sender knew.
12. Each report is judged exactly once, and one that names no node never waits while a node is
    running.

## Other rules
- A withdrawn, replaced or revoked candidate is dropped as soon as its own quorum is out of reach,
  but a node drops it only once it has heard the staging.
- Withdrawing a candidate doesn't bring back the one that it replaced, even at a node that hears of
  the withdrawal before the staging. Nor does revoking its digest.
- A match doesn't expire. It counts for that digest and that epoch, even if it came before the
  candidate was staged, or the canary reports something else afterward. So a build can be promoted
  though every canary has since left it, and a build that's staged again needs no new reports.
- Canaries are dealt to their home nodes in turn: c1 to n1, c2 to n2 and so on. A canary may report to
  any node, but gets no ballot while its home is down. So one node that's down can hold up an
  election, the dropping of a candidate, or the fix that follows it.
- A staging's line shows its quorum whenever the script gave one, even one that equals `--quorum`.
  Withdrawals and the nodes' logs don't show it.
- An error message that lists a script's forms names all that there are today.
- A node logs each different instruction once, even a retirement that a higher one already covers.
  A staging or a withdrawal for an epoch that the node has reached has no effect. Such a staging
  isn't logged. Such a withdrawal is logged each time the operator gives it to that node, and never
  when it comes from a peer, and after a restart it comes first among the instructions that waited.
- A node that crashes by chance restarts within 30 ticks. Nodes that restart together do so from n1
  up.
- Each run starts a new fleet. The nodes' logs are in a temporary folder, which is removed when the
  run ends, unless a signal kills it. Each node keeps files open, so the system's limit on those also
  limits `--nodes`.
