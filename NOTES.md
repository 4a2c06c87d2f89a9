# Notes

## Open questions
None.

## Rules that must always hold
1. No two nodes ever judge reports of the same epoch against different baselines, whatever crashes
   and whatever is lost. Nor does one node change its mind about an epoch's baseline.
2. No candidate is promoted until the operator has staged it for that epoch and its own quorum of
   different canaries has matched it. That's the one that its staging gave, or else `--quorum`, at
   every node and after any restart. A quorum is always more than half of the canaries.
3. A report of an epoch that the node hasn't reached is unknown-epoch. Whether any other is drift
   depends only on the measurement and that epoch's baseline, so all nodes that have reached the
   epoch agree on it.
4. A node that has heard that a candidate was withdrawn or replaced, or that its digest was revoked,
   casts no new vote for it, and no other candidate is ever dropped. Once any node says that one is
   dropped, no node ever promotes it.
5. A node that restarts remembers everything that it has told anyone.
6. Once the faults stop, every node reaches the same epoch and gives the same verdict for the same
   report, and the next epoch's candidate is promoted if its own quorum matched it, unless it was
   withdrawn, replaced or revoked.
7. The same seed, options and script always give the same run.
8. A node that has heard a revocation never again passes that digest, and a node never again passes
   an epoch that's retired there, whatever crashes.
9. Nothing is judged retired or revoked unless the operator said so, and a node's current epoch is
   never retired.
10. A restarted node casts no vote and gives no verdict until it knows every instruction that waited
    for it.
11. A node never hears of a promotion without the retirements and revocations that its sender knew.
12. Each report is judged exactly once, and one that names no node never waits while a node is
    running.

## Other rules
- A report is judged against the baseline of the epoch that it's tagged with. So a device that never
  upgrades, and says so, passes until that epoch is retired or its digest is revoked.
- A withdrawal is a request, since a node that's out of reach may have promoted the candidate
  already. It succeeds unless the candidate's own quorum voted before their nodes heard of it, and
  the operator is told if it came too late.
- A withdrawn, replaced or revoked candidate is dropped as soon as its own quorum is out of reach.
- A later candidate for an epoch replaces an earlier one, just as if the earlier had been withdrawn.
- A match doesn't expire. It counts for that digest and that epoch, even if it came before the
  candidate was staged, or the canary reports something else afterward. So a build can be promoted
  though every canary has since left it, and a withdrawn build that's staged again needs no new
  reports.
- Canaries are dealt to their home nodes in turn: c1 to n1, c2 to n2 and so on. A canary may report to
  any node, but gets no ballot while its home is down. So one node that's down can hold up an
  election, the dropping of a candidate, or the fix that follows it.
- If one name is staged for two epochs, `withdraw` only takes the latest staging, and the other can
  still be promoted.
- A canary's own report is judged before it's counted, so the ones that promote a candidate are
  unknown-epoch.
- Epochs are promoted in order. A candidate for a later epoch waits, and one for an epoch that's
  already decided is passed over.
- Withdrawing a candidate doesn't bring back the one that it replaced, even at a node that hears of
  the withdrawal before the staging. Nor does revoking its digest.
- Each `stage` line makes a new candidate, even of the same build. If an earlier staging of that name
  and digest wins the epoch, withdrawing the later one is reported as too late.
- A quorum belongs to one staging, so a build that's staged again without one needs `--quorum`.
  Staging it again with a higher one is only a request too: the earlier staging still wins if its
  own quorum voted first.
- A staging's line shows its quorum whenever the script gave one, even one that equals `--quorum`.
  Withdrawals and the nodes' logs don't show it.
- An error message that lists a script's forms names all that there are today.
- Retirements and revocations travel in gossip and in promotion notices. So a node may pass a revoked
  baseline until it gets a message from one that knew of the revocation.
- A node logs each different retirement once, even one that a higher one already covers.
- A node logs a withdrawal once if it's in time. One for an epoch that the node has reached has no
  effect, but is logged in the same form each time the operator gives it to that node, and never when
  it comes from a peer. After a restart, those come first among the instructions that waited.
- Only messages between nodes are lost. An instruction or a report waits for a node that's down.
- A node that restarts takes its instructions first, and then judges its reports in the order they
  came. Votes that it cast before the crash still count. But a build that was staged and then
  replaced while it was down gets none from it, whenever its canaries matched.
- A report that names no node, and finds them all down, goes to the first that restarts, in the order
  it came among that node's waiting reports. Nodes that restart together do so from n1 up.
- A node that crashes by chance restarts within 30 ticks.
- Each run starts a new fleet. The nodes' logs are in a temporary folder, which is removed when the
  run ends, unless a signal kills it. Each node keeps files open, so the system's limit on those also
  limits `--nodes`.
