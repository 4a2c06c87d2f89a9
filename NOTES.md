# Notes

## Open questions
- **Should a report of an old epoch still pass?** The spec only rules out epochs that a node hasn't
  reached. A report is judged against the baseline of the epoch that it's tagged with, so a device
  that never upgrades, and says so, keeps passing.
- **Does a withdrawal beat a quorum that has already voted?** It can't, since a node that's out of
  reach may have promoted the candidate already. So a withdrawal is a request: it succeeds unless a
  quorum voted before their nodes heard of it, and the operator is told if it came too late.
- **What if two candidates are staged for one epoch?** They could split the canaries so that neither
  wins. So the later one replaces the earlier, just as if the earlier had been withdrawn.
- **Does a match expire?** It doesn't. A canary's match counts for that digest and that epoch, even
  if it came before the candidate was staged, or the canary reports something else afterward. So
  a build can be promoted though every canary has since left it, and a withdrawn build that's staged
  again needs no new reports. Counting only a canary's latest report would stop some of these, but a
  vote that's already cast can't be taken back.
- **Should one node that's down hold up an election?** It can, since only a canary's home casts its
  ballots. With n1 down, c1 to c4 can all match at other nodes, and nothing is promoted until n1 is
  back. A withdrawal, and the fix that follows it, can wait in the same way. Letting another node
  stand in would need the nodes to agree on each ballot first.
- **What if one name is staged for two epochs?** `withdraw` only takes the latest staging, so the
  other can still be promoted. It could withdraw both, or be made to name the epoch.

## Rules that must always hold
1. No two nodes ever judge reports of the same epoch against different baselines, whatever crashes
   and whatever is lost. Nor does one node change its mind.
2. No candidate is promoted until the operator has staged it for that epoch and a quorum of different
   canaries has matched it, and a quorum is always more than half of the canaries.
3. A report of an epoch that the node hasn't reached never passes. Any other verdict depends only on
   the measurement and that epoch's baseline.
4. A node that has heard that a candidate was withdrawn or replaced casts no new vote for it, and no
   other candidate is ever dropped. Once any node says that one is dropped, no node ever promotes it.
5. A node that restarts remembers everything that it has told anyone.
6. Once the faults stop, every node reaches the same epoch, and a candidate that a quorum matched is
   promoted, unless it was withdrawn or replaced.
7. The same seed, options and script always give the same run.

## Other rules
- Canaries are dealt to their home nodes in turn: c1 to n1, c2 to n2 and so on. A canary may report to
  any node, but gets no ballot while its home is down, so an election can wait for that node.
- A canary's own report is judged before it's counted, so the ones that promote a candidate are
  unknown-epoch. Each report is judged once.
- Epochs are promoted in order. A candidate for a later epoch waits, and one for an epoch that's
  already decided is passed over.
- Withdrawing a candidate doesn't bring back the one that it replaced, even at a node that hears of
  the withdrawal before the staging.
- Each `stage` line makes a new candidate, even of the same build. If an earlier staging of that name
  and digest wins the epoch, withdrawing the later one is reported as too late.
- Only messages between nodes are lost. An instruction or a report waits for a node that's down.
- A node that crashes by chance restarts within 30 ticks.
- Each run starts a new fleet. The nodes' logs are in a temporary folder, which is removed when the
  run ends, unless a signal kills it. Each node keeps files open, so the system's limit on those also
  limits `--nodes`.
