import random
import ./fleet { Count }
import ./samples { five_canaries, v1, v2, v3 }

fn three_nodes() -> List<Node> { List.filled_by(3, id => Node.new(five_canaries, id)) }

fn Node.stage(edit self, epoch: Epoch, candidate: Candidate) {
  @take_instructions([:election(epoch, :staged(candidate))])
}

fn Node.withdraw(edit self, epoch: Epoch, candidate: Candidate) {
  @take_instructions([:election(epoch, :withdrawal(candidate))])
}

fn Node.ban(edit self, ban: Ban) { @take_instructions([:ban(ban)]) }

fn Node.hear_matches(edit self, canaries: [Canary], epoch: Epoch, candidate: Candidate) {
  for canary in canaries {
    _ = @take_report(Report {
      device: :canary(canary),
      epoch,
      measurement: candidate.baseline.digest,
    })
  }
}

// Lets these nodes talk for longer than any test here needs, with nothing lost.
fn talk(edit nodes: [Node], among: [NodeId] = [0, 1, 2]) {
  for _ in 0..6 {
    for from in among {
      for to in among {
        message = nodes[from].gossip()
        if nodes[to].receive(message) is some(notices) { _ = nodes[from].receive(notices) }
      }
    }
  }
}

fn report_of(epoch: Epoch, measurement: Digest) -> Report {
  Report { device: :ordinary("d1"), epoch, measurement }
}

test "the third different canary promotes a candidate" {
  var nodes = three_nodes()
  nodes[0].stage(1, v2)
  nodes[1].hear_matches([0, 1, 1, 0], 1, v2)
  nodes[1].hear_matches([2], 1, v3)                                  // The wrong firmware.
  nodes[1].hear_matches([3], 0, v2)                                  // The wrong epoch.
  expect nodes[1].take_report(report_of(1, "b2")) == :unknown_epoch  // Not a canary.
  talk(edit nodes)
  expect nodes.all(node => node.epoch() == 0)

  nodes[2].hear_matches([4], 1, v2)
  talk(edit nodes)
  expect nodes.all(node => node.winners == [v2])
}

test "a report is judged against the baseline of its own epoch" {
  var nodes = three_nodes()
  nodes[0].stage(1, v2)
  nodes[0].hear_matches([0, 1, 3], 1, v2)
  talk(edit nodes, among: [0, 1])

  expect nodes[0].baseline(0) == v1 and nodes[0].baseline(1) == v2.baseline
  expect nodes[0].judge(report_of(0, "a1")) == :pass
  expect nodes[0].judge(report_of(0, "b2")) == :drift
  expect nodes[0].judge(report_of(1, "a1")) == :drift
  expect nodes[0].judge(report_of(1, "b2")) == :pass
  expect nodes[0].judge(report_of(2, "b2")) == :unknown_epoch
  expect nodes[2].judge(report_of(1, each("a1", "b2"))) == :unknown_epoch
}

test "a node that missed two promotions catches up from one message" {
  var nodes = three_nodes()
  nodes[0].stage(2, v3)
  nodes[0].hear_matches([0, 1, 3], 2, v3)
  talk(edit nodes, among: [0, 1])
  expect nodes[0].epoch() == 0  // Epoch 2 waits for epoch 1.

  nodes[0].stage(1, v2)
  nodes[0].hear_matches([0, 1, 3], 1, v2)
  talk(edit nodes, among: [0, 1])
  message = nodes[2].gossip()
  notices = nodes[1].receive(message) else panic("node 2 is behind")
  expect nodes[2].receive(notices) is none
  expect nodes[2].winners == [v2, v3]
}

test "a withdrawn candidate isn't promoted, and frees its voters" {
  var nodes = three_nodes()
  nodes[0].stage(1, v2)
  nodes[0].hear_matches([0, 1], 1, v2)
  talk(edit nodes)
  nodes[2].withdraw(1, v2)
  talk(edit nodes)
  nodes[0].hear_matches([2, 3, 4], 1, v2)
  talk(edit nodes)
  expect nodes.all(node => node.epoch() == 0 and node.knows(:election(1, :dropped(v2))))

  nodes[1].stage(1, v3)
  nodes[1].hear_matches([0, 1, 2], 1, v3)
  talk(edit nodes)
  expect nodes.all(node => node.winners == [v3])
}

test "a withdrawal or a later candidate beats a match that comes in the same message" {
  var node = Node.new(five_canaries, 0)
  facts: List<Fact> = [:staged(v2), :measured(0, "b2"), each(Fact.withdrawal(v2), :staged(v3))]
  entries = facts.map(fact => Entry.election(1, fact))
  expect node.receive(Message { from: 1, reached: 0, entries }) is none
  expect node.knows(:election(1, :refusal(0, v2)))
}

test "a quorum that nobody has counted yet outlasts a withdrawal and a rival" {
  var nodes = three_nodes()
  for id in 0..3 {
    nodes[id].stage(1, v2)
    nodes[id].hear_matches([id], 1, v2)
    nodes[id].withdraw(1, v2)
    nodes[id].stage(1, v3)
    nodes[id].hear_matches([0, 1, 2, 3, 4], 1, v3)
  }

  talk(edit nodes)
  expect nodes.all(node => node.winners == [v2])
}

test "the later candidate wins a split vote" {
  var nodes = three_nodes()
  nodes[0].stage(1, v2)
  nodes[0].hear_matches([0, 3], 1, v2)
  nodes[1].stage(1, v3)
  nodes[1].hear_matches([0, 1, 4], 1, v3)
  talk(edit nodes)
  expect nodes.all(node => node.winners == [v3])
}

test "a build that's staged again with a lower quorum wins on the matches that it has" {
  lower = Candidate { ..v2, serial: 2, quorum: 4 }
  var nodes = three_nodes()
  nodes[0].stage(1, Candidate { ..v2, quorum: 5 })
  nodes[1].hear_matches([0, 1, 2, 3], 1, v2)
  talk(edit nodes)
  expect nodes.all(node => node.epoch() == 0)

  nodes[each(0..3)].stage(1, lower)
  talk(edit nodes)
  expect nodes.all(node => node.winners == [lower])
}

test "a node that never heard the staging takes a promotion by its lower quorum" {
  urgent = Candidate { ..v2, quorum: 3 }
  var nodes = List.filled_by(3, id => Node.new(Fleet { ..five_canaries, quorum: 5 }, id))
  nodes[0].stage(1, urgent)
  nodes[0].hear_matches([0, 1, 3], 1, v2)
  talk(edit nodes, among: [0, 1])
  talk(edit nodes)
  expect nodes[2].winners == [urgent]
  expect not nodes[2].knows(:election(1, :staged(urgent)))
}

test "a journal restores its node, unless it breaks the rules" {
  var nodes = three_nodes()
  nodes[0].stage(1, v2)
  nodes[0].hear_matches([0, 1, 3], 1, v2)
  talk(edit nodes)
  journal = nodes[0].journal
  expect Node.restore(five_canaries, 0, journal) == nodes[0]
  expect Node.restore(five_canaries, 0, journal + journal) == nodes[0]

  without_votes = journal.filter(entry => entry is not :election(_, :vote(_, _)))
  expect Node.restore(five_canaries, 0, without_votes) is none
}

// A report takes a shortcut past the other canaries' ballots, which mustn't miss anything.
test "a report leaves nothing undecided" (seed: u64) {
  var rng = random.new(seed)
  var node = Node.new(Fleet { ..five_canaries, nodes: rng.between(1, 2) }, 0)
  candidates = [v2, v3, Candidate { ..v2, serial: 3, quorum: Count(rng.between(3, 5)) }]
  for _ in 0..60 {
    epoch = rng.between(1, 3)
    candidate = candidates[rng.below(3)]
    match rng.below(20) {
      0..=2 => node.stage(epoch, candidate)
      3 => node.withdraw(epoch, candidate)
      4 if rng.chance(0.2) => node.ban(:revocation(candidate.baseline.digest))
      else => node.hear_matches([rng.below(5)], epoch, candidate)
    }

    for open_epoch in 1..=3 { expect not node.record_proposals(open_epoch) }
  }
}

// A fleet's only node, which has promoted these in turn.
fn node_after(winners: [Candidate]) -> Node {
  var node = Node.new(Fleet { ..five_canaries, nodes: 1 }, 0)
  for winner in winners { node.promote(winner) }
  node
}

fn Node.promote(edit self, candidate: Candidate) {
  epoch = @epoch() + 1
  @stage(epoch, candidate)
  @hear_matches([0, 1, 2], epoch, candidate)
  expect @epoch() == epoch
}

test "an epoch is only retired once the node has left it" {
  var node = node_after([])
  node.ban(:retirement(1))
  expect node.judge(report_of(0, "a1")) == :pass

  node.promote(v2)
  expect node.judge(report_of(0, "a1")) == :retired
  expect node.judge(report_of(0, "b2")) == :drift
  expect node.judge(report_of(1, "b2")) == :pass

  // The same digest is good in a later epoch.
  for winner in [v2, v3] {
    node.promote(winner)
    expect node.judge(report_of(1, "b2")) == :retired
    expect node.judge(report_of(2, "b2")) == :pass
  }
}

test "a revocation only changes what would have passed, and comes before a retirement" {
  var node = node_after([v2, v3, v2])
  node.ban(:retirement(1))
  node.ban(:revocation("b2"))
  expect [0, 1, 2, 3, 4].map(epoch => node.judge(report_of(epoch, "b2")))
    == [:drift, :revoked, :drift, :revoked, :unknown_epoch]
  expect node.judge(report_of(2, "c3")) == :pass
  expect node.winners == [v2, v3, v2]
}

test "a ban spreads when no election is open, is only kept once, and needs no answer" {
  ban = each(Ban.retirement(0), :revocation("b2"))
  var nodes = three_nodes()
  nodes[0].stage(1, v2)
  nodes[0].hear_matches([0, 1, 2], 1, v2)
  talk(edit nodes)
  journal = nodes[2].journal

  nodes[0].ban(ban)
  for from in 0..2 {
    message = nodes[from].gossip()
    expect nodes[from + 1].receive(message) is none
  }

  expect nodes[2].knows(:ban(ban))
  nodes[2].ban(ban)
  talk(edit nodes)
  expect nodes[2].journal == journal + [:ban(ban)]
}

test "a revocation drops its candidates in every epoch at once, whenever they're staged" {
  hotfix = Candidate { serial: 5, baseline: Baseline { name: "hotfix", digest: "b2" } }
  var node = node_after([])
  is_revoked_first = each(true, false)
  if is_revoked_first { node.ban(:revocation("b2")) }
  node.stage(1, v2)
  node.stage(2, v3)
  node.stage(3, hotfix)
  if not is_revoked_first { node.ban(:revocation("b2")) }
  expect node.journal.filter(entry => entry is :election(_, :dropped(_)))
    == [:election(1, :dropped(v2)), :election(3, :dropped(hotfix))]
}

test "a revoked candidate still replaces an earlier one" {
  var node = node_after([])
  node.ban(:revocation("c3"))
  node.stage(1, v2)
  node.stage(1, v3)
  node.hear_matches([0, 1, 2], 1, each(v2, v3))
  expect node.epoch() == 0 and node.knows(:election(1, :dropped(v2)))
}

test "a revocation beats a match that comes in the same message" {
  var node = Node.new(five_canaries, 0)
  var entries = [Fact.staged(v2), :measured(0, "b2")].map(fact => Entry.election(1, fact))
  entries.insert(each(0..=2), :ban(:revocation("b2")))
  expect node.receive(Message { from: 1, reached: 0, entries }) is none
  expect node.knows(:election(1, :refusal(0, v2)))
}

test "a quorum that voted first outlasts a revocation, and a good build can follow" {
  var nodes = three_nodes()
  for id in 0..3 {
    nodes[id].stage(1, v2)
    nodes[id].hear_matches([id], 1, v2)
    nodes[id].ban(:revocation("b2"))
  }

  talk(edit nodes)
  expect nodes.all(node => node.winners == [v2] and node.judge(report_of(1, "b2")) == :revoked)
  expect Node.restore(five_canaries, 0, nodes[0].journal) == nodes[0]

  nodes[0].stage(2, v3)
  nodes[0].hear_matches([0, 1, 2], 2, v3)
  talk(edit nodes)
  expect nodes.all(node => node.judge(report_of(2, "c3")) == :pass)
}

// Holding the votes back mustn't lose any, and nor may it let one through for the wrong candidate.
// The reference hears the same entries in a message, all of which it records before it decides.
test "several instructions at once end as if the node had heard them all before deciding" (
  seed: u64,
) {
  var rng = random.new(seed)
  var node = Node.new(Fleet { ..five_canaries, nodes: rng.between(1, 2) }, 0)
  candidates = [v2, v3, Candidate { ..v2, serial: 3, quorum: 4 }]
  for _ in 0..8 {
    node.hear_matches(rng.sample([0, 1, 2, 3, 4], 3), rng.between(1, 2), candidates[rng.below(3)])
    instructions: List<Instruction> = List.filled_by(rng.below(5), _ => {
      epoch = rng.between(1, 2)
      candidate = candidates[rng.below(3)]
      match rng.below(12) {
        0..=7 => Entry.election(epoch, :staged(candidate))
        8..=9 => Entry.election(epoch, :withdrawal(candidate))
        10 => :ban(:retirement(epoch))
        else => :ban(:revocation(candidate.baseline.digest))
      }
    })

    var expected = copy node
    _ = expected.receive(Message { from: 1, reached: 0, entries: instructions })
    node.take_instructions(instructions)
    expect expected.journal.all(entry => node.knows(entry))

    // It may also have refused and dropped a loser, before the winner closed that election.
    extras = node.journal.filter(entry => not expected.knows(entry))
    expect extras.all(entry => entry is :election(_, :refusal(_, _) | :dropped(_)))
    expect extras.all(entry => entry is :election(epoch, _) and epoch <= expected.epoch())
  }
}

test "a loser that's called off by an earlier instruction is dropped before the winner is promoted" {
  var node = node_after([])
  node.hear_matches([0, 1, 4], 1, v3)
  node.take_instructions([
    :election(1, :staged(v3)),
    :election(1, :staged(v2)),
    :ban(:retirement(0)),
  ])
  expect node.journal.filter(entry => entry is :election(_, :dropped(_) | :promoted(_)))
    == [:election(1, :dropped(v2)), :election(1, :promoted(v3))]
}
