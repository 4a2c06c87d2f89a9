// Everything that could happen to a fleet of real Nodes, for the proofs at the end of this file and
// for tests. The command doesn't use it. Its methods may be called in any order, and a message that
// was ever sent may reach any node, at any time, any number of times, or never.
import ./bans { Ban }
import ./firmware { Baseline }
import ./fleet { Canary, Epoch, Fleet, NodeId }
import ./node { Entry, Instruction, Message, Node, Report, holds }
import ./round { Candidate }
import ./rules { is_called_off, is_covered, knows, knows_ban, own_quorum }

pub type World {
  pub readonly fleet: Fleet,
  pub readonly nodes: List<Node>,
  pub readonly past: List<Node>,  // Every state that any node has been in, up to now.
  pub readonly sent: List<Message> = [],
  pub readonly instructions: List<Instruction> = [],
  pub readonly reports: List<Report> = [],
}
  claim @nodes.size == @fleet.nodes
  claim every id, node in @nodes { node.id == id and @past.has(node) }
  claim every node in @nodes {
    node.fleet == @fleet and are_genuine(node.journal, @fleet, @nodes, @instructions, @reports)
  }
  claim every node in @past {
    node.fleet == @fleet and are_genuine(node.journal, @fleet, @nodes, @instructions, @reports)
  }
  // No node ever forgets anything, or changes the order in which it learned it.
  claim every node in @past {
    @nodes.get(node.id) is some(now) and node.journal.is_prefix_of(now.journal)
  }
  claim every message in @sent {
    are_genuine(message.entries, @fleet, @nodes, @instructions, @reports)
  }

  // A node remembers all that it has ever told its peers.
  claim every message in @sent {
    @nodes.get(message.from) is some(sender)
      and every entry in message.entries { sender.journal.has(entry) }
  }

// Each ballot is still remembered by the canary's home, each instruction is the operator's, and
// each measurement was really reported.
spec fn are_genuine(
  entries: [Entry],
  fleet: Fleet,
  nodes: [Node],
  instructions: [Entry],
  reports: [Report],
) -> Bool {
  every entry in entries {
    match entry {
      :election(_, :vote(canary, _) | :refusal(canary, _)) =>
        nodes.get(fleet.home(canary)) is some(home) and home.journal.has(entry)
      :election(epoch, :measured(canary, measurement)) =>
        reports.has(Report { device: :canary(canary), epoch, measurement })
      :election(_, :dropped(_) | :promoted(_)) => true  // Each node counts the ballots for itself.
      else => instructions.has(entry)
    }
  }
}

pub fn World.new(fleet: Fleet) -> World {
  nodes = List.filled_by(fleet.nodes, id => Node.new(fleet, id))
  World { fleet, past: nodes, nodes }
}

// A node that restarts may be given several at once.
pub fn World.instruct(edit self, id: NodeId, instructions: [Instruction]) {
  @instructions.extend(instructions)
  @nodes[id].take_instructions(instructions)
  prove are_genuine(@nodes[id].journal, @fleet, @nodes, @instructions, @reports)
  prove every node in @past {
    are_genuine(node.journal, @fleet, @nodes, @instructions, @reports)
  }

  @past.push(@nodes[id])
}

pub fn World.report(edit self, id: NodeId, report: Report) {
  @reports.push(report)
  _ = @nodes[id].take_report(report)
  @past.push(@nodes[id])
}

pub fn World.gossip(edit self, id: NodeId) { @sent.push(@nodes[id].gossip()) }

pub fn World.deliver(edit self, id: NodeId, message_index: Size) {
  if @nodes[id].receive(@sent[message_index]) is some(notices) { @sent.push(notices) }
  @past.push(@nodes[id])
}

// A crash keeps only the journal. A step that it cuts short is one that never happened, since a
// Collector says nothing until the step is on its disk.
pub fn World.crash_and_restart(edit self, id: NodeId) {
  restored = Node.restore(@fleet, id, @nodes[id].journal)

  // Without this, the proofs would just leave out any run in which a node can't restart.
  prove restored is not none
  @nodes[id] = restored else panic("a node's own journal restores")
  @past.push(@nodes[id])
}

// No two nodes, at any two moments, have different baselines for one epoch, or differ on what's
// drift. If their verdicts differ at all, it's because one of them goes by a ban.
pub proof fn one_baseline_for_each_epoch(world: World, a: Node, b: Node, report: Report) {
  require world.past.has(a), world.past.has(b), report.epoch <= a.epoch(), report.epoch <= b.epoch()
  claim a.baseline(report.epoch) is not none
    and a.baseline(report.epoch) == b.baseline(report.epoch)
  claim (a.judge(report) is :drift) == (b.judge(report) is :drift)
  claim a.judge(report) == b.judge(report)
    or a.judge(report) is :retired | :revoked
    or b.judge(report) is :retired | :revoked

  if report.epoch > 0 {
    one_winner(world, a, b, report.epoch, a.winners[report.epoch - 1], b.winners[report.epoch - 1])
  }
}

// A node that has ever heard a revocation doesn't pass that digest now, in any epoch.
pub proof fn revoked_for_good(world: World, before: Node, report: Report) {
  require world.past.has(before), knows_ban(before.journal, :revocation(report.measurement))
  claim world.nodes[before.id].judge(report) is not :pass
}

// A node at which an epoch was ever retired doesn't pass any report of that epoch now.
pub proof fn retired_for_good(world: World, before: Node, last: Epoch, report: Report) {
  require world.past.has(before), knows_ban(before.journal, :retirement(last))
  require report.epoch <= last, report.epoch < before.epoch()
  claim world.nodes[before.id].judge(report) is not :pass

  // The node still has the retirement, and the promotion that took it past the epoch.
  now = world.nodes[before.id]
  promotion = Entry.election(before.epoch(), :promoted(before.winners[before.epoch() - 1]))
  prove now.journal.has(promotion)
  prove knows_ban(now.journal, :retirement(last))
}

// Nothing is judged revoked or retired unless the operator said so, and nor is a node's own epoch
// ever retired.
pub proof fn the_operator_banned_it(world: World, node: Node, report: Report) {
  require world.past.has(node)
  claim if node.judge(report) is :revoked {
    knows_ban(world.instructions, :revocation(report.measurement))
  }

  claim if node.judge(report) is :retired {
    is_covered(world.instructions, report.epoch) and report.epoch < node.epoch()
  }
}

// Nodes that are in the same epoch, and have heard the same bans, give the same verdicts.
pub proof fn same_bans_same_verdict(world: World, a: Node, b: Node, report: Report) {
  require world.past.has(a), world.past.has(b), a.epoch() == b.epoch()
  require every ban: Ban { knows_ban(a.journal, ban) == knows_ban(b.journal, ban) }
  claim a.judge(report) == b.judge(report)

  if report.epoch <= a.epoch() { one_baseline_for_each_epoch(world, a, b, report) }
}

// Each baseline after the first was reported for its epoch by more than half of the canaries, and
// by at least the quorum of the staging that won.
pub proof fn a_quorum_matched(world: World, node: Node, epoch: Epoch, baseline: Baseline) {
  require world.past.has(node), epoch > 0, node.baseline(epoch) == baseline
  claim match_count(world, epoch, baseline) >= own_quorum(world.fleet, node.winners[epoch - 1])
  claim 2 * match_count(world, epoch, baseline) > world.fleet.canaries

  winner = node.winners[epoch - 1]
  facts = node.rounds[epoch].facts
  prove every canary in 0..world.fleet.canaries {
    if facts.has(:vote(canary, winner)) { has_matched(world, canary, epoch, baseline) }
  } by {
    voter_matched(world, node, epoch, canary, winner)
  }
}

// Each baseline after the first was staged by the operator, for that very epoch and with the quorum
// that it won by.
pub proof fn the_operator_staged_it(world: World, node: Node, epoch: Epoch) {
  require world.past.has(node), 1 <= epoch <= node.epoch()

  spec winner = node.winners[epoch - 1]
  claim node.baseline(epoch) == winner.baseline
  claim world.instructions.has(:election(epoch, :staged(winner)))

  // Some canary voted for it, and that canary's home had seen it staged.
  votes = node.rounds[epoch].facts
  prove every canary in 0..world.fleet.canaries {
    if votes.has(:vote(canary, winner)) {
      world.instructions.has(:election(epoch, :staged(winner)))
    }
  } by {
    known_at_home(world, node, epoch, canary, winner)
    prove holds(world.nodes[world.fleet.home(canary)].rounds, epoch, :staged(winner))
    prove knows(world.nodes[world.fleet.home(canary)].journal, epoch, :staged(winner))
  }
}

proof fn voter_matched(
  world: World,
  node: Node,
  epoch: Epoch,
  canary: Canary,
  candidate: Candidate,
) {
  require world.past.has(node), holds(node.rounds, epoch, :vote(canary, candidate))
  claim has_matched(world, canary, epoch, candidate.baseline)

  home = world.nodes[world.fleet.home(canary)]
  prove holds(home.rounds, epoch, :measured(canary, candidate.baseline.digest))
}

spec fn match_count(world: World, epoch: Epoch, baseline: Baseline) -> Int {
  range_list(0, world.fleet.canaries).count(canary => has_matched(world, canary, epoch, baseline))
}

spec fn has_matched(world: World, canary: Canary, epoch: Epoch, baseline: Baseline) -> Bool {
  world.reports.has(Report { device: :canary(canary), epoch, measurement: baseline.digest })
}

// Once a node has heard that a candidate was withdrawn, revoked or replaced, none of its canaries
// gets a new vote for that candidate, in any node's eyes.
pub proof fn no_vote_once_called_off(
  world: World,
  home: Node,
  node: Node,
  epoch: Epoch,
  canary: Canary,
  candidate: Candidate,
) {
  require world.past.has(home), world.past.has(node), home.id == world.fleet.home(canary)
  require is_called_off(home.journal, epoch, candidate)
  claim if knows(node.journal, epoch, :vote(canary, candidate)) {
    knows(home.journal, epoch, :vote(canary, candidate))
  }

  rules.no_later_vote(
    world.fleet,
    home.journal,
    world.nodes[home.id].journal,
    epoch,
    canary,
    candidate,
  )
}

// A withdrawal is enough by itself. Once a node has heard one, it casts no new vote for that
// candidate or for any earlier one of its epoch, whichever stagings it has heard of.
pub proof fn no_vote_once_withdrawn(
  world: World,
  home: Node,
  node: Node,
  epoch: Epoch,
  canary: Canary,
  withdrawn: Candidate,
  candidate: Candidate,
) {
  require world.past.has(home), world.past.has(node), home.id == world.fleet.home(canary)
  require knows(home.journal, epoch, :withdrawal(withdrawn))
  require candidate == withdrawn or candidate.serial < withdrawn.serial
  claim if knows(node.journal, epoch, :vote(canary, candidate)) {
    knows(home.journal, epoch, :vote(canary, candidate))
  }

  no_vote_once_called_off(world, home, node, epoch, canary, candidate)
}

// Once a node has heard a revocation, it casts no new vote for any candidate with that digest, in
// any epoch.
pub proof fn no_vote_once_revoked(
  world: World,
  home: Node,
  node: Node,
  epoch: Epoch,
  canary: Canary,
  candidate: Candidate,
) {
  require world.past.has(home), world.past.has(node), home.id == world.fleet.home(canary)
  require knows_ban(home.journal, :revocation(candidate.baseline.digest))
  claim if knows(node.journal, epoch, :vote(canary, candidate)) {
    knows(home.journal, epoch, :vote(canary, candidate))
  }

  no_vote_once_called_off(world, home, node, epoch, canary, candidate)
}

// A candidate is never promoted if it's called off in time, which is when too few canaries are left
// to make its quorum.
pub proof fn called_off_in_time(world: World, node: Node, epoch: Epoch, candidate: Candidate) {
  spec canaries = range_list(0, world.fleet.canaries)

  require world.past.has(node)
  require canaries.count(canary => was_warned(world, canary, epoch, candidate))
    > world.fleet.canaries - own_quorum(world.fleet, candidate)

  claim node.winners.get(epoch - 1) != candidate

  if node.winners.get(epoch - 1) == candidate {
    votes = node.rounds[epoch].facts

    // The quorum would include a canary that was warned, and none of those can have voted.
    counts_overlap(
      canaries,
      canary => was_warned(world, canary, epoch, candidate),
      canary => votes.has(:vote(canary, candidate)),
    )
    prove every canary in 0..world.fleet.canaries {
      if votes.has(:vote(canary, candidate)) { not was_warned(world, canary, epoch, candidate) }
    } by {
      prove every home in world.past {
        if home.id == world.fleet.home(canary) and is_called_off(home.journal, epoch, candidate) {
          knows(home.journal, epoch, :vote(canary, candidate))
        }
      } by {
        no_vote_once_called_off(world, home, node, epoch, canary, candidate)
      }
    }
  }
}

// The canary's home heard that the candidate was called off before it had cast the canary's vote.
spec fn was_warned(world: World, canary: Canary, epoch: Epoch, candidate: Candidate) -> Bool {
  any home in world.past {
    home.id == world.fleet.home(canary)
      and is_called_off(home.journal, epoch, candidate)
      and not knows(home.journal, epoch, :vote(canary, candidate))
  }
}

// A candidate is only dropped if the operator withdrew it, revoked its digest, or gave an
// instruction about a later one for its epoch.
pub proof fn dropped_for_cause(world: World, node: Node, epoch: Epoch, candidate: Candidate) {
  require world.past.has(node), holds(node.rounds, epoch, :dropped(candidate))
  claim is_called_off(world.instructions, epoch, candidate)

  // Some canary refused it, and that canary's home had heard why.
  refusals = node.rounds[epoch].facts
  prove every canary in 0..world.fleet.canaries {
    if refusals.has(:refusal(canary, candidate)) {
      is_called_off(world.instructions, epoch, candidate)
    }
  } by {
    known_at_home(world, node, epoch, canary, candidate)
    rules.refusal_has_cause(
      world.fleet,
      world.nodes[world.fleet.home(canary)].journal,
      epoch,
      canary,
      candidate,
    )
    called_off_by_operator(world, world.fleet.home(canary), epoch, candidate)
  }
}

proof fn called_off_by_operator(world: World, id: NodeId, epoch: Epoch, candidate: Candidate) {
  require id < world.nodes.size
  claim if is_called_off(world.nodes[id].journal, epoch, candidate) {
    is_called_off(world.instructions, epoch, candidate)
  }
}

// A candidate that any node has dropped is never promoted, before or after, by any node.
pub proof fn dropped_is_final(world: World, a: Node, b: Node, epoch: Epoch, candidate: Candidate) {
  require world.past.has(a), world.past.has(b)
  claim not (holds(a.rounds, epoch, :dropped(candidate))
    and holds(b.rounds, epoch, :promoted(candidate)))

  // The refusals and the votes would share a canary, whose home would have cast both.
  if holds(a.rounds, epoch, :dropped(candidate)) and holds(b.rounds, epoch, :promoted(candidate)) {
    refusals = a.rounds[epoch].facts
    votes = b.rounds[epoch].facts
    counts_overlap(
      range_list(0, world.fleet.canaries),
      canary => refusals.has(:refusal(canary, candidate)),
      canary => votes.has(:vote(canary, candidate)),
    )
    prove every canary in 0..world.fleet.canaries {
      not (refusals.has(:refusal(canary, candidate)) and votes.has(:vote(canary, candidate)))
    } by {
      known_at_home(world, a, epoch, canary, candidate)
      known_at_home(world, b, epoch, canary, candidate)
    }
  }
}

proof fn one_winner(
  world: World,
  a: Node,
  b: Node,
  epoch: Epoch,
  first: Candidate,
  second: Candidate,
) {
  require world.past.has(a), holds(a.rounds, epoch, :promoted(first))
  require world.past.has(b), holds(b.rounds, epoch, :promoted(second))
  claim first == second

  first_votes = a.rounds[epoch].facts
  second_votes = b.rounds[epoch].facts

  // The two quorums share a canary.
  counts_overlap(
    range_list(0, world.fleet.canaries),
    canary => first_votes.has(:vote(canary, first)),
    canary => second_votes.has(:vote(canary, second)),
  )

  // Its home only voted for both if it had seen one of them dropped, and that one can't have won.
  prove every canary in 0..world.fleet.canaries {
    if first_votes.has(:vote(canary, first)) and second_votes.has(:vote(canary, second)) {
      first == second
    }
  } by {
    known_at_home(world, a, epoch, canary, first)
    known_at_home(world, b, epoch, canary, second)
    dropped_is_final(world, world.nodes[world.fleet.home(canary)], a, epoch, first)
    dropped_is_final(world, world.nodes[world.fleet.home(canary)], b, epoch, second)
  }
}

proof fn known_at_home(
  world: World,
  node: Node,
  epoch: Epoch,
  canary: Canary,
  candidate: Candidate,
) {
  require world.past.has(node)

  spec home = world.nodes[world.fleet.home(canary)]
  claim if holds(node.rounds, epoch, :vote(canary, candidate)) {
    holds(home.rounds, epoch, :vote(canary, candidate))
  }

  claim if holds(node.rounds, epoch, :refusal(canary, candidate)) {
    holds(home.rounds, epoch, :refusal(canary, candidate))
  }
}
