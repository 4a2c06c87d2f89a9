// The proofs would hold for nodes that never promoted anything. This tests that they do, however
// badly things went before.
import random
import ./firmware { Verdict }
import ./fleet { Count }
import ./samples { v1 }

type FewNodes = Int where 1 <= it <= 4
type FewCanaries = Int where 1 <= it <= 5

fn candidate_numbered(serial: Size) -> Candidate {
  digest = firmware.parse_digest("{serial}") else panic("decimal digits are hex digits")
  Candidate { serial, baseline: Baseline { name: "v{serial}", digest } }
}

// A staging gives any quorum that the fleet allows, or none.
fn World.draw_candidate(self, edit rng: random.Rng, serial: Size) -> Candidate {
  quorum = Count(rng.between(@fleet.canaries / 2 + 1, @fleet.canaries))
  Candidate { ..candidate_numbered(serial), quorum: if rng.chance(0.5) { quorum } else { none } }
}

fn World.stage(edit self, id: NodeId, epoch: Epoch, candidate: Candidate) {
  @instruct(id, [:election(epoch, :staged(candidate))])
}

fn World.withdraw(edit self, id: NodeId, epoch: Epoch, candidate: Candidate) {
  @instruct(id, [:election(epoch, :withdrawal(candidate))])
}

fn World.ban(edit self, id: NodeId, ban: Ban) { @instruct(id, [:ban(ban)]) }

fn World.report_match(edit self, id: NodeId, canary: Canary, epoch: Epoch, candidate: Candidate) {
  @report(id, Report { device: :canary(canary), epoch, measurement: candidate.baseline.digest })
}

// How the node would judge each of the first three candidates, in each epoch.
fn Node.verdicts(self) -> List<Verdict> {
  [0, 1, 2].flat_map(epoch => [0, 1, 2].map(serial => {
    measurement = if epoch == 0 { v1.digest } else { candidate_numbered(serial).baseline.digest }
    @judge(Report { device: :ordinary("d1"), epoch, measurement })
  }))
}

// Three candidates compete for two epochs, and even the oldest messages may still arrive.
fn World.take_random_step(edit self, edit rng: random.Rng, rivals: [Candidate]) {
  id = rng.below(@fleet.nodes)
  epoch = rng.between(1, 2)
  candidate = rivals[rng.below(3)]
  match rng.below(21) {
    0..=1 => @stage(id, epoch, candidate)
    2 => @withdraw(id, epoch, candidate)
    3 => @crash_and_restart(id)
    4..=12 => @report_match(id, rng.below(@fleet.canaries), epoch, candidate)
    13..=15 => @gossip(id)
    20 => @ban(
      id,
      if rng.chance(0.5) { :retirement(epoch - 1) } else { :revocation(candidate.baseline.digest) },
    )
    else => if not @sent.is_empty() { @deliver(id, rng.below(@sent.size)) }
  }
}

// Has every node gossip to every other, and delivers the answers, until none learns anything.
fn World.settle(edit self) {
  loop {
    known_count = @nodes.sum(node => node.journal.size)
    for from in 0..@fleet.nodes {
      gossip_index = @sent.size
      @gossip(from)
      for to in 0..@fleet.nodes { @deliver(to, gossip_index) }
      for answer_index in gossip_index + 1..@sent.size { @deliver(from, answer_index) }
    }

    if @nodes.sum(node => node.journal.size) == known_count { return }
  }
}

test "after any history, the nodes agree, and a new candidate that a quorum matches is promoted" (
  seed: u64,
  nodes: FewNodes,
  canaries: FewCanaries,
  is_unanimous: Bool,
) {
  set_time_limit(120s)
  quorum = if is_unanimous { canaries } else { canaries / 2 + 1 }
  var world = World.new(Fleet { nodes, canaries, quorum, first_baseline: v1 })
  var rng = random.new(seed)
  rivals = List.filled_by(3, serial => world.draw_candidate(edit rng, serial))
  for _ in 0..rng.below(120) { world.take_random_step(edit rng, rivals) }
  world.settle()
  winners = world.nodes[0].winners
  expect world.nodes.all(node => node.winners == winners)
  expect world.nodes.all(node => node.verdicts() == world.nodes[0].verdicts())

  epoch = winners.size + 1
  fresh = world.draw_candidate(edit rng, 3)
  world.stage(rng.below(nodes), epoch, fresh)
  for canary in rng.sample(List.filled_by(canaries, canary => canary), fresh.quorum else quorum) {
    world.report_match(rng.below(nodes), canary, epoch, fresh)
  }

  world.settle()
  for id in 0..nodes { world.crash_and_restart(id) }
  expect world.nodes.all(node => node.winners.first_items(epoch) == winners + [fresh])
}
