// The rules that each collector node follows, with no disk, network or clock.
import ./bans { Ban, Bans }
import ./firmware { Baseline, Digest, Verdict }
import ./fleet { Canary, Epoch, Fleet, NodeId, canary_name }
import ./round { Candidate, Fact, Round, is_decided_by }
import ./rules { is_called_off, is_covered, is_lawful, knows_ban, may_follow, promotion_count }

// Something that a node knows: a fact of one epoch's election, or a ban, which is in none.
pub type Entry = election(Epoch, Fact) | ban(Ban)

// What the operator can tell a node.
pub type Instruction = Entry where it.is_instruction()

pub fn Entry.is_instruction(self) -> Bool {
  self is :election(_, :staged(_) | :withdrawal(_)) | :ban(_)
}

// `reached` is the sender's epoch, which tells the receiver what notices the sender lacks.
pub data Message { from: NodeId, reached: Epoch, entries: List<Entry> }

pub type Device = canary(Canary) | ordinary(Text)
pub data Report { device: Device, epoch: Epoch, measurement: Digest }

pub fn Device.name(self) -> Text {
  match self {
    :canary(canary) => canary_name(canary)
    :ordinary(name) => name
  }
}

pub type Node {
  pub readonly fleet: Fleet,
  pub readonly id: NodeId,
  pub readonly journal: List<Entry> = [],  // All that the node knows, in the order it learned it.
  pub readonly winners: List<Candidate> = [],  // Those of epoch 1, epoch 2 and so on.
  pub readonly rounds: Map<Epoch, Round> = Map(),
  pub readonly bans: Bans = Bans.new(),
}
  claim every _, round in @rounds { round.fleet == @fleet and round.node == @id }
  claim every epoch: Epoch, fact: Fact {
    @journal.has(:election(epoch, fact)) == holds(@rounds, epoch, fact)
  }
  claim every ban: Ban { @journal.has(:ban(ban)) == @bans.heard.has(ban) }

  // The winners are exactly the promotions that it knows of.
  claim every at, winner in @winners { holds(@rounds, at + 1, :promoted(winner)) }
  claim every epoch: Epoch, candidate: Candidate {
    if holds(@rounds, epoch, :promoted(candidate)) {
      1 <= epoch <= @winners.size and @winners[epoch - 1] == candidate
    }
  }
  claim @winners.size == promotion_count(@journal)

  claim is_lawful(@fleet, @id, @journal)

pub spec fn holds(rounds: Map<Epoch, Round>, epoch: Epoch, fact: Fact) -> Bool {
  rounds.get(epoch) is some(round) and round.facts.has(fact)
}

// The node has forgotten nothing, and has made nothing up: what's new was heard, or was its to
// decide.
pub spec fn Node.grew_from(self, before: Node, heard: [Entry]) -> Bool {
  @fleet == before.fleet
    and @id == before.id
    and before.journal.is_prefix_of(@journal)
    and every entry in before.journal { @journal.has(entry) }
    and every entry in @journal {
      before.journal.has(entry)
        or heard.has(entry)
        or (entry is :election(_, fact) and is_decided_by(@fleet, @id, fact))
    }
}

// The node has taken in each of the operator's instructions among these, unless it came too late.
pub spec fn Node.has_heard(self, entries: [Entry]) -> Bool {
  every entry in entries {
    if is_timely_instruction(entry, @winners.size) { @journal.has(entry) }
  }
}

// An instruction is only too late if it's about an election that's over.
spec fn is_timely_instruction(entry: Entry, reached: Int) -> Bool {
  entry.is_instruction() and not (entry is :election(epoch, _) and epoch <= reached)
}

pub fn Node.new(fleet: Fleet, id: NodeId) -> Node {
  claim result.fleet == fleet and result.id == id and result.journal.is_empty()

  Node { fleet, id }
}

// Rebuilds a node from its journal. Returns none for a journal that the rules don't allow.
pub fn Node.restore(fleet: Fleet, id: NodeId, journal: [Entry]) -> Node? {
  claim if result is some(node) {
    node.fleet == fleet
      and node.id == id
      and every entry: Entry { node.journal.has(entry) == journal.has(entry) }
  }

  claim if is_lawful(fleet, id, journal) { result is some(node) and node.journal == journal }

  var node = Node.new(fleet, id)
  for at, entry in journal {
    invariant every seen: Entry { node.journal.has(seen) == journal[..at].has(seen) }
    invariant if is_lawful(fleet, id, journal) { node.journal == journal[..at] }

    if not node.knows(entry) and not node.record(entry) { return none }
  }

  node
}

// A node's own journal is never turned down, and gives it back the same baselines.
pub proof fn own_journal_restores(node: Node) {
  claim Node.restore(node.fleet, node.id, node.journal) is some(restored)
    and restored.journal == node.journal
    and restored.winners == node.winners
}

pub fn Node.epoch(self) -> Epoch { @winners.size }

pub fn Node.knows(self, entry: Entry) -> Bool {
  match entry {
    :election(epoch, fact) => @rounds.get(epoch) is some(round) and round.facts.has(fact)
    :ban(ban) => @bans.heard.has(ban)
  }
}

pub fn Node.votes(self, epoch: Epoch, candidate: Candidate) -> Int {
  if @rounds.get(epoch) is some(round) { round.votes(candidate) } else { 0 }
}

// Returns none for an epoch that the node hasn't reached.
pub fn Node.baseline(self, epoch: Epoch) -> Baseline? {
  claim if epoch == 0 { result == @fleet.first_baseline }

  if epoch == 0 { @fleet.first_baseline } else { @winners.get(epoch - 1)?.baseline }
}

// The highest epoch that's retired here. So is every earlier one.
pub fn Node.retired_through(self) -> Epoch? {
  claim every epoch: Epoch {
    (result is some(highest) and epoch <= highest) == @has_retired(epoch)
  }

  @bans.retired_through(@epoch())
}

pub spec fn Node.has_retired(self, epoch: Epoch) -> Bool {
  epoch < @winners.size and is_covered(@journal, epoch)
}

pub spec fn Node.has_revoked(self, digest: Digest) -> Bool {
  knows_ban(@journal, :revocation(digest))
}

pub fn Node.judge(self, report: Report) -> Verdict {
  claim (result is :unknown_epoch) == (report.epoch > @epoch())
  claim (result is :pass | :retired | :revoked)
    == (@baseline(report.epoch) is some(baseline) and baseline.digest == report.measurement)
  claim if result is :pass | :retired | :revoked {
    (result is :revoked) == @has_revoked(report.measurement)
  }

  claim if result is :pass | :retired { (result is :retired) == @has_retired(report.epoch) }

  baseline = @baseline(report.epoch) else return :unknown_epoch
  verdict = firmware.compare(report.measurement, baseline)
  if verdict is not :pass { return verdict }
  if @bans.is_revoked(report.measurement) { return :revoked }
  if @retired_through() is some(highest) and report.epoch <= highest { :retired } else { :pass }
}

// Judges a report. If it's a canary's, it also counts toward the epoch that it's tagged with.
pub fn Node.take_report(edit self, report: Report) -> Verdict {
  claim result == (old self).judge(report)
  claim match report.device {
    :canary(canary) =>
      @grew_from(old self, [:election(report.epoch, :measured(canary, report.measurement))])
    :ordinary(_) => identical(self, old self)
  }

  verdict = @judge(report)
  :canary(canary) = report.device else return verdict
  if not @record(:election(report.epoch, :measured(canary, report.measurement))) { return verdict }

  // A measurement only bears on its own canary's ballot, unless that ends the election.
  reached = @epoch()
  _ = @record_proposals(report.epoch, only: canary)
  if @epoch() > reached { @advance_epochs() }
  verdict
}

// Follows the operator's instructions in turn, but holds back its votes until it has the last,
// which may call off a candidate that an earlier one staged.
pub fn Node.take_instructions(edit self, instructions: [Instruction]) {
  claim @grew_from(old self, instructions)
  claim @has_heard(instructions)

  // Each new vote comes after all the instructions, but for those about an epoch that was over.
  claim every at, entry in @journal {
    if entry is :election(_, :vote(_, _)) and not (old @journal).has(entry) {
      every instruction in instructions {
        if is_timely_instruction(instruction, old @winners.size) { @journal[..at].has(instruction) }
      }
    }
  }

  // So none is for a candidate that they withdraw, replace or revoke.
  claim every entry in @journal {
    if entry is :election(epoch, :vote(_, candidate))
        and is_called_off(instructions, epoch, candidate) {
      (old @journal).has(entry)
    }
  }

  // Nothing can overrule the last, so its refusals, drops and votes are all decided together.
  last = instructions.last() else return
  held_back = @take_without_voting(instructions[..instructions.size - 1])
  var changed = @record_news([last])
  changed.add_all(held_back)
  spec informed = @journal
  @decide_elections(changed)

  prove every entry in @journal {
    if entry is :election(epoch, :vote(_, candidate))
        and is_called_off(instructions, epoch, candidate) {
      informed.has(entry)
    }
  } by {
    if entry is :election(epoch, :vote(canary, candidate)) and @fleet.home(canary) == @id {
      rules.no_vote_against(@fleet, instructions, informed, @journal, epoch, canary, candidate)
    }
  }
}

// Refuses and drops what each instruction calls off before it goes on to the next, so candidates
// are dropped in the order that they were called off. Returns the epochs in which it may have held
// back a vote, which can only be the next one.
fn Node.take_without_voting(edit self, instructions: [Instruction]) -> Set<Epoch> {
  claim @grew_from(old self, instructions)
  claim @has_heard(instructions)
  claim @has_held_back_since(old self)

  var held_back = Set<Epoch>()
  for at, instruction in instructions {
    invariant @grew_from(old self, instructions) and @has_heard(instructions[..at])

    changed = @record_news([instruction])
    for epoch in changed {
      while @record_proposals(epoch, may_elect: false) {}
      if epoch == @epoch() + 1 { held_back.add(epoch) }
    }
  }

  held_back
}

// The node has no new vote or promotion.
spec fn Node.has_held_back_since(self, before: Node) -> Bool {
  @winners.size == before.winners.size and every entry in @journal {
    if entry is :election(_, :vote(_, _) | :promoted(_)) { before.journal.has(entry) }
  }
}

// Records what's new, and decides nothing. Returns the epochs whose elections that bears on.
fn Node.record_news(edit self, entries: [Entry]) -> Set<Epoch> {
  claim @grew_from(old self, entries)
  claim @has_heard(entries)
  claim @winners.size >= old @winners.size
  claim if every entry in entries { entry is not :election(_, :vote(_, _) | :promoted(_)) } {
    @has_held_back_since(old self)
  }

  var changed = Set<Epoch>()
  for at, entry in entries {
    // The prover can do without this, but takes far longer.
    invariant @grew_from(old self, entries) and @has_heard(entries[..at])

    if not @record(entry) { continue }
    match entry {
      :election(epoch, _) => changed.add(epoch)
      :ban(:revocation(digest)) => changed.extend(@open_elections_with(digest))
      :ban(:retirement(_)) => {}
    }
  }

  changed
}

fn Node.open_elections_with(self, digest: Digest) -> List<Epoch> {
  @rounds.keys().filter(epoch => epoch > @epoch() and @rounds[epoch].has_staged(digest))
}

// Casts every ballot, and makes every drop and promotion, that follows from a change to these
// epochs' elections.
fn Node.decide_elections(edit self, epochs: Set<Epoch>) {
  claim @grew_from(old self, [])
  claim @winners.size >= old @winners.size

  for epoch in epochs {
    while @record_proposals(epoch) {}
  }

  if not epochs.is_empty() { @advance_epochs() }
}

// Moves on by as many epochs as it can. Each promotion opens the next election, whose evidence may
// be here already.
fn Node.advance_epochs(edit self) {
  claim @grew_from(old self, [])
  claim @winners.size >= old @winners.size

  while @record_proposals(@epoch() + 1) {}
}

// Goes once through one election's proposals. Returns whether it recorded any, which may allow
// more.
fn Node.record_proposals(
  edit self,
  epoch: Epoch,
  may_elect: Bool = true,
  only: Canary? = none,
) -> Bool {
  claim @grew_from(old self, [])
  claim @winners.size >= old @winners.size
  claim if not may_elect { @has_held_back_since(old self) }

  round = @rounds.get(epoch) else return false
  proposals = round.proposals(@bans, may_elect: may_elect and epoch == @epoch() + 1, only: only)
  var has_changed = false
  for fact in proposals {
    if @record(:election(epoch, fact)) { has_changed = true }
  }

  has_changed
}

// Adds an entry that's new and allowed, and returns whether it did. The elections of the epochs
// that the node has reached are closed, and it reaches them in order.
fn Node.record(edit self, entry: Entry) -> Bool {
  claim @fleet == old @fleet and @id == old @id
  claim @winners.size >= old @winners.size
  claim if is_timely_instruction(entry, @winners.size) { @journal.has(entry) }

  claim result == may_follow(@fleet, @id, old @journal, entry)
  claim @journal == if result { old @journal + [entry] } else { old @journal }

  match entry {
    :election(epoch, fact) => {
      if epoch <= @epoch() { return false }
      if fact is :promoted(_) and epoch != @epoch() + 1 { return false }

      edit round = @rounds.get_or_insert_by(epoch, () => Round.new(@fleet, @id))
      proof rules.round_agrees(round, @bans, @journal, epoch, fact)
      if not round.record(fact, @bans) { return false }
      if fact is :promoted(winner) { @winners.push(winner) }
    }
    :ban(ban) => if not @bans.add(ban) { return false }
  }

  @journal.push(entry)
  true
}

// The message has every ban that the node knows.
spec fn Node.shares_bans(self, message: Message) -> Bool {
  every ban: Ban {
    if knows_ban(@journal, ban) { knows_ban(message.entries, ban) }
  }
}

// Every ban, and all that the node knows of the open elections. It's sent again and again, so
// nothing has to be acknowledged, and a restart has no conversation to resume.
pub fn Node.gossip(self) -> Message {
  claim result.from == @id
  claim every entry in result.entries { @journal.has(entry) }
  claim @shares_bans(result)

  var entries = @bans.heard.map(ban => Entry.ban(ban))
  for epoch, round in @rounds {
    invariant every entry in entries { @journal.has(entry) }

    if epoch <= @epoch() { continue }
    for fact in round.facts {
      invariant every entry in entries { @journal.has(entry) }

      entries.push(:election(epoch, fact))
    }
  }

  Message { from: @id, reached: @epoch(), entries }
}

// Learns from a peer's message. If the peer is behind, returns the promotion notices that it lacks.
pub fn Node.receive(edit self, message: Message) -> Message? {
  claim @grew_from(old self, message.entries)
  claim @has_heard(message.entries)
  claim if result is some(notices) {
    notices.from == @id and every entry in notices.entries { @journal.has(entry) }
  }

  claim if result is some(notices) { @shares_bans(notices) }

  changed = @record_news(message.entries)
  @decide_elections(changed)
  if message.reached < @epoch() { @notices_after(message.reached) } else { none }
}

// The bans go too, or the peer would pass a baseline that this node knows better than to trust.
fn Node.notices_after(self, reached: Epoch) -> Message {
  claim result.from == @id
  claim every entry in result.entries { @journal.has(entry) }
  claim @shares_bans(result)

  var entries = @bans.heard.map(ban => Entry.ban(ban))
  for at in reached..@epoch() {
    epoch = at + 1
    round = @rounds.get(epoch) else panic("each winner came from its epoch's round")
    for fact in round.notice(@winners[at]) { entries.push(:election(epoch, fact)) }
  }

  Message { from: @id, reached: @epoch(), entries }
}
