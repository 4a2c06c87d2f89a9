// The election of one epoch's baseline, as one node sees it.
//
// A canary's home node casts one ballot for it on each candidate, either a vote or a refusal, and
// never takes it back. Its own quorum of votes promotes the candidate. So many refusals that this
// is out of reach drop it. A canary that has voted can't vote for another candidate until the first
// is dropped, and any two quorums share a canary, so at most one candidate wins.
import ./bans { Bans }
import ./firmware { Baseline, Digest }
import ./fleet { Canary, Count, Fleet, NodeId, is_quorum }

// The operator numbers each staging, so a baseline that's staged again is a new candidate. Its
// quorum, if the staging gave one, goes with it in every ballot, so no node can go by another.
pub data Candidate { serial: Size, baseline: Baseline, quorum: Count? = none }

pub fn Candidate.votes_needed(self, fleet: Fleet) -> Count { @quorum else fleet.quorum }

// Something that stays true once it's true, so it does no harm to hear it late or twice.
pub type Fact =
  | staged(Candidate)
  | withdrawal(Candidate)  // The operator asked to drop it.
  | measured(Canary, Digest)
  | vote(Canary, Candidate)
  | refusal(Canary, Candidate)
  | dropped(Candidate)
  | promoted(Candidate)

// The facts are kept in the order they were recorded, so each comes after its evidence.
pub type Round {
  pub readonly fleet: Fleet,
  pub readonly node: NodeId,
  pub readonly facts: Set<Fact>,

  // These sum up the facts, so that no check has to go through every canary's.
  staged: List<Candidate> = [],
  newest_serial: Size = 0,  // Of any candidate that was staged or withdrawn.
  vote_counts: Map<Candidate, Int> = Map(),
  refusal_counts: Map<Candidate, Int> = Map(),
}
  claim every candidate: Candidate { @staged.has(candidate) == @facts.has(:staged(candidate)) }
  claim every candidate: Candidate {
    if is_named(@facts, candidate) { candidate.serial <= @newest_serial }
  }
  claim @newest_serial == 0 or any candidate: Candidate {
    is_named(@facts, candidate) and candidate.serial == @newest_serial
  }
  claim every candidate: Candidate {
    (@vote_counts.get(candidate) else 0) == vote_count(@fleet, @facts, candidate)
  }
  claim every candidate: Candidate {
    (@refusal_counts.get(candidate) else 0) == refusal_count(@fleet, @facts, candidate)
  }

  // The node only votes for a staged candidate that the canary matched, and never also refuses it.
  claim every canary: Canary, candidate: Candidate {
    if @fleet.home(canary) == @node and @facts.has(:vote(canary, candidate)) {
      @facts.has(:staged(candidate))
        and @facts.has(:measured(canary, candidate.baseline.digest))
        and not @facts.has(:refusal(canary, candidate))
    }
  }

  // It never leaves a canary with votes for two candidates that may still win.
  claim every canary: Canary, a: Candidate, b: Candidate {
    if @fleet.home(canary) == @node
        and @facts.has(:vote(canary, a))
        and @facts.has(:vote(canary, b)) {
      a == b or @facts.has(:dropped(a)) or @facts.has(:dropped(b))
    }
  }

  // It has seen the ballots for each outcome.
  claim every candidate: Candidate {
    if @facts.has(:promoted(candidate)) {
      vote_count(@fleet, @facts, candidate) >= candidate.votes_needed(@fleet)
    }
  }
  claim every candidate: Candidate {
    if @facts.has(:dropped(candidate)) {
      refusal_count(@fleet, @facts, candidate) > @fleet.canaries - candidate.votes_needed(@fleet)
    }
  }
  claim every candidate: Candidate {
    if @facts.has(:promoted(candidate)) or @facts.has(:dropped(candidate)) {
      is_quorum(candidate.votes_needed(@fleet), @fleet.canaries)
    }
  }

// Whether one of the operator's instructions is about this candidate.
spec fn is_named(facts: Set<Fact>, candidate: Candidate) -> Bool {
  facts.has(:staged(candidate)) or facts.has(:withdrawal(candidate))
}

pub spec fn vote_count(fleet: Fleet, facts: Set<Fact>, candidate: Candidate) -> Int {
  range_list(0, fleet.canaries).count(canary => facts.has(:vote(canary, candidate)))
}

pub spec fn refusal_count(fleet: Fleet, facts: Set<Fact>, candidate: Candidate) -> Int {
  range_list(0, fleet.canaries).count(canary => facts.has(:refusal(canary, candidate)))
}

// Whether a node may come up with this fact by itself, without hearing it from anyone.
pub spec fn is_decided_by(fleet: Fleet, node: NodeId, fact: Fact) -> Bool {
  match fact {
    :vote(canary, _) | :refusal(canary, _) => fleet.home(canary) == node
    :dropped(_) | :promoted(_) => true
    :staged(_) | :withdrawal(_) | :measured(_, _) => false
  }
}

pub fn Round.new(fleet: Fleet, node: NodeId) -> Round {
  claim result.fleet == fleet and result.node == node and result.facts.is_empty()

  Round { fleet, node, facts: Set() }
}

// Adds a fact that's new and allowed, and returns whether it did. Nothing else changes a Round, so
// the same rules hold for the node's own decisions, its peers' messages and its disk.
pub fn Round.record(edit self, fact: Fact, bans: Bans) -> Bool {
  claim @fleet == old @fleet and @node == old @node
  claim result == (not (old @facts).has(fact) and (old self).allows(fact, bans))
  claim every other: Fact {
    @facts.has(other) == ((old @facts).has(other) or (result and other == fact))
  }

  if @facts.has(fact) or not @allows(fact, bans) { return false }
  @facts.add(fact)
  match fact {
    :staged(candidate) => {
      @staged.push(candidate)
      @newest_serial = max(@newest_serial, candidate.serial)
    }
    :withdrawal(candidate) => @newest_serial = max(@newest_serial, candidate.serial)
    :vote(canary, candidate) => if canary < @fleet.canaries {
      @vote_counts.increment(candidate)
      proof count_differs_at(
        range_list(0, @fleet.canaries),
        canary,
        c => @facts.has(:vote(c, candidate)),
        c => (old @facts).has(:vote(c, candidate)),
      )
    }
    :refusal(canary, candidate) => if canary < @fleet.canaries {
      @refusal_counts.increment(candidate)
      proof count_differs_at(
        range_list(0, @fleet.canaries),
        canary,
        c => @facts.has(:refusal(c, candidate)),
        c => (old @facts).has(:refusal(c, candidate)),
      )
    }
    :measured(_, _) | :dropped(_) | :promoted(_) => {}
  }

  true
}

pub fn Round.allows(self, fact: Fact, bans: Bans) -> Bool {
  match fact {
    :staged(_) | :withdrawal(_) | :measured(_, _) => true
    :vote(canary, candidate) => not @is_home_of(canary) or @may_vote(canary, candidate, bans)
    :refusal(canary, candidate) => not @is_home_of(canary) or @may_refuse(canary, candidate, bans)
    :dropped(candidate) =>
      @quorum_of(candidate) is some(quorum) and @refusals(candidate) > @fleet.canaries - quorum
    :promoted(candidate) => @quorum_of(candidate) is some(quorum) and @votes(candidate) >= quorum
  }
}

// Returns none if the candidate asks for a number that can't be a quorum. No script stages such a
// one, but a node doesn't take that on trust, since it could give an epoch two winners.
fn Round.quorum_of(self, candidate: Candidate) -> Count? {
  needed = candidate.votes_needed(@fleet)
  if is_quorum(needed, @fleet.canaries) { needed } else { none }
}

fn Round.is_home_of(self, canary: Canary) -> Bool { @fleet.home(canary) == @node }

fn Round.may_vote(self, canary: Canary, candidate: Candidate, bans: Bans) -> Bool {
  @facts.has(:measured(canary, candidate.baseline.digest))
    and @facts.has(:staged(candidate))
    and not @facts.has(:refusal(canary, candidate))
    and not @has_live_vote(canary)
    and not @is_called_off(candidate, bans)
}

fn Round.may_refuse(self, canary: Canary, candidate: Candidate, bans: Bans) -> Bool {
  not @facts.has(:vote(canary, candidate)) and @is_called_off(candidate, bans)
}

// Whether the operator has withdrawn the candidate, revoked its digest or staged a later one. A
// later one's withdrawal shows that it was staged, and may get here first.
fn Round.is_called_off(self, candidate: Candidate, bans: Bans) -> Bool {
  candidate.serial < @newest_serial
    or @facts.has(:withdrawal(candidate))
    or bans.is_revoked(candidate.baseline.digest)
}

pub fn Round.has_staged(self, digest: Digest) -> Bool {
  @staged.any(candidate => candidate.baseline.digest == digest)
}

// Whether one of this node's canaries has voted for a candidate that may still win.
fn Round.has_live_vote(self, canary: Canary) -> Bool {
  @staged.any(held => @facts.has(:vote(canary, held)) and not @facts.has(:dropped(held)))
}

pub fn Round.votes(self, candidate: Candidate) -> Int {
  claim result == vote_count(@fleet, @facts, candidate)

  @vote_counts.get(candidate) else 0
}

fn Round.refusals(self, candidate: Candidate) -> Int {
  claim result == refusal_count(@fleet, @facts, candidate)

  @refusal_counts.get(candidate) else 0
}

// What the node would like to record next. `record` turns down whatever isn't allowed yet, so a
// mistake here could stall an election, but couldn't give it two winners or a wrong one. Without
// `may_elect`, it leaves out votes and promotions, and with `only`, every other canary's ballots.
pub fn Round.proposals(self, bans: Bans, may_elect: Bool, only: Canary? = none) -> List<Fact> {
  claim every fact in result { is_decided_by(@fleet, @node, fact) }
  claim every fact in result { may_elect or fact is :refusal(_, _) | :dropped(_) }

  (first, end) = if only is some(canary) { (canary, canary + 1) } else { (0, @fleet.canaries) }
  var proposals = List<Fact>()
  for candidate in @staged {
    if @facts.has(:dropped(candidate)) { continue }
    is_wanted = not @is_called_off(candidate, bans)
    for canary in first..end {
      if not @is_home_of(canary) { continue }
      if not is_wanted {
        proposals.push(:refusal(canary, candidate))
      } else if may_elect {
        proposals.push(:vote(canary, candidate))
      }
    }

    proposals.push(:dropped(candidate))
    if may_elect { proposals.push(:promoted(candidate)) }
  }

  proposals
}

// A promotion with the votes for it, which is all that another node needs to promote it too.
pub fn Round.notice(self, winner: Candidate) -> List<Fact> {
  claim every fact in result { @facts.has(fact) }

  @facts.keys()
    .filter(fact => fact is :vote(_, candidate) | :promoted(candidate) and candidate == winner)
}
