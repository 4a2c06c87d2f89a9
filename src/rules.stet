// What a node's journal may hold, stated apart from the code that enforces it. Only claims use
// this.
import ./bans { Ban, Bans }
import ./fleet { Canary, Epoch, Fleet, NodeId }
import ./node { Entry }
import ./round { Candidate, Fact, Round }

// Each entry was allowed by those before it.
pub spec fn is_lawful(fleet: Fleet, id: NodeId, journal: [Entry]) -> Bool {
  every at, entry in journal { may_follow(fleet, id, journal[..at], entry) }
}

// Whether node `id` may add the entry to a journal that has `known` in it.
pub spec fn may_follow(fleet: Fleet, id: NodeId, known: [Entry], entry: Entry) -> Bool {
  opaque

  :election(epoch, fact) = entry else return not known.has(entry)
  epoch > promotion_count(known)
    and (fact is not :promoted(_) or epoch == promotion_count(known) + 1)
    and not known.has(entry)
    and has_grounds(fleet, id, known, epoch, fact)
}

pub spec fn promotion_count(journal: [Entry]) -> Int {
  journal.count(entry => entry is :election(_, :promoted(_)))
}

spec fn has_grounds(fleet: Fleet, id: NodeId, known: [Entry], epoch: Epoch, fact: Fact) -> Bool {
  opaque

  match fact {
    :staged(_) | :withdrawal(_) | :measured(_, _) => true
    :vote(canary, candidate) =>
      fleet.home(canary) != id or may_vote(known, epoch, canary, candidate)
    :refusal(canary, candidate) =>
      fleet.home(canary) != id or may_refuse(known, epoch, canary, candidate)
    :dropped(candidate) => has_sound_quorum(fleet, candidate)
      and range_list(0, fleet.canaries)
          .count(canary => knows(known, epoch, :refusal(canary, candidate)))
        > fleet.canaries - own_quorum(fleet, candidate)
    :promoted(candidate) => has_sound_quorum(fleet, candidate)
      and range_list(0, fleet.canaries)
          .count(canary => knows(known, epoch, :vote(canary, candidate)))
        >= own_quorum(fleet, candidate)
  }
}

// The one that the staging gave takes the place of the fleet's, whether it's higher or lower.
pub spec fn own_quorum(fleet: Fleet, candidate: Candidate) -> Int {
  if candidate.quorum is some(given) { given } else { fleet.quorum }
}

spec fn has_sound_quorum(fleet: Fleet, candidate: Candidate) -> Bool {
  2 * own_quorum(fleet, candidate) > fleet.canaries
    and own_quorum(fleet, candidate) <= fleet.canaries
}

spec fn may_vote(known: [Entry], epoch: Epoch, canary: Canary, candidate: Candidate) -> Bool {
  knows(known, epoch, :staged(candidate))
    and knows(known, epoch, :measured(canary, candidate.baseline.digest))
    and not knows(known, epoch, :refusal(canary, candidate))
    and not is_called_off(known, epoch, candidate)
    and every held: Candidate {
      if knows(known, epoch, :vote(canary, held)) { knows(known, epoch, :dropped(held)) }
    }
}

spec fn may_refuse(known: [Entry], epoch: Epoch, canary: Canary, candidate: Candidate) -> Bool {
  is_called_off(known, epoch, candidate) and not knows(known, epoch, :vote(canary, candidate))
}

// The candidate was withdrawn, its digest was revoked, or there is word of a later one for its
// epoch.
pub spec fn is_called_off(known: [Entry], epoch: Epoch, candidate: Candidate) -> Bool {
  knows(known, epoch, :withdrawal(candidate))
    or knows_ban(known, :revocation(candidate.baseline.digest))
    or any later: Candidate {
      later.serial > candidate.serial
        and (knows(known, epoch, :staged(later)) or knows(known, epoch, :withdrawal(later)))
    }
}

pub spec fn knows(known: [Entry], epoch: Epoch, fact: Fact) -> Bool {
  known.has(:election(epoch, fact))
}

pub spec fn knows_ban(known: [Entry], ban: Ban) -> Bool { known.has(:ban(ban)) }

// There is a retirement that covers the epoch.
pub spec fn is_covered(known: [Entry], epoch: Epoch) -> Bool {
  any last: Epoch { epoch <= last and knows_ban(known, :retirement(last)) }
}

// A round that holds one epoch's part of a journal allows just what these rules do.
pub proof fn round_agrees(round: Round, bans: Bans, known: [Entry], epoch: Epoch, fact: Fact) {
  require every other: Fact { round.facts.has(other) == knows(known, epoch, other) }
  require every ban: Ban { bans.heard.has(ban) == knows_ban(known, ban) }
  claim round.allows(fact, bans) == has_grounds(round.fleet, round.node, known, epoch, fact) by {
    cases fact
  }
}

// A journal that goes on from one in which a candidate is called off has no new vote of its node's
// for that candidate.
pub proof fn no_later_vote(
  fleet: Fleet,
  known: [Entry],
  journal: [Entry],
  epoch: Epoch,
  canary: Canary,
  candidate: Candidate,
) {
  require is_lawful(fleet, fleet.home(canary), journal), known.is_prefix_of(journal)
  require is_called_off(known, epoch, candidate)

  spec vote = Entry.election(epoch, :vote(canary, candidate))
  claim if journal.has(vote) { known.has(vote) }

  if journal.find(vote) is some(at) and at >= known.size {
    prove is_called_off(journal[..at], epoch, candidate)
  }
}

// The same goes for a candidate that the instructions call off, once the node has them all but
// those that came too late.
pub proof fn no_vote_against(
  fleet: Fleet,
  instructions: [Entry],
  known: [Entry],
  journal: [Entry],
  epoch: Epoch,
  canary: Canary,
  candidate: Candidate,
) {
  require is_lawful(fleet, fleet.home(canary), journal), known.is_prefix_of(journal)
  require every entry in instructions {
    if entry is :election(its_epoch, :staged(_) | :withdrawal(_))
        and its_epoch > promotion_count(known) {
      known.has(entry)
    }
  }

  require every ban: Ban {
    if knows_ban(instructions, ban) { knows_ban(known, ban) }
  }

  spec vote = Entry.election(epoch, :vote(canary, candidate))
  claim if journal.has(vote) and is_called_off(instructions, epoch, candidate) { known.has(vote) }

  if journal.find(vote) is some(at)
      and at >= known.size
      and is_called_off(instructions, epoch, candidate) {
    no_later_vote(fleet, known, journal, epoch, canary, candidate)
  }
}

// A node only refuses a candidate that it knows to be called off.
pub proof fn refusal_has_cause(
  fleet: Fleet,
  journal: [Entry],
  epoch: Epoch,
  canary: Canary,
  candidate: Candidate,
) {
  spec refusal = Entry.election(epoch, :refusal(canary, candidate))

  require is_lawful(fleet, fleet.home(canary), journal), journal.has(refusal)

  claim is_called_off(journal, epoch, candidate)

  if journal.find(refusal) is some(at) {
    prove may_follow(fleet, fleet.home(canary), journal[..at], refusal)
  }
}
