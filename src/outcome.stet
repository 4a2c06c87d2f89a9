// What became of a candidate by the end of a run. src/transcript.stet has the words for it.
import ./firmware { Baseline }
import ./fleet { Count, Epoch }
import ./node { Node }
import ./script { Staging }

// A candidate gets the first of these that fits. A twin is another staging of the same name and
// digest, which won the epoch with the quorum that's given.
pub type Outcome =
  | promoted_and_revoked
  | revoked
  | withdrawn_too_late
  | withdrawn
  | promoted
  | promoted_by_later_twin(quorum: Count)
  | promoted_by_earlier_twin(quorum: Count)
  | passed_over(winner: Baseline)
  | replaced
  | waiting_for_epoch(Epoch)
  | waiting_for_votes(votes: Int, needed: Count)

// Goes by a node that has settled.
pub fn outcome_of(node: Node, staging: Staging, was_withdrawn: Bool) -> Outcome {
  is_revoked = node.bans.is_revoked(staging.candidate.baseline.digest)
  overrule(is_revoked, was_withdrawn, election_outcome(node, staging))
}

// A revocation comes before a withdrawal, and both come before what the election says. A withdrawal
// hasn't kept a build out if an earlier staging of it has won.
table overrule(is_revoked: Bool, was_withdrawn: Bool, election: Outcome) -> Outcome {
  true  | _     | :promoted                                 => :promoted_and_revoked
  true  | _     | _                                         => :revoked
  false | true  | :promoted or :promoted_by_earlier_twin(_) => :withdrawn_too_late
  false | true  | _                                         => :withdrawn
  false | false | _                                         => election
}

// The outcome of a candidate that was neither revoked nor withdrawn.
fn election_outcome(node: Node, staging: Staging) -> Outcome {
  Staging { epoch, candidate } = staging
  winner = node.winners.get(epoch - 1) else return open_election_outcome(node, staging)
  if winner == candidate { return :promoted }
  if winner.baseline != candidate.baseline { return :passed_over(winner.baseline) }

  quorum = winner.votes_needed(node.fleet)
  if winner.serial > candidate.serial {
    :promoted_by_later_twin(quorum)
  } else {
    :promoted_by_earlier_twin(quorum)
  }
}

// The same, in an epoch that has no winner yet.
fn open_election_outcome(node: Node, staging: Staging) -> Outcome {
  Staging { epoch, candidate } = staging
  if node.knows(:election(epoch, :dropped(candidate))) { return :replaced }
  if epoch > node.epoch() + 1 { return :waiting_for_epoch(epoch - 1) }
  :waiting_for_votes(node.votes(epoch, candidate), candidate.votes_needed(node.fleet))
}

test overrule {
  true, true, :promoted                     => :promoted_and_revoked
  true, true, :promoted_by_earlier_twin(3)  => :revoked
  false, true, :promoted                    => :withdrawn_too_late
  false, true, :promoted_by_earlier_twin(3) => :withdrawn_too_late
  false, true, :promoted_by_later_twin(3)   => :withdrawn
  false, false, :replaced                   => :replaced
}
