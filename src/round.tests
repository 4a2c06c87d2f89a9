import ./bans { Ban }
import ./samples { five_canaries, v2, v3 }

const no_bans = Bans.new()

// Node 0's round, which is home to canaries 0 and 3.
fn round_with(facts: [Fact]) -> Round {
  var round = Round.new(five_canaries, 0)
  for fact in facts { expect round.record(fact, no_bans) }
  round
}

test "a canary only votes for what it measured" {
  round = round_with([:staged(v2), :measured(0, "b2")])
  expect round.allows(:vote(0, v2), no_bans)
  expect not round_with([:staged(v3), :measured(0, "b2")]).allows(:vote(0, v3), no_bans)
  expect not round.allows(:vote(3, v2), no_bans)
}

test "a canary only votes for what was staged" {
  round = round_with([:staged(v2), :measured(0, "b2")])
  expect round.allows(:vote(0, v2), no_bans)
  expect not round.allows(:vote(0, Candidate { ..v2, serial: 9 }), no_bans)
}

test "a candidate that's withdrawn or replaced gets no more votes" {
  var round = round_with([:staged(v2), :measured(0, "b2")])
  expect round.record(each(Fact.withdrawal(v2), :staged(v3), :withdrawal(v3)), no_bans)
  expect not round.allows(:vote(0, v2), no_bans)
}

test "a candidate whose digest is revoked gets refusals and no more votes" {
  round = round_with([:staged(v2), :measured(0, "b2")])
  var bans = Bans.new()
  for ban in [Ban.retirement(1), :revocation("c3")] { expect bans.add(ban) }
  expect round.allows(:vote(0, v2), bans) and not round.allows(:refusal(0, v2), bans)

  expect bans.add(:revocation("b2"))
  expect round.allows(:refusal(0, v2), bans) and not round.allows(:vote(0, v2), bans)
}

test "a ballot is never taken back" {
  matched: List<Fact> = [:staged(v2), :measured(0, "b2")]
  expect not round_with(matched + [:vote(0, v2), :withdrawal(v2)]).allows(:refusal(0, v2), no_bans)
  expect not round_with(matched + [:withdrawal(v2), :refusal(0, v2)]).allows(:vote(0, v2), no_bans)
}

test "a candidate can't be refused until it's withdrawn or replaced" {
  earlier = Candidate { ..v3, serial: 0 }
  var round = round_with([:staged(earlier), :staged(v2), :withdrawal(earlier)])
  expect not round.allows(:refusal(0, v2), no_bans)
  expect round.record(each(Fact.withdrawal(v2), :staged(v3), :withdrawal(v3)), no_bans)
  expect round.allows(:refusal(0, v2), no_bans)
}

test "a canary votes again only once its first choice is dropped" {
  var round = round_with([:staged(v2), :measured(0, "b2"), :measured(0, "c3"), :vote(0, v2)])
  expect round.record(:staged(v3), no_bans)
  for canary in [1, 2, 4] {
    expect not round.record(:dropped(v2), no_bans)
    expect not round.record(:vote(0, v3), no_bans)
    expect round.record(:refusal(canary, v2), no_bans)
  }

  expect round.record(:dropped(v2), no_bans)
  expect round.record(:vote(0, v3), no_bans)
}

test "a promotion takes a quorum of different canaries, for the same candidate" {
  var round = round_with([:vote(1, v2), :vote(2, v2), :vote(4, v3), :vote(5, v2)])
  expect not round.record(:vote(2, v2), no_bans)
  expect not round.record(:promoted(v2), no_bans)

  expect round.record(:vote(4, v2), no_bans)
  expect round.record(:promoted(v2), no_bans)
}

// Records the same ballot for one canary after another, and returns how many the outcome took.
fn ballots_until(outcome: Fact, fleet: Fleet, candidate: Candidate) -> Int? {
  var round = Round.new(fleet, 0)
  expect round.record(:staged(candidate), no_bans)
  if outcome is :dropped(_) { expect round.record(:withdrawal(candidate), no_bans) }
  for canary in 0..fleet.canaries {
    if round.allows(outcome, no_bans) { return canary }
    expect round.record(:measured(canary, candidate.baseline.digest), no_bans)
    ballot: Fact = if outcome is :dropped(_) {
      :refusal(canary, candidate)
    } else {
      :vote(canary, candidate)
    }

    expect round.record(ballot, no_bans)
  }

  if round.allows(outcome, no_bans) { fleet.canaries } else { none }
}

test "a candidate's own quorum decides both outcomes, whatever the fleet's is" {
  fleet = Fleet { ..five_canaries, quorum: each(3, 4, 5) }
  (quorum, refusals) = each((Count(3), 3), (4, 2), (5, 1))
  candidate = Candidate { ..v2, quorum }
  expect ballots_until(:promoted(candidate), fleet, candidate) == quorum
  expect ballots_until(:dropped(candidate), fleet, candidate) == refusals
}

test "a number that can't be a quorum decides nothing" {
  candidate = Candidate { ..v2, quorum: Count(each(1, 2, 6)) }
  outcome = each(Fact.promoted(candidate), :dropped(candidate))
  expect ballots_until(outcome, five_canaries, candidate) is none
}

test "a node proposes votes for its own canaries, and only in the next epoch" {
  round = round_with([:staged(v2)])
  expect round.proposals(no_bans, true) == [:vote(0, v2), :vote(3, v2), :dropped(v2), :promoted(v2)]
  expect round.proposals(no_bans, false) == [:dropped(v2)]
}

test "a candidate that's withdrawn or replaced is refused" {
  round = round_with([each(Fact.withdrawal(v2), :staged(v3), :withdrawal(v3)), :staged(v2)])
  proposals = round.proposals(no_bans, each(true, false))
  expect proposals.has(:refusal(0, v2)) and proposals.has(:refusal(3, v2))
  expect not proposals.has(:vote(0, v2))
}

test "a notice has the winner's votes, and then its promotion" {
  round = round_with([:vote(1, v2), :vote(2, v3), :vote(1, v3), :vote(4, v3), :promoted(v3)])
  expect round.notice(v3) == [:vote(2, v3), :vote(1, v3), :vote(4, v3), :promoted(v3)]
}
