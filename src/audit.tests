// Real nodes break no rules, so these tests mislead the audit with nodes from separate fleets.
import ./fleet { Count }
import ./samples { match_of, v1, v2, v3 }

const pair = Fleet { nodes: 1, canaries: 2, quorum: 2, first_baseline: v1 }

fn node_with(candidate: Candidate, matches: [Canary]) -> Node {
  var node = Node.new(pair, 0)
  node.take_instructions([:election(1, :staged(candidate))])
  for canary in matches { _ = node.take_report(match_of(canary, candidate)) }
  node
}

// An audit that has seen these candidates staged for epoch 1.
fn audit_with(candidates: [Candidate]) -> Audit {
  var audit = Audit.new(pair)
  for candidate in candidates { audit.see_instruction(:election(1, :staged(candidate))) }

  audit
}

fn Audit.see_matches(edit self, candidate: Candidate, canaries: [Canary]) {
  for canary in canaries {
    @check_verdict(0, match_of(canary, candidate), 0, :unknown_epoch)
  }
}

fn Audit.see_promotion(edit self, candidate: Candidate) {
  @check_entry(node_with(candidate, [0, 1]), :election(1, :promoted(candidate)))
}

test "a second baseline is caught" {
  var audit = audit_with([v2, v3])
  for candidate in [v2, v3] { audit.see_matches(candidate, [0, 1]) }
  for _ in 0..2 { audit.see_promotion(v2) }
  expect audit.see_promotion(v3) fails :two_baselines
}

test "one canary that matches twice isn't a quorum" {
  var audit = audit_with([v2])
  audit.see_matches(v2, [0, 0])
  expect audit.see_promotion(v2) fails :no_quorum
}

test "a wrong verdict is caught" {
  var audit = audit_with([v2])
  report = Report { device: :ordinary("d1"), epoch: 0, measurement: "a1" }
  expect audit.check_verdict(0, report, 0, :pass) succeeds
  expect audit.check_verdict(0, report, 0, each(:drift, :unknown_epoch)) fails :wrong_verdict
  expect audit.check_verdict(
    0,
    Report { ..report, measurement: "b2" },
    0,
    :pass,
  ) fails :wrong_verdict
  expect audit.check_verdict(0, Report { ..report, epoch: 1 }, 0, :pass) fails :wrong_verdict
}

test "a dropped candidate's promotion is caught" {
  var audit = audit_with([v2])
  audit.see_matches(v2, [0, 1])
  audit.see_instruction(:election(1, :withdrawal(v2)))
  audit.check_entry(node_with(v2, []), :election(1, :dropped(v2)))
  expect audit.see_promotion(v2) fails :dropped_winner
}

test "a winner that was only staged for another epoch is caught" {
  var audit = audit_with([v3])
  audit.see_instruction(:election(2, :staged(v2)))
  audit.see_matches(v2, [0, 1])
  expect audit.see_promotion(v2) fails :unstaged_winner
}

test "a drop that the operator didn't bring about is caught" {
  var audit = audit_with([v2, v3])
  node = Node.new(pair, 0)
  expect audit.check_entry(node, :election(1, :dropped(v2))) succeeds
  expect audit.check_entry(node, :election(1, :dropped(v3))) fails :needless_drop
}

test "a forgotten vote is caught" {
  expect check_restart(node_with(v2, [0]), node_with(v2, [0])) succeeds
  expect check_restart(node_with(v2, [0]), node_with(v2, [])) fails :forgetful_restart
}

test "a node that's left behind is caught" {
  var audit = audit_with([v2])
  waiting = node_with(v2, [0])
  audit.see_matches(v2, [0])
  expect audit.check_settled(waiting) succeeds

  audit.see_matches(v2, [1])
  expect audit.check_settled(waiting) fails :stalled
  expect audit.check_settled(Node.new(pair, 0)) fails :stalled  // It never heard of v2.

  audit.see_promotion(v2)
  expect audit.check_settled(Node.new(pair, 0)) fails :stalled
  expect audit.check_settled(node_with(v2, [0, 1])) succeeds
}

// An audit of five canaries, which has seen the candidate staged, and so many of them match it.
fn audit_of_five(usual_quorum: Count, candidate: Candidate, match_count: Size) -> Audit {
  var audit = Audit.new(Fleet { ..pair, canaries: 5, quorum: usual_quorum })
  audit.see_instruction(:election(1, :staged(candidate)))
  audit.see_matches(candidate, List.filled_by(match_count, canary => canary))
  audit
}

test "a candidate is held to its own quorum, and is owed a promotion once it has it" {
  candidate = Candidate { ..v2, quorum: 4 }
  usual_quorum = Count(each(3, 5))
  promotion = Entry.election(1, :promoted(candidate))

  var short = audit_of_five(usual_quorum, candidate, 3)
  expect short.check_settled(Node.new(pair, 0)) succeeds
  expect short.check_entry(node_with(v2, [0, 1]), promotion) fails :no_quorum

  var enough = audit_of_five(usual_quorum, candidate, 4)
  expect enough.check_settled(Node.new(pair, 0)) fails :stalled
  expect enough.check_entry(node_with(v2, [0, 1]), promotion) succeeds
}

test "a winner that has lost its staging's quorum is caught" {
  var audit = audit_of_five(3, Candidate { ..v2, quorum: 5 }, 3)
  expect audit.see_promotion(v2) fails :unstaged_winner
}

test "a node whose baseline isn't the candidate that it promoted is caught" {
  var audit = audit_with([v2, v3])
  audit.see_matches(v2, [0, 1])
  promotion = Entry.election(1, :promoted(v2))
  expect audit.check_entry(node_with(v3, [0, 1]), promotion) fails :two_baselines
}

// The operator gives the ban, and it reaches node 0.
fn Audit.see_ban(edit self, ban: Ban) {
  @see_instruction(:ban(ban))
  @check_entry(Node.new(pair, 0), :ban(ban))
}

// The verdicts that the audit would take from a node, for the first baseline in epoch 0.
fn Audit.allowed_verdicts(edit self, id: NodeId, reached: Epoch) -> List<Verdict> {
  report = Report { device: :ordinary("d1"), epoch: 0, measurement: "a1" }
  var allowed = List<Verdict>()
  for verdict in Verdict.all {
    @check_verdict(id, report, reached, verdict) catch _ { continue }
    allowed.push(verdict)
  }

  allowed
}

test "a verdict has to go by the bans that its own node has heard" {
  var audit = audit_with([])
  expect audit.allowed_verdicts(0, reached: 1) == [:pass]

  audit.see_ban(:retirement(each(0, 5)))
  expect audit.allowed_verdicts(0, reached: 0) == [:pass]
  expect audit.allowed_verdicts(0, reached: 1) == [:retired]

  audit.see_ban(:revocation("a1"))
  expect audit.allowed_verdicts(0, reached: each(0, 1)) == [:revoked]
  expect audit.allowed_verdicts(1, reached: 1) == [:pass]
}

test "a ban that the operator never gave is caught" {
  var audit = audit_with([])
  audit.see_ban(:retirement(1))
  entry = Entry.ban(each(Ban.retirement(2), :revocation("a1")))
  expect audit.check_entry(Node.new(pair, 0), entry) fails :unordered_ban
}

test "a revoked candidate may be dropped, and a new vote for it is caught" {
  var audit = audit_with([v2])
  audit.see_ban(:revocation("b2"))
  node = Node.new(pair, 0)
  expect audit.check_entry(node, :election(1, :dropped(v2))) succeeds
  expect audit.check_entry(node, :election(1, :vote(0, v2))) fails :revoked_vote
}

test "a ban that a node forgets, or never hears, is caught" {
  ban = each(Ban.retirement(0), :revocation("b2"))
  var audit = audit_with([]), informed = Node.new(pair, 0)
  audit.see_ban(ban)
  informed.take_instructions([:ban(ban)])
  expect audit.check_settled(informed) succeeds
  expect audit.check_settled(Node.new(pair, 0)) fails :stalled
  expect check_restart(informed, Node.new(pair, 0)) fails :forgetful_restart
}

test "a vote or a verdict is caught until the node knows each instruction that it was given" {
  entry = each(
    Entry.election(1, :withdrawal(v2)),
    :election(2, :staged(v3)),
    :ban(:retirement(0)),
    :ban(:revocation("ff")),
  )
  vote = Entry.election(1, :vote(0, v2))
  node = node_with(v2, [])
  var audit = audit_with([v2])
  audit.see_instruction(entry)
  audit.see_recipient(node, entry)
  expect audit.check_entry(node, vote) fails :hasty_node
  expect audit.allowed_verdicts(0, reached: 0).is_empty()
  expect audit.allowed_verdicts(1, reached: 0) == [:pass]

  audit.check_entry(node, entry)
  expect audit.check_entry(node, vote) succeeds
  expect audit.allowed_verdicts(0, reached: 0) == [:pass]
}
