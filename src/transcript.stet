// The lines that a run prints on standard output.
import io
import ./bans { Ban }
import ./firmware { Baseline, Verdict }
import ./fleet { NodeId, node_name }
import ./node { Entry, Node, Report }
import ./outcome { Outcome }
import ./script { Staging }

// A closed pipe makes this fail, where a print would end the program and leave the nodes' logs
// behind.
pub fn event(tick: Int, text: Str) { io.write_stdout("{"{tick}".pad_start(5)}  {text}\n") }

pub fn staging(tick: Int, staging: Staging, at: NodeId?) {
  quorum = if staging.candidate.quorum is some(count) { " with quorum {count}" } else { "" }
  event(tick, "the operator stages {describe_staging(staging)}{quorum}{place(at)}")
}

pub fn withdrawal(tick: Int, staging: Staging, at: NodeId?) {
  event(tick, "the operator withdraws {describe_staging(staging)}{place(at)}")
}

pub fn ban(tick: Int, ban: Ban, at: NodeId?) {
  match ban {
    :retirement(epoch) => event(tick, "the operator retires epoch {epoch}{place(at)}")
    :revocation(digest) => event(tick, "the operator revokes {digest}{place(at)}")
  }
}

fn place(at: NodeId?) -> Text {
  if at is some(id) { " at {node_name(id)}" } else { "" }
}

pub fn verdict(tick: Int, id: NodeId, report: Report, verdict: Verdict) {
  subject = "{report.device.name()} ({report.measurement}) in epoch {report.epoch}"
  event(tick, "{node_name(id)} judged {subject}: {verdict.word}")
}

// Prints an entry that settles a candidate's fate. The others are only in the log.
pub fn decision(tick: Int, id: NodeId, entry: Entry) {
  :election(epoch, fact) = entry else return
  (:promoted(candidate) | :dropped(candidate)) = fact else return
  verb = if fact is :promoted(_) { "promoted" } else { "dropped" }
  event(tick, "{node_name(id)} {verb} {describe(candidate.baseline)} for epoch {epoch}")
}

pub fn node_state(tick: Int, node: Node, is_up: Bool) {
  baseline = node.baseline(node.epoch()) else panic("a node has reached its own epoch")
  state = if is_up { "is in" } else { "is down, in" }
  var line = "{node_name(node.id)} {state} epoch {node.epoch()} with baseline {describe(baseline)}"
  if node.retired_through() is some(epoch) { line.add("; retired through epoch {epoch}") }
  revoked = node.bans.revoked_digests()
  if not revoked.is_empty() { line.add("; revoked {revoked.sorted().join(" ")}") }
  event(tick, line)
}

pub fn outcome(tick: Int, staging: Staging, outcome: Outcome) {
  event(tick, "candidate {describe_staging(staging)}: {describe_outcome(outcome)}")
}

fn describe_outcome(outcome: Outcome) -> Text {
  match outcome {
    :promoted_and_revoked => "promoted, and revoked"
    :revoked => "revoked"
    :withdrawn_too_late => "promoted, as the withdrawal came too late"
    :withdrawn => "withdrawn"
    :promoted => "promoted"
    :promoted_by_later_twin(quorum) => "promoted by a later staging, with quorum {quorum}"
    :promoted_by_earlier_twin(quorum) => "promoted by an earlier staging, with quorum {quorum}"
    :passed_over(winner) => "passed over for {describe(winner)}"
    :replaced => "replaced by a later candidate"
    :waiting_for_epoch(epoch) => "waiting for epoch {epoch}"
    :waiting_for_votes(votes, needed) => "waiting, with {votes} of the {needed} votes that it needs"
  }
}

fn describe(baseline: Baseline) -> Text { "{baseline.name} ({baseline.digest})" }

fn describe_staging(staging: Staging) -> Text {
  "{describe(staging.candidate.baseline)} for epoch {staging.epoch}"
}
