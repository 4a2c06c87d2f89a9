// The lines that a run prints on standard output.
import io
import ./bans { Ban }
import ./firmware { Baseline, Verdict }
import ./fleet { NodeId, node_name }
import ./node { Entry, Node, Report }
import ./script { Staging }

// A closed pipe makes this fail, where a print would end the program and leave the nodes' logs
// behind.
pub fn event(tick: Int, text: Str) { io.write_stdout("{"{tick}".pad_start(5)}  {text}\n") }

pub fn staging(tick: Int, staging: Staging, at: NodeId?) {
  quorum = if staging.candidate.quorum is some(count) { " with quorum {count}" } else { "" }
  event(tick, "the operator stages {describe_staging(staging)}{quorum}{place(at)}")
}

pub fn withdrawal(tick: Int, staging: Staging, at: NodeId?) {
  event(tick, "the operator withdraws {describe_staging(staging)}{place(at)}")
}

pub fn ban(tick: Int, ban: Ban, at: NodeId?) {
  match ban {
    :retirement(epoch) => event(tick, "the operator retires epoch {epoch}{place(at)}")
    :revocation(digest) => event(tick, "the operator revokes {digest}{place(at)}")
  }
}

fn place(at: NodeId?) -> Text {
  if at is some(id) { " at {node_name(id)}" } else { "" }
}

pub fn verdict(tick: Int, id: NodeId, report: Report, verdict: Verdict) {
  subject = "{report.device.name()} ({report.measurement}) in epoch {report.epoch}"
  event(tick, "{node_name(id)} judged {subject}: {verdict.word}")
}

// Prints an entry that settles a candidate's fate. The others are only in the log.
pub fn decision(tick: Int, id: NodeId, entry: Entry) {
  :election(epoch, fact) = entry else return
  (:promoted(candidate) | :dropped(candidate)) = fact else return
  verb = if fact is :promoted(_) { "promoted" } else { "dropped" }
  event(tick, "{node_name(id)} {verb} {describe(candidate.baseline)} for epoch {epoch}")
}

pub fn node_state(tick: Int, node: Node, is_up: Bool) {
  baseline = node.baseline(node.epoch()) else panic("a node has reached its own epoch")
  state = if is_up { "is in" } else { "is down, in" }
  var line = "{node_name(node.id)} {state} epoch {node.epoch()} with baseline {describe(baseline)}"
  if node.retired_through() is some(epoch) { line.add("; retired through epoch {epoch}") }
  revoked = node.bans.revoked_digests()
  if not revoked.is_empty() { line.add("; revoked {revoked.sorted().join(" ")}") }
  event(tick, line)
}

// Prints what became of a candidate, going by a node that has settled.
pub fn fate(tick: Int, node: Node, staging: Staging, was_withdrawn: Bool) {
  Staging { epoch, candidate } = staging
  winner = node.winners.get(epoch - 1)

  // A withdrawal hasn't kept a build out if an earlier staging of it has won.
  is_too_late =
    winner is some(won) and won.baseline == candidate.baseline and won.serial <= candidate.serial
  outcome = if node.bans.is_revoked(candidate.baseline.digest) {
    if winner == candidate { "promoted, and revoked" } else { "revoked" }
  } else if was_withdrawn {
    if is_too_late { "promoted, as the withdrawal came too late" } else { "withdrawn" }
  } else if winner == candidate {
    "promoted"
  } else if winner is some(twin) and twin.baseline == candidate.baseline {
    which = if twin.serial > candidate.serial { "a later" } else { "an earlier" }
    "promoted by {which} staging, with quorum {twin.votes_needed(node.fleet)}"
  } else if winner is some(other) {
    "passed over for {describe(other.baseline)}"
  } else if node.knows(:election(epoch, :dropped(candidate))) {
    "replaced by a later candidate"
  } else if epoch > node.epoch() + 1 {
    "waiting for epoch {epoch - 1}"
  } else {
    needed = candidate.votes_needed(node.fleet)
    "waiting, with {node.votes(epoch, candidate)} of the {needed} votes that it needs"
  }

  event(tick, "candidate {describe_staging(staging)}: {outcome}")
}

fn describe(baseline: Baseline) -> Text { "{baseline.name} ({baseline.digest})" }

fn describe_staging(staging: Staging) -> Text {
  "{describe(staging.candidate.baseline)} for epoch {staging.epoch}"
}
