// Scripts that are drawn from a seed, for three nodes. Each kind leans toward the situations that
// its tests are about.
import random

// An operator stages and withdraws two builds for epoch 1 again and again, while canaries report.
pub fn muddled_actions(seed: u64) -> List<Text> {
  var draft = Draft(seed)
  for _ in 0..draft.rng.below(30) {
    build = draft.rng.between(2, 3)
    at = draft.maybe_at(0.5)
    match draft.rng.below(8) {
      0..=1 => draft.stage("v{build}", "{build} epoch 1 {at}")
      2 => if draft.names.has("v{build}") { draft.add("withdraw v{build} {at}") }
      3..=5 => draft.report_some(canaries: 5, chance: 0.7, rest: "{build} epoch 1 {at}")
      else => draft.wait(20)
    }
  }

  draft.actions
}

// An operator rolls out three builds while it bans some, and a device keeps asking every node.
pub fn banning_actions(seed: u64) -> List<Text> {
  var draft = Draft(seed)
  for epoch in 1..=3 {
    for _ in 0..draft.rng.below(12) {
      digest = draft.digest(1, 4)
      at = draft.maybe_at(0.7)
      match draft.rng.below(12) {
        0 => draft.add("revoke {digest} {at}")
        1 => draft.add("retire epoch {draft.rng.below(4)} {at}")
        2..=5 => {
          draft.stage("v2", "{digest} epoch {epoch} {at}")
          for canary in 1..=5 { draft.add("report c{canary} {digest} epoch {epoch}") }
        }
        else => draft.wait(30)
      }

      for node in 1..=3 {
        for tag in 0..=epoch { draft.add("report d1 {digest} epoch {tag} at n{node}") }
      }
    }
  }

  draft.actions
}

// Any `--quorum` that suits the scripts for seven canaries.
pub type QuorumOfSeven = Int where 4 <= it <= 7

// An operator stages two builds again and again for seven canaries, mostly with a quorum of their
// own. Each staging has its own name, so that a transcript tells them apart.
pub fn mixed_quorum_actions(seed: u64) -> List<Text> {
  var draft = Draft(seed)
  for step in 0..draft.rng.below(40) {
    build = "{draft.digest(2, 3)} epoch {draft.rng.between(1, 2)}"
    at = draft.maybe_at(0.7)
    match draft.rng.below(30) {
      0..=7 => draft.stage("s{step}", "{build} {draft.maybe_quorum_of_seven(0.7)} {at}")
      8..=9 => draft.withdraw_any(at)
      10 => draft.add("revoke a3 {at}")
      11..=22 => draft.report_some(canaries: 7, chance: 0.4, rest: build)
      else => draft.wait(30)
    }
  }

  draft.actions
}

// An operator stages a few builds for epoch 1 again and again, for seven canaries.
pub fn restaging_actions(seed: u64) -> List<Text> {
  var draft = Draft(seed)
  for _ in 0..draft.rng.below(20) {
    digest = draft.digest(2, 3)
    quorum = draft.maybe_quorum_of_seven(0.6)
    match draft.rng.below(4) {
      0..=1 => draft.stage("v{draft.rng.between(2, 3)}", "{digest} epoch 1 {quorum}")
      2 => draft.report_some(canaries: 7, chance: 0.7, rest: "{digest} epoch 1")
      else => draft.wait(30)
    }
  }

  draft.actions
}

// The nodes are down much of the time, while instructions and reports of every kind come in. Each
// ordinary device reports only once.
pub fn outage_actions(seed: u64) -> List<Text> {
  var draft = Draft(seed)
  for step in 0..draft.rng.below(60) {
    digest = draft.digest(1, 3)
    node = draft.node()
    at = if draft.rng.chance(0.5) { "at {node}" } else { "" }
    epoch = draft.rng.between(1, 2)
    match draft.rng.below(24) {
      0..=5 => draft.add("crash {node}")
      6..=7 => draft.add("restart {node}")
      8..=10 => draft.stage("s{step}", "{digest} epoch {epoch} {at}")
      11 => draft.withdraw_any(at)
      12 => draft.add("revoke {digest} {at}")
      13 => draft.add("retire epoch {epoch - 1} {at}")
      14..=16 => draft.report_some(canaries: 5, chance: 0.8, rest: "{digest} epoch {epoch} {at}")
      17..=21 => draft.add("report d{step} {digest} epoch {epoch - 1} {at}")
      else => draft.wait(30)
    }
  }

  draft.actions
}

// A script that's being drawn, with the name of each staging so far.
type Draft { rng: random.Rng, actions: List<Text> = [], names: List<Text> = [] }

fn Draft.new(seed: u64) -> Draft { Draft { rng: random.new(seed) } }

fn Draft.node(edit self) -> Text { "n{@rng.between(1, 3)}" }

fn Draft.digest(edit self, first: Int, last: Int) -> Text { "a{@rng.between(first, last)}" }

fn Draft.maybe_at(edit self, chance: F64) -> Text {
  if @rng.chance(chance) { "at {@node()}" } else { "" }
}

fn Draft.maybe_quorum_of_seven(edit self, chance: F64) -> Text {
  if @rng.chance(chance) { "quorum {@rng.between(4, 7)}" } else { "" }
}

fn Draft.add(edit self, action: Str) { @actions.push(action) }

// `rest` is the line from its digest on.
fn Draft.stage(edit self, name: Str, rest: Str) {
  @names.push(name)
  @add("stage {name} {rest}")
}

fn Draft.withdraw_any(edit self, at: Str) {
  if @rng.choice(@names) is some(name) { @add("withdraw {name} {at}") }
}

// Each canary reports by this chance. `rest` is its line from the digest on.
fn Draft.report_some(edit self, canaries: Int, chance: F64, rest: Str) {
  for canary in 1..=canaries {
    if @rng.chance(chance) { @add("report c{canary} {rest}") }
  }
}

fn Draft.wait(edit self, limit: Int) { @add("wait {@rng.below(limit)}") }
