// Watches a whole run from outside the nodes, and fails as soon as one breaks a rule in NOTES.md.
// It shares none of their logic, and doesn't count their votes: it goes by the instructions and
// reports that they were given, and by which bans have reached each one.
import ./bans { Ban }
import ./firmware { Baseline, Digest, Verdict }
import ./fleet { Canary, Epoch, Fleet, NodeId }
import ./node { Entry, Instruction, Node, Report }
import ./round { Candidate }

pub table Violation | message: Str {
  two_baselines     | "an epoch has two baselines"
  no_quorum         | "a candidate was promoted before a quorum matched it"
  unstaged_winner   | "a candidate was promoted that the operator never staged for that epoch"
  needless_drop     | "a candidate was dropped that the operator hadn't withdrawn, replaced or revoked"
  unordered_ban     | "a node holds a retirement or a revocation that the operator never gave"
  revoked_vote      | "a node voted for a digest that it knew to be revoked"
  hasty_node        | "a node voted or gave a verdict before it knew an instruction that it was given"
  wrong_verdict     | "a report got the wrong verdict"
  dropped_winner    | "a candidate was both dropped and promoted"
  forgetful_restart | "a node forgot something when it restarted"
  stalled           | "the nodes didn't settle once the faults had stopped"
}

pub type Audit {
  usual_quorum: Int,  // For a staging that gives none.
  baselines: Map<Epoch, Baseline>,
  staged: Map<Epoch, Set<Candidate>> = Map(),
  withdrawn: Set<(Epoch, Candidate)> = Set(),
  matches: Map<(Epoch, Digest), Set<Canary>> = Map(),
  was_promoted: Map<(Epoch, Candidate), Bool> = Map(),  // False for one that was dropped.
  bans: Set<Ban> = Set(),
  heard: Set<(NodeId, Ban)> = Set(),
  unread: Map<NodeId, Set<Entry>> = Map(),  // Instructions that aren't yet in their node's journal.
  highest_retirements: Map<NodeId, Epoch> = Map(),  // Of those that each node has heard.
}

// Whether any of the checks below has failed, for callers to claim that they pass it on.
pub spec fn has_objected() -> Bool {
  Audit.check_verdict failed _
    or Audit.check_entry failed _
    or check_restart failed _
    or Audit.check_settled failed _
}

pub fn Audit.new(fleet: Fleet) -> Audit {
  Audit { usual_quorum: fleet.quorum, baselines: Map.of_pairs([(Epoch(0), fleet.first_baseline)]) }
}

// Notes an instruction as the operator gives it, whether or not it reaches any node.
pub fn Audit.see_instruction(edit self, instruction: Instruction) {
  if instruction is :election(epoch, :staged(candidate)) {
    @staged.get_or_insert(epoch, Set()).add(candidate)
  }

  if instruction is :election(epoch, :withdrawal(candidate)) { @withdrawn.add((epoch, candidate)) }
  if instruction is :ban(ban) { @bans.add(ban) }
}

// Notes that an instruction is for this node, which may be down. It has no use for one that it
// knows already, or one about an epoch that it has reached.
pub fn Audit.see_recipient(edit self, node: Node, instruction: Instruction) {
  is_too_late = instruction is :election(epoch, _) and epoch <= node.epoch()
  if is_too_late or node.knows(instruction) { return }
  @unread.get_or_insert(node.id, Set()).add(instruction)
}

fn Audit.check_up_to_date(self, id: NodeId) {
  if @unread.get(id) is some(entries) and not entries.is_empty() { fail Violation.hasty_node }
}

// Returns the last candidate that was staged for the epoch, even if it has been withdrawn.
fn Audit.newest(self, epoch: Epoch) -> Candidate? {
  candidates = try @staged.get(epoch)
  candidates.keys().max_by(candidate => candidate.serial)
}

// `reached` is the epoch of the node that judged the report, at the time.
pub fn Audit.check_verdict(
  edit self,
  id: NodeId,
  report: Report,
  reached: Epoch,
  verdict: Verdict,
) {
  if report.device is :canary(canary) {
    @matches.get_or_insert((report.epoch, report.measurement), Set()).add(canary)
  }

  @check_up_to_date(id)
  if @right_verdict(id, report, reached) != verdict { fail Violation.wrong_verdict }
}

// Returns none if the node says that it has reached an epoch with no baseline.
fn Audit.right_verdict(self, id: NodeId, report: Report, reached: Epoch) -> Verdict? {
  if report.epoch > reached { return :unknown_epoch }
  baseline = try @baselines.get(report.epoch)
  if baseline.digest != report.measurement { return :drift }
  if @heard.has((id, :revocation(report.measurement))) { return :revoked }
  is_covered = @highest_retirements.get(id) is some(highest) and report.epoch <= highest
  if is_covered and report.epoch < reached { :retired } else { :pass }
}

// Checks an entry that the node has just added to its journal.
pub fn Audit.check_entry(edit self, node: Node, entry: Entry) {
  if edit @unread.get(node.id) is some(entries) { _ = entries.swap_remove(entry) }
  if entry is :ban(ban) { @check_ban(node.id, ban) }

  if entry is :election(_, :vote(canary, candidate)) and node.fleet.home(canary) == node.id {
    @check_up_to_date(node.id)
    if @heard.has((node.id, :revocation(candidate.baseline.digest))) { fail Violation.revoked_vote }
  }

  if entry is :election(epoch, :dropped(candidate)) {
    @check_outcome(epoch, candidate, false)
    is_replaced = @newest(epoch) is some(newest) and newest.serial > candidate.serial
    is_revoked = @bans.has(:revocation(candidate.baseline.digest))
    if not is_replaced and not is_revoked and not @withdrawn.has((epoch, candidate)) {
      fail Violation.needless_drop
    }
  }

  if entry is :election(epoch, :promoted(candidate)) {
    is_staged = @staged.get(epoch) is some(candidates) and candidates.has(candidate)
    if not is_staged { fail Violation.unstaged_winner }
    @check_outcome(epoch, candidate, true)
    baseline = node.baseline(epoch) else fail Violation.two_baselines
    if @baselines.get_or_insert(epoch, baseline) != baseline { fail Violation.two_baselines }
    if baseline != candidate.baseline { fail Violation.two_baselines }
    if not @is_matched(epoch, candidate) { fail Violation.no_quorum }
  }
}

fn Audit.check_ban(edit self, id: NodeId, ban: Ban) {
  if not @bans.has(ban) { fail Violation.unordered_ban }
  @heard.add((id, ban))
  if ban is :retirement(epoch) {
    edit highest = @highest_retirements.get_or_insert(id, epoch)
    highest = max(highest, epoch)
  }
}

fn Audit.check_outcome(edit self, epoch: Epoch, candidate: Candidate, is_promoted: Bool) {
  if @was_promoted.get_or_insert((epoch, candidate), is_promoted) != is_promoted {
    fail Violation.dropped_winner
  }
}

// Whether the candidate's own quorum of different canaries has reported it for the epoch.
fn Audit.is_matched(self, epoch: Epoch, candidate: Candidate) -> Bool {
  canaries = @matches.get((epoch, candidate.baseline.digest)) else return false
  canaries.size >= (candidate.quorum else @usual_quorum)
}

pub fn check_restart(crashed: Node, restarted: Node) {
  if restarted.journal != crashed.journal
      or restarted.winners != crashed.winners
      or restarted.bans != crashed.bans {
    fail Violation.forgetful_restart
  }
}

// Checks a node once nothing more will happen. It has to have every ban and be in the newest
// epoch, and can't be sitting on a candidate that's ready, even one that it never heard of.
pub fn Audit.check_settled(self, node: Node) {
  if not node.bans.heard.has_all(@bans) { fail Violation.stalled }

  next = node.epoch() + 1
  if @baselines.has(next) { fail Violation.stalled }

  newest = @newest(next) else return
  if @is_matched(next, newest) and not @was_promoted.has((next, newest)) { fail Violation.stalled }
}
