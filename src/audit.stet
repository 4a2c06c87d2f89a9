// Watches a whole run from outside the nodes, and fails as soon as one breaks a rule in NOTES.md.
// It shares none of their logic, and ignores their votes: it goes by the instructions and reports
// that they were given.
import ./firmware { Baseline, Digest, Verdict }
import ./fleet { Canary, Epoch, Fleet }
import ./node { Entry, Node, Report }
import ./round { Candidate }

pub table Violation | message: Str {
  two_baselines     | "an epoch has two baselines"
  no_quorum         | "a candidate was promoted before a quorum matched it"
  unstaged_winner   | "a candidate was promoted that the operator never staged for that epoch"
  needless_drop     | "a candidate was dropped that the operator had neither withdrawn nor replaced"
  wrong_verdict     | "a report got the wrong verdict"
  dropped_winner    | "a candidate was both dropped and promoted"
  forgetful_restart | "a node forgot something when it restarted"
  stalled           | "the nodes didn't settle once the faults had stopped"
}

pub type Audit {
  quorum: Int,
  baselines: Map<Epoch, Baseline>,
  staged: Map<Epoch, Set<Candidate>> = Map(),
  withdrawn: Set<(Epoch, Candidate)> = Set(),
  matches: Map<(Epoch, Digest), Set<Canary>> = Map(),
  was_promoted: Map<(Epoch, Candidate), Bool> = Map(),  // False for one that was dropped.
}

// Whether any of the checks below has failed, for callers to claim that they pass it on.
pub spec fn has_objected() -> Bool {
  Audit.check_verdict failed _
    or Audit.check_entry failed _
    or check_restart failed _
    or Audit.check_settled failed _
}

pub fn Audit.new(fleet: Fleet) -> Audit {
  Audit { quorum: fleet.quorum, baselines: Map.of_pairs([(Epoch(0), fleet.first_baseline)]) }
}

// Notes a staging or a withdrawal as the operator gives it, whether or not it reaches any node.
pub fn Audit.see_instruction(edit self, entry: Entry) {
  if entry.fact is :staged(candidate) { @staged.get_or_insert(entry.epoch, Set()).add(candidate) }
  if entry.fact is :withdrawal(candidate) { @withdrawn.add((entry.epoch, candidate)) }
}

// Returns the last candidate that was staged for the epoch, even if it has been withdrawn.
fn Audit.newest(self, epoch: Epoch) -> Candidate? {
  candidates = try @staged.get(epoch)
  candidates.keys().max_by(candidate => candidate.serial)
}

// `reached` is the epoch of the node that judged the report, at the time.
pub fn Audit.check_verdict(edit self, report: Report, reached: Epoch, verdict: Verdict) {
  if report.device is :canary(canary) {
    @matches.get_or_insert((report.epoch, report.measurement), Set()).add(canary)
  }

  is_right = if report.epoch > reached {
    verdict is :unknown_epoch
  } else {
    @baselines.get(report.epoch) is some(baseline)
      and verdict == if baseline.digest == report.measurement { :pass } else { :drift }
  }

  if not is_right { fail Violation.wrong_verdict }
}

// Checks an entry that the node has just added to its journal.
pub fn Audit.check_entry(edit self, node: Node, entry: Entry) {
  if entry.fact is :dropped(candidate) {
    @check_outcome(entry.epoch, candidate, false)
    is_replaced = @newest(entry.epoch) is some(newest) and newest.serial > candidate.serial
    if not is_replaced and not @withdrawn.has((entry.epoch, candidate)) {
      fail Violation.needless_drop
    }
  }

  if entry.fact is :promoted(candidate) {
    is_staged = @staged.get(entry.epoch) is some(candidates) and candidates.has(candidate)
    if not is_staged { fail Violation.unstaged_winner }
    @check_outcome(entry.epoch, candidate, true)
    baseline = node.baseline(entry.epoch) else fail Violation.two_baselines
    @check_baseline(entry.epoch, baseline)
  }
}

fn Audit.check_outcome(edit self, epoch: Epoch, candidate: Candidate, is_promoted: Bool) {
  if @was_promoted.get_or_insert((epoch, candidate), is_promoted) != is_promoted {
    fail Violation.dropped_winner
  }
}

fn Audit.check_baseline(edit self, epoch: Epoch, baseline: Baseline) {
  if @baselines.get_or_insert(epoch, baseline) != baseline { fail Violation.two_baselines }
  canaries = @matches.get((epoch, baseline.digest)) else fail Violation.no_quorum
  if canaries.size < @quorum { fail Violation.no_quorum }
}

pub fn check_restart(crashed: Node, restarted: Node) {
  if restarted.journal != crashed.journal or restarted.winners != crashed.winners {
    fail Violation.forgetful_restart
  }
}

// Checks a node once nothing more will happen. It has to be in the newest epoch, and can't be
// sitting on a candidate that's ready, even one that it never heard of.
pub fn Audit.check_settled(self, node: Node) {
  next = node.epoch() + 1
  if @baselines.has(next) { fail Violation.stalled }

  newest = @newest(next) else return
  is_matched =
    @matches.get((next, newest.baseline.digest)) is some(canaries) and canaries.size >= @quorum
  if is_matched and not @was_promoted.has((next, newest)) { fail Violation.stalled }
}
