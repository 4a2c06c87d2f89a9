// Stands outside simulated collectors, and so outlives their crashes. It carries their mail, and
// notes all that they're told and all that they say, so that the rules can be checked at any step.
import ./bans { Ban }
import ./firmware { Baseline, Verdict }
import ./fleet { Epoch, Fleet, NodeId }
import ./node { Entry, Message, Node, Report }
import ./samples { v1 }

pub const three_canaries = Fleet { nodes: 3, canaries: 3, quorum: 2, first_baseline: v1 }

pub shared port Outside = Observer {
  send,
  take_mail,
  note_instruction,
  note_report,
  note_verdict,
  observe,
  keeps_rules,
  has_said,
  has_reached,
  has_judged,
}

// `reached` is the epoch of the node that gave the verdict, at the time, and `bans` are all that it
// had ever been seen to know, in that life or an earlier one.
data Judgment { report: Report, reached: Epoch, bans: List<Ban>, verdict: Verdict }

pub type Observer {
  mail: Map<NodeId, List<Message>> = Map(),
  instructions: Set<Entry> = Set(),
  reports: Set<Report> = Set(),
  judgments: Set<Judgment> = Set(),
  baselines: Set<(Epoch, Baseline)> = Set(),  // Every one that any node has ever held.
  said: Set<(NodeId, Entry)> = Set(),  // What each node has sent, or known at the end of a step.
  has_forgotten: Bool = false,
  has_voted_for_revoked: Bool = false,
}

pub fn Observer.new() -> Observer { Observer {} }

pub fn Observer.send(edit self, to: NodeId, message: Message) {
  for entry in message.entries { @said.add((message.from, entry)) }
  @mail.get_or_insert(to, []).push(message)
}

pub fn Observer.take_mail(edit self, id: NodeId) -> List<Message> { @mail.swap_remove(id) else [] }

pub fn Observer.note_instruction(edit self, entry: Entry) { @instructions.add(entry) }

pub fn Observer.note_report(edit self, report: Report) { @reports.add(report) }

pub fn Observer.note_verdict(
  edit self,
  id: NodeId,
  report: Report,
  reached: Epoch,
  verdict: Verdict,
) {
  bans = @said.filter_map(((speaker, entry)) => if speaker == id and entry is :ban(ban) {
    ban
  } else {
    none
  })

  @judgments.add(Judgment { report, reached, bans, verdict })
}

pub fn Observer.observe(edit self, node: Node) {
  @baselines.add((0, node.baseline(0) else panic("every node has reached epoch 0")))
  for at, winner in node.winners { @baselines.add((at + 1, winner.baseline)) }
  if @said.any(((id, entry)) => id == node.id and not node.knows(entry)) { @has_forgotten = true }
  for entry in node.journal {
    if entry is :election(_, :vote(canary, candidate))
        and canary == node.id
        and not @said.has((node.id, entry))
        and @said.has((node.id, :ban(:revocation(candidate.baseline.digest)))) {
      @has_voted_for_revoked = true
    }

    @said.add((node.id, entry))
  }
}

pub fn Observer.has_said(self, entry: Entry) -> Bool { @said.any(((_, said)) => said == entry) }

pub fn Observer.has_reached(self, id: NodeId, epoch: Epoch) -> Bool {
  @said.any(
    ((speaker, entry)) => speaker == id
      and entry is :election(reached, :promoted(_))
      and reached == epoch
  )
}

pub fn Observer.has_judged(self, epoch: Epoch, verdict: Verdict) -> Bool {
  @judgments.any(judgment => judgment.report.epoch == epoch and judgment.verdict == verdict)
}

// No node has forgotten anything or voted against a revocation, each epoch has one baseline, each
// ban is the operator's, and each promotion and verdict is right.
pub fn Observer.keeps_rules(self) -> Bool {
  not @has_forgotten
    and not @has_voted_for_revoked
    and @said.all(((_, entry)) => entry is not :ban(_) or @instructions.has(entry))
    and @baselines.all(a => @baselines.all(b => a.0 != b.0 or a.1 == b.1))
    and @said.all(((_, entry)) => @is_fair_promotion(entry))
    and @judgments.all(judgment => @is_right(judgment))
}

// It's true of any entry that isn't a promotion.
fn Observer.is_fair_promotion(self, entry: Entry) -> Bool {
  :election(epoch, :promoted(winner)) = entry else return true
  match_count = @reports.count(report => {
    report.device is :canary(_)
      and report.epoch == epoch
      and report.measurement == winner.baseline.digest
  })

  match_count >= (winner.quorum else three_canaries.quorum)
    and @instructions.has(:election(epoch, :staged(winner)))
    and not @has_said(:election(epoch, :dropped(winner)))
}

fn Observer.is_right(self, judgment: Judgment) -> Bool {
  Judgment { report, reached, bans, verdict } = judgment
  if report.epoch > reached { return verdict is :unknown_epoch }
  is_retired =
    report.epoch < reached and bans.any(ban => ban is :retirement(last) and report.epoch <= last)
  if_matched: Verdict = if bans.has(:revocation(report.measurement)) {
    :revoked
  } else if is_retired {
    :retired
  } else {
    :pass
  }

  @baselines.any(((epoch, baseline)) => {
    epoch == report.epoch
      and verdict == if baseline.digest == report.measurement { if_matched } else { :drift }
  })
}
