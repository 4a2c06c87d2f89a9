// A running node. Whatever it has learned is on its disk before it answers, sends or logs it.
import bytes { Bytes }
import logging
import server/wal
import ./firmware { Verdict }
import ./fleet { Canary, Epoch, Fleet, NodeId, canary_name, node_name }
import ./node { Entry, Instruction, Message, Node, Report }
import ./old_step { StepV1 }
import ./round { Candidate, Fact }

// What one step added to the journal. It's a single record, so a crash keeps all of it or none.
data Step { entries: List<Entry> }

Step is Bytes {
  is_saved = true
  version = 2
  fn upgrade(take old: StepV1) -> Step {
    Step { entries: old.entries.map(entry => entry.upgraded()) }
  }
}

pub table DiskProblem | message: LogLine {
  not_durable         | "the disk has no room to make its log safe"
  breaks_rules        | "its log holds a decision that the rules don't allow"
}

// Dropping a Collector is a crash, and `open` is the restart.
pub unique type Collector { pub readonly node: Node, log: wal.BlockingLog, saved_count: Size }
  claim @saved_count <= @node.journal.size

  // Entries only count as saved once the log has taken a record of just those entries. A report may
  // save twice, and has its own claim.
  claim every method except [take_report] {
    @saved_count == old @saved_count
      or (@is_saved() and any wal.BlockingLog.append(_, record) returned _ {
        record == bytes.encode(Step { entries: @node.journal[old @saved_count..] })
      })
  }

// Everything that the node knows has been appended to its log.
spec fn Collector.is_saved(self) -> Bool { @saved_count == @node.journal.size }

pub fn Collector.open(folder: Path, fleet: Fleet, id: NodeId) -> Collector {
  claim if succeeds {
    wal.BlockingLog.is_ok returned true and result.node.fleet == fleet and result.node.id == id
  }

  var journal = List<Entry>()
  log = wal.open_blocking(folder, node_name(id), record => {
    step = bytes.try_decode<Step>(record) else return false
    journal.extend(step.entries)
    true
  })

  // Otherwise a power failure could still undo what was just replayed.
  if not log.is_ok() { fail DiskProblem.not_durable }

  node = Node.restore(fleet, id, journal) else fail DiskProblem.breaks_rules
  Collector { saved_count: node.journal.size, node, log }
}

pub fn Collector.take_report(edit self, report: Report) -> Verdict {
  claim if succeeds { @is_saved() and result == (old @node).judge(report) }

  // The log has taken what was left over from earlier steps, and what this one added.
  claim if succeeds and not (old self).is_saved() {
    any wal.BlockingLog.append(_, record) returned _ {
      record == bytes.encode(Step { entries: (old @node).journal[old @saved_count..] })
    }
  }

  claim if succeeds and @node.journal.size > (old @node).journal.size {
    any wal.BlockingLog.append(_, record) returned _ {
      record == bytes.encode(Step { entries: @node.journal[(old @node).journal.size..] })
    }
  }

  @save()  // An earlier step may have failed to.
  baseline = @node.baseline(report.epoch)
  verdict = @node.take_report(report)

  var fields: List<(LogLine, LogLine)> = [
    ("device", "{report.device.name()}"),
    ("measured", "{report.measurement}"),
    ("verdict", "{verdict.word}"),
  ]
  if baseline is some(used) { fields.push(("baseline", "{used.name}")) }
  @log_event("judged", report.epoch, fields)

  @save()
  verdict
}

// Takes an instruction from the operator, or all those that waited for a restart.
pub fn Collector.take_instructions(edit self, instructions: [Instruction]) {
  claim if succeeds { @is_saved() }

  // A withdrawal that comes too late never gets into the journal, so `save` won't log it.
  for entry in instructions {
    if entry is :election(epoch, :withdrawal(_)) and epoch <= @node.epoch() { @log_entry(entry) }
  }

  @node.take_instructions(instructions)
  @save()
}

pub fn Collector.receive(edit self, message: Message) -> Message? {
  claim if succeeds { @is_saved() }

  notices = @node.receive(message)
  @save()
  notices
}

pub fn Collector.gossip(edit self) -> Message {
  claim if succeeds { @is_saved() }

  @save()  // An earlier step may have failed to.
  @node.gossip()
}

fn Collector.save(edit self) {
  claim identical(@node, old @node)
  claim if succeeds { @is_saved() }

  entries = @node.journal[@saved_count..]
  if entries.is_empty() { return }
  @log.append(bytes.encode(Step { entries }))
  @saved_count = @node.journal.size
  for entry in entries { @log_entry(entry) }
}

fn Collector.log_entry(self, entry: Entry) {
  match entry {
    :election(epoch, fact) => @log_fact(epoch, fact)
    :ban(:retirement(epoch)) => @log_event("retirement", epoch, [])
    :ban(:revocation(digest)) => @log_event("revocation", none, [("digest", "{digest}")])
  }
}

fn Collector.log_fact(self, epoch: Epoch, fact: Fact) {
  match fact {
    :staged(candidate) => @log_event("staged", epoch, fields_of(candidate))
    :withdrawal(candidate) => @log_event("withdrawal", epoch, fields_of(candidate))
    :dropped(candidate) => @log_event("dropped", epoch, fields_of(candidate))
    :promoted(candidate) => @log_event("promoted", epoch, fields_of(candidate))
    :vote(canary, candidate) => @log_ballot("voted", epoch, canary, candidate)
    :refusal(canary, candidate) => @log_ballot("refused", epoch, canary, candidate)
    :measured(_, _) => {}  // The node that judged the report has logged it.
  }
}

// Only the node that cast a ballot logs it.
fn Collector.log_ballot(self, event: LogLine, epoch: Epoch, canary: Canary, candidate: Candidate) {
  if @node.fleet.home(canary) != @node.id { return }
  var fields = fields_of(candidate)
  fields.push(("canary", "{canary_name(canary)}"))
  @log_event(event, epoch, fields)
}

fn Collector.log_event(self, event: LogLine, epoch: Epoch?, fields: [(LogLine, LogLine)]) {
  var all: List<(LogLine, LogLine)> = [("node", "{node_name(@node.id)}")]
  all.extend(fields)
  if epoch is some(number) {
    logging.log(:info, event, all, [("epoch", number)])
  } else {
    logging.info(event, all)
  }
}

fn fields_of(candidate: Candidate) -> List<(LogLine, LogLine)> {
  [("candidate", "{candidate.baseline.name}"), ("digest", "{candidate.baseline.digest}")]
}
