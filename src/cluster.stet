// Runs a script on simulated collectors, one tick at a time, and prints what happens. Every choice
// comes from the seed, so a run can be replayed.
import logging
import random
import ./audit { Audit, Violation }
import ./collector { Collector }
import ./fleet { Fleet, NodeId, node_name }
import ./network { Delay, Envelope, Network, Percent }
import ./node { Entry, Instruction, Node, Report }
import ./outcome { outcome_of }
import ./report_queue { ReportQueue }
import ./script { Action, Staging }
import ./transcript

const ticks_between_gossip = 5
const max_downtime = 30  // In ticks, after a crash that the script didn't ask for.

// `crash` is each running node's chance of crashing at each tick.
pub data Faults { loss: Percent, max_delay: Delay, crash: Percent }

// A node's time down. The instructions that it's sent wait here, and aren't lost.
type Outage {
  last_seen: Node,  // This is only for the audit and the transcript. The restart reads the disk.
  ends_at: Int?,
  instructions: List<Instruction> = [],
}

type Machine = up(Collector) | down(Outage)

pub type Cluster {
  folder: Path,
  fleet: Fleet,
  faults: Faults,
  rng: random.Rng,
  network: Network,
  audit: Audit,
  machines: List<Machine>,
  waiting_reports: ReportQueue = ReportQueue.new(),
  stagings: List<Staging> = [],  // In the order that the operator gave them.
  withdrawn: Set<Staging> = Set(),
  now: Int = 0,
  last_change: Int = 0,  // The last tick at which a node learned something.
}
  // No report waits while a node that may judge it is running.
  claim every id, machine in @machines {
    machine is :down(_) or not @waiting_reports.has_any_for(id)
  }

// The nodes keep their logs in `folder`, which has to be empty.
pub fn Cluster.start(folder: Path, fleet: Fleet, faults: Faults, seed: u64) -> Cluster {
  var machines = List<Machine>()
  for id in 0..fleet.nodes { machines.push(:up(Collector.open(folder, fleet, id))) }

  network = Network.new(random.stream(seed, 0), faults.loss, faults.max_delay)
  rng = random.stream(seed, 1)
  Cluster { folder, fleet, faults, rng, network, audit: Audit.new(fleet), machines }
}

pub fn Cluster.perform(edit self, action: Action) {
  claim if audit.has_objected() { fails Violation(_) }

  with Log = @log_fields() {
    match action {
      :stage(staging, at) => {
        transcript.staging(@now, staging, at)
        @stagings.push(staging)
        @issue_instruction(:election(staging.epoch, :staged(staging.candidate)), at)
      }
      :withdraw(staging, at) => {
        transcript.withdrawal(@now, staging, at)
        @withdrawn.add(staging)
        @issue_instruction(:election(staging.epoch, :withdrawal(staging.candidate)), at)
      }
      :ban(ban, at) => {
        transcript.ban(@now, ban, at)
        @issue_instruction(:ban(ban), at)
      }
      :report(report, at) => @deliver_or_queue_report(report, at)
      :crash(id) => @crash(id, ends_at: none)
      :restart(id) => @restart(id)
      :wait(ticks) => for _ in 0..ticks { @tick() }
      :show => @show()
    }
  }
}

// Stops the faults, restarts every node, and runs until the nodes have nothing new to tell each
// other.
pub fn Cluster.settle(edit self) {
  claim if audit.has_objected() { fails Violation(_) }
  claim if succeeds { Audit.check_settled.calls.size == @machines.size }

  transcript.event(@now, "the script ends, and the faults stop")
  @network.heal()
  @faults.crash = 0
  for id in 0..@machines.size { @perform(:restart(id)) }

  // This is long enough for every node's gossip to reach every peer, and to be answered.
  quiet_ticks = ticks_between_gossip + 2 * @faults.max_delay
  @last_change = @now
  while @now - @last_change < quiet_ticks { @tick() }

  for machine in @machines { @audit.check_settled(machine.node()) }
  transcript.event(
    @now,
    "settled; the network lost {@network.lost_count} of {@network.sent_count} messages",
  )
  for staging in @stagings {
    outcome = outcome_of(@machines[0].node(), staging, was_withdrawn: @withdrawn.has(staging))
    transcript.outcome(@now, staging, outcome)
  }

  @show()
}

fn Machine.node(self) -> read Node {
  match self {
    :up(collector) => collector.node
    :down(outage) => outage.last_seen
  }
}

// The operator gives an instruction to one node, or with no `at`, to them all.
fn Cluster.issue_instruction(edit self, instruction: Instruction, at: NodeId?) {
  claim if audit.has_objected() { fails Violation(_) }

  @audit.see_instruction(instruction)
  for id in 0..@machines.size {
    if at is none or at == id {
      @audit.see_recipient(@machines[id].node(), instruction)
      @deliver_or_queue_instructions(id, [instruction])
    }
  }
}

fn Cluster.deliver_or_queue_instructions(edit self, id: NodeId, instructions: [Instruction]) {
  claim if audit.has_objected() { fails Violation(_) }

  known_count = @machines[id].node().journal.size
  match edit @machines[id] {
    :down(outage) => outage.instructions.extend(instructions)
    :up(collector) => collector.take_instructions(instructions)
  }

  @review(id, known_count)
}

fn Cluster.deliver_or_queue_report(edit self, take report: Report, at: NodeId?) {
  claim if audit.has_objected() { fails Violation(_) }
  claim if succeeds {
    Audit.check_verdict.calls.size == Collector.take_report.calls.size
  }

  id = (at else @pick_node()) else {
    @waiting_reports.add(report, at: none)
    return
  }

  known_count = @machines[id].node().journal.size
  match edit @machines[id] {
    :down(_) => @waiting_reports.add(report, at: id)
    :up(collector) => {
      reached = collector.node.epoch()
      verdict = collector.take_report(report)
      transcript.verdict(@now, id, report, verdict)
      @audit.check_verdict(id, report, reached, verdict)
    }
  }

  @review(id, known_count)
}

// A device that names no node finds one that's running, if there is one.
fn Cluster.pick_node(edit self) -> NodeId? {
  var running = List<NodeId>()
  for id, machine in @machines {
    if machine is :up(_) { running.push(id) }
  }

  // Every such report takes one draw. Leaving this one out would change what existing seeds replay.
  if running.is_empty() { _ = @rng.below(@machines.size) }
  @rng.choice(running)
}

fn Cluster.tick(edit self) {
  claim if audit.has_objected() { fails Violation(_) }

  @now += 1
  with Log = @log_fields() {
    for id in 0..@machines.size { @crash_or_restart_at_random(id) }
    for envelope in @network.take_arrivals(@now) { @deliver(envelope) }
    for id in 0..@machines.size {
      if (@now + id) % ticks_between_gossip == 0 { @gossip(id) }
    }
  }
}

fn Cluster.log_fields(self) -> logging.ExtraFields {
  logging.ExtraFields { numbers: [("tick", @now)] }
}

fn Cluster.gossip(edit self, id: NodeId) {
  :up(collector) = edit @machines[id] else return
  message = Frozen.of(collector.gossip())
  for to in 0..@fleet.nodes {
    if to != id { @network.send(@now, Envelope { to, message }) }
  }
}

// A message that finds its node down is gone.
fn Cluster.deliver(edit self, envelope: Envelope) {
  :up(collector) = edit @machines[envelope.to] else return
  known_count = collector.node.journal.size
  if collector.receive(envelope.message) is some(notices) {
    @network.send(@now, Envelope { to: envelope.message.from, message: Frozen.of(notices) })
  }

  @review(envelope.to, known_count)
}

// Prints and audits what a node has learned since its journal had `known_count` entries.
fn Cluster.review(edit self, id: NodeId, known_count: Size) {
  claim if audit.has_objected() { fails Violation(_) }
  claim if succeeds {
    Audit.check_entry.calls.size == (old @machines)[id].node().journal.size - known_count
  }

  node = @machines[id].node()
  for entry in node.journal[known_count..] {
    @last_change = @now
    transcript.decision(@now, id, entry)
    @audit.check_entry(node, entry)
  }
}

fn Cluster.crash_or_restart_at_random(edit self, id: NodeId) {
  match @machines[id] {
    :up(_) => if @rng.below(100) < @faults.crash {
      @crash(id, ends_at: @now + @rng.between(1, max_downtime))
    }
    :down(outage) => if outage.ends_at == @now { @restart(id) }
  }
}

// With no `ends_at`, the node stays down until the script restarts it, even if it was down already.
fn Cluster.crash(edit self, id: NodeId, ends_at: Int?) {
  match edit @machines[id] {
    :down(outage) => outage.ends_at = ends_at
    :up(collector) => {
      @machines[id] = :down(Outage { last_seen: copy collector.node, ends_at })
      transcript.event(@now, "{node_name(id)} crashed")
      logging.warn("crashed", [("node", "{node_name(id)}")])
    }
  }
}

fn Cluster.restart(edit self, id: NodeId) {
  claim if audit.has_objected() { fails Violation(_) }
  claim if succeeds { audit.check_restart.calls.size == Collector.open.calls.size }

  // The node is given all the instructions that waited, in one step, before any report.
  claim Cluster.deliver_or_queue_instructions.calls.size <= 1
  claim before Cluster.deliver_or_queue_report(_, _, _) {
    (old @machines)[id] is :down(outage)
      and Cluster.deliver_or_queue_instructions(_, id, outage.instructions) returned _
  }

  :down(outage) = @machines[id] else return
  instructions = outage.instructions
  reports = @waiting_reports.take_for(id)
  collector = Collector.open(@folder, @fleet, id)
  transcript.event(@now, "{node_name(id)} restarted in epoch {collector.node.epoch()}")
  logging.info("restarted", [("node", "{node_name(id)}")])
  audit.check_restart(outage.last_seen, collector.node)

  @machines[id] = :up(collector)
  @deliver_or_queue_instructions(id, instructions)
  for report in take reports { @deliver_or_queue_report(report, at: id) }
}

fn Cluster.show(self) {
  for machine in @machines {
    transcript.node_state(@now, machine.node(), is_up: machine is :up(_))
  }
}
