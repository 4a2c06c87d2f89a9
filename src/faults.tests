// Three collectors run at once, each as a task with its own disk, while Stet reorders them, loses
// their messages, fails their disks and cuts their power.
import sim
import system { FakeDisk, FakeLog }
import tasks
import ./collector { Collector }
import ./firmware { Baseline }
import ./fleet { Epoch, Fleet, NodeId }
import ./node { Entry, Message, Node, Report }
import ./round { Candidate }
import ./samples { v1, v2, v3 }

const three_canaries = Fleet { nodes: 3, canaries: 3, quorum: 2, first_baseline: v1 }

// What's outside the nodes, and so outlives a crash.
shared port Outside = Observer { send, take_mail, observe, is_consistent, has_reached }

type Observer {
  mail: Map<NodeId, List<Message>> = Map(),
  baselines: Set<(Epoch, Baseline)> = Set(),  // Every one that any node has ever held.
  journals: Map<NodeId, List<Entry>> = Map(),
  has_forgotten: Bool = false,
}

fn Observer.send(edit self, to: NodeId, message: Message) {
  @mail.get_or_insert(to, []).push(message)
}

fn Observer.take_mail(edit self, id: NodeId) -> List<Message> { @mail.swap_remove(id) else [] }

fn Observer.observe(edit self, node: Node) {
  for at, winner in node.winners { @baselines.add((at + 1, winner.baseline)) }
  if @journals.get(node.id) is some(before) and not before.all(entry => node.knows(entry)) {
    @has_forgotten = true
  }

  @journals[node.id] = node.journal
}

fn Observer.is_consistent(self) -> Bool {
  not @has_forgotten and @baselines.all(a => @baselines.all(b => a.0 != b.0 or a.1 == b.1))
}

fn Observer.has_reached(self, id: NodeId, epoch: Epoch) -> Bool {
  @journals.get(id) is some(journal)
    and journal.any(entry => entry.epoch == epoch and entry.fact is :promoted(_))
}

fn send(to: NodeId, message: Message) {
  if not sim.should_fail("send", kinds: [:lost_request]) { Outside.send(to, message) }
}

// Stages a candidate, which the node's own canary matches.
fn offer(edit collector: Collector, candidate: Candidate) {
  collector.learn(Entry { epoch: 1, fact: :staged(candidate) })
  measurement = candidate.baseline.digest
  _ = collector.take_report(Report { device: :canary(collector.node.id), epoch: 1, measurement })
  Outside.observe(collector.node)
}

// Two of the canaries vote for v2 before their nodes hear of v3. A node that restarts is only
// offered v3, which would win a second quorum if the node had forgotten its vote.
fn run_node(id: NodeId) {
  var collector = Collector.open("data", three_canaries, id)
  Outside.observe(collector.node)
  if collector.node.journal.is_empty() and id < 2 { offer(edit collector, v2) }
  offer(edit collector, v3)

  for _ in 0..4 {
    message = collector.gossip()
    for peer in 0..3 {
      if peer != id { send(peer, message) }
    }

    sim.sleep(1s)
    for received in Outside.take_mail(id).reversed() {
      if collector.receive(received) is some(notices) { send(received.from, notices) }
      Outside.observe(collector.node)
    }
  }
}

// Each start follows a power failure. A node whose disk fails is restarted, as if it had crashed.
fn keep_running(id: NodeId) {
  with Fs, Disk, FileInfo, FileControl = FakeDisk.new() {
    sim.with_crashes(() => {
      for _ in 0..3 {
        Disk.restart(Sim.below(9))
        run_node(id) catch _ { continue }
        return
      }
    })
  }
}

with Outside = Observer {}, Log = FakeLog.new()

test "whatever fails, no epoch ever has two baselines, and no node forgets" {
  set_time_limit(120s)
  sim.always(
    () => Outside.is_consistent(),
    () => { simulate(() => sim.each_index(3, id => keep_running(id))) },
  )
}

test "if nothing fails, every node reaches the next epoch" {
  sim.each_index(3, id => keep_running(id))
  expect Outside.is_consistent()
  expect [0, 1, 2].all(id => Outside.has_reached(id, 1))
}
