// Three collectors run at once, each as a task with its own disk, while Stet reorders them, loses
// their messages, fails their disks and cuts their power.
import sim
import system { FakeDisk, FakeLog }
import tasks
import ./collector { Collector }
import ./firmware { Baseline }
import ./fleet { Epoch, NodeId }
import ./node { Entry, Instruction, Message, Report }
import ./observer { Observer, Outside, three_canaries }
import ./round { Candidate }
import ./samples { v1, v2, v3 }

with Outside = Observer.new(), Log = FakeLog.new()

fn send(to: NodeId, message: Message) {
  if not sim.should_fail("send", kinds: [:lost_request]) { Outside.send(to, message) }
}

fn instruct(edit collector: Collector, instruction: Instruction) {
  Outside.note_instruction(instruction)
  collector.take_instructions([instruction])
  Outside.observe(collector.node)
}

fn judge(edit collector: Collector, report: Report) {
  Outside.note_report(report)
  reached = collector.node.epoch()
  Outside.note_verdict(collector.node.id, report, reached, collector.take_report(report))
  Outside.observe(collector.node)
}

// The node's own canary reports that it runs the candidate.
fn report_match(edit collector: Collector, epoch: Epoch, candidate: Candidate) {
  measurement = candidate.baseline.digest
  judge(edit collector, Report { device: :canary(collector.node.id), epoch, measurement })
}

fn offer(edit collector: Collector, epoch: Epoch, candidate: Candidate) {
  instruct(edit collector, :election(epoch, :staged(candidate)))
  report_match(edit collector, epoch, candidate)
}

// Gossips, waits, and then reads the mail backward.
fn talk(edit collector: Collector) {
  message = collector.gossip()
  for peer in 0..3 {
    if peer != collector.node.id { send(peer, message) }
  }

  sim.sleep(1s)
  for received in Outside.take_mail(collector.node.id).reversed() {
    if collector.receive(received) is some(notices) { send(received.from, notices) }
    Outside.observe(collector.node)
  }
}

// A device that runs v3 reports once for each epoch.
fn judge_device(edit collector: Collector) {
  for epoch in 0..=2 {
    judge(edit collector, Report {
      device: :ordinary("d1"),
      epoch,
      measurement: v3.baseline.digest,
    })
  }
}

// Each start follows a power failure. A node whose disk fails is restarted, as if it had crashed.
fn keep_running(id: NodeId, story: Story) {
  with Fs, Disk, FileInfo, FileControl = FakeDisk.new() {
    sim.with_crashes(() => {
      for _ in 0..3 {
        Disk.restart(Sim.below(9))
        run_node(id, story) catch _ { continue }
        return
      }
    })
  }
}

type Story = rivals | withdrawals | bans | quorums

fn run_node(id: NodeId, story: Story) {
  var collector = Collector.open("data", three_canaries, id)
  Outside.observe(collector.node)
  match story {
    :rivals => play_rivals(edit collector)
    :withdrawals => play_withdrawals(edit collector)
    :bans => play_bans(edit collector)
    :quorums => play_quorums(edit collector)
  }
}

// Two of the canaries vote for v2 before their nodes hear of v3. A node that restarts is only
// offered v3, which would win a second quorum if the node had forgotten its vote.
fn play_rivals(edit collector: Collector) {
  if collector.node.journal.is_empty() and collector.node.id < 2 { offer(edit collector, 1, v2) }
  offer(edit collector, 1, v3)
  for _ in 0..4 { talk(edit collector) }
}

test "whatever fails, no epoch ever has two baselines, and no node forgets" {
  set_time_limit(120s)
  sim.always(
    () => Outside.keeps_rules(),
    () => {
      simulate(() => sim.each_index(3, id => keep_running(id, :rivals)))
    },
  )
}

test "if nothing fails, every node reaches the next epoch" {
  sim.each_index(3, id => keep_running(id, :rivals))
  expect Outside.keeps_rules()
  expect [0, 1, 2].all(id => Outside.has_reached(id, 1))
}

const v4 = Candidate { serial: 3, baseline: Baseline { name: "v4", digest: "d4" } }

// Every canary matches v2, but only c1 does so before its node hears of the withdrawal. So v2 is
// dropped, which frees c1 to elect v3. In epoch 2, a withdrawal of v4 races with the votes for it.
// A node that restarts goes through it all again.
fn play_withdrawals(edit collector: Collector) {
  id = collector.node.id
  instruct(edit collector, :election(1, :staged(v2)))
  if id > 0 { instruct(edit collector, :election(1, :withdrawal(v2))) }

  report_match(edit collector, 1, v2)
  talk(edit collector)

  if id < 2 { offer(edit collector, 1, v3) }
  talk(edit collector)
  judge_device(edit collector)

  if id == 0 { instruct(edit collector, :election(2, :withdrawal(v4))) }

  offer(edit collector, 2, v4)
  sim.sleep(500ms)  // So the withdrawal only beats a node that's been held up.
  for _ in 0..2 { talk(edit collector) }  // A node that's behind gets its notices in the second.
  judge_device(edit collector)
}

test "whatever fails, two epochs with withdrawals keep every rule at every step" {
  set_time_limit(120s)
  sim.always(
    () => Outside.keeps_rules() and not Outside.has_said(:election(1, :promoted(v2))),
    () => {
      simulate(() => sim.each_index(3, id => keep_running(id, :withdrawals)))
    },
  )
}

test "if nothing fails, the first withdrawal is in time, and the second is too late" {
  sim.each_index(3, id => keep_running(id, :withdrawals))
  expect Outside.keeps_rules()
  expect [0, 1, 2].all(id => Outside.has_reached(id, 2))
  expect Outside.has_said(:election(1, :vote(0, v2)))
  expect Outside.has_said(:election(1, :dropped(v2)))
  expect Outside.has_said(:election(1, :promoted(v3)))
  expect Outside.has_said(:election(2, :refusal(0, v4)))
  expect Outside.has_judged(1, :pass)
    and Outside.has_judged(2, :drift)
    and Outside.has_judged(2, :unknown_epoch)
}

// Two devices report the first two baselines.
fn judge_old_devices(edit collector: Collector) {
  for epoch, measurement in [v1.digest, v2.baseline.digest] {
    judge(edit collector, Report { device: :ordinary("d1"), epoch, measurement })
  }
}

// Epoch 0 is retired ahead of time, and a revocation of v2 races with the votes for it. A node that
// restarts isn't told of either again, but is offered v2 and asked for its verdicts.
fn play_bans(edit collector: Collector) {
  id = collector.node.id
  if collector.node.journal.is_empty() {
    if id == 0 { instruct(edit collector, :ban(:retirement(1))) }
    if id == 2 {
      instruct(edit collector, :ban(:revocation(v2.baseline.digest)))
    }
  }

  offer(edit collector, 1, v2)
  for _ in 0..2 {
    judge_old_devices(edit collector)
    talk(edit collector)
  }

  offer(edit collector, 2, v2)
  judge_old_devices(edit collector)
}

test "whatever fails, a node keeps to each ban that it has heard" {
  set_time_limit(120s)
  sim.always(
    () => Outside.keeps_rules(),
    () => {
      simulate(() => sim.each_index(3, id => keep_running(id, :bans)))
    },
  )
}

test "if nothing fails, the revocation is too late for epoch 1, and in time for epoch 2" {
  sim.each_index(3, id => keep_running(id, :bans))
  expect Outside.keeps_rules()
  expect [0, 1, 2].all(id => Outside.has_reached(id, 1))
  expect Outside.has_said(:election(1, :refusal(2, v2)))
  expect [0, 1, 2].all(canary => Outside.has_said(:election(2, :refusal(canary, v2))))
  expect Outside.has_judged(0, :pass)
    and Outside.has_judged(0, :retired)
    and Outside.has_judged(1, :revoked)
}

const unanimous_v2 = Candidate { ..v2, quorum: 3 }
const restaged_v2 = Candidate { ..v2, serial: 2, quorum: 2 }

// Only n1 is told that v2 needs every canary, and only before it first restarts. But c3 is broken,
// so v2 waits until it's staged again at n3 with a lower quorum.
fn play_quorums(edit collector: Collector) {
  id = collector.node.id
  if id == 0 and collector.node.journal.is_empty() {
    instruct(edit collector, :election(1, :staged(unanimous_v2)))
  }

  if id < 2 { report_match(edit collector, 1, v2) }
  for _ in 0..2 { talk(edit collector) }

  if id == 2 { instruct(edit collector, :election(1, :staged(restaged_v2))) }

  for _ in 0..4 { talk(edit collector) }
}

test "whatever fails, a candidate that needs every canary isn't promoted without one" {
  set_time_limit(120s)
  early_promotion = Entry.election(1, :promoted(unanimous_v2))
  sim.always(
    () => Outside.keeps_rules() and not Outside.has_said(early_promotion),
    () => {
      simulate(() => sim.each_index(3, id => keep_running(id, :quorums)))
    },
  )
}

test "if nothing fails, the staging with the lower quorum wins on the first one's matches" {
  sim.each_index(3, id => keep_running(id, :quorums))
  expect Outside.keeps_rules()
  expect [0, 1, 2].all(id => Outside.has_reached(id, 1))
  expect [0, 1].all(canary => Outside.has_said(:election(1, :vote(canary, unanimous_v2))))

  expect Outside.has_said(:election(1, :dropped(unanimous_v2)))
  expect Outside.has_said(:election(1, :promoted(restaged_v2)))
}
