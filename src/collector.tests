import codec
import random
import sim
import system { FakeDisk, FakeLog }
import ./round { Fact }
import ./samples { five_canaries, match_of, v1, v2, v3 }

const lone_node = Fleet { nodes: 1, canaries: 1, quorum: 1, first_baseline: v1 }

with Fs, Disk, FileInfo, FileControl = FakeDisk.new(), Log = FakeLog.new()

// Has canary 0 vote for v2, and then crashes.
fn vote_for_v2(fleet: Fleet) -> Node {
  var collector = Collector.open("data", fleet, 0)
  collector.take_instructions([:election(1, :staged(v2))])
  _ = collector.take_report(match_of(0, v2))
  collector.node
}

test "votes and promotions survive a power failure" {
  fleet = each(lone_node, five_canaries)
  before = vote_for_v2(fleet)
  Disk.restart(each(0..9))
  expect Collector.open("data", fleet, 0).node == before
  expect before.knows(:election(1, :vote(0, v2)))
}

test "a candidate's own quorum survives a power failure" {
  fleet = Fleet { ..five_canaries, nodes: 1 }
  boot = Candidate { ..v2, quorum: 5 }
  for canary in 0..5 {
    var collector = Collector.open("data", fleet, 0)
    if canary == 0 { collector.take_instructions([:election(1, :staged(boot))]) }
    expect collector.take_report(match_of(canary, boot)) == :unknown_epoch
    Disk.restart(0)
  }

  expect Collector.open("data", fleet, 0).node.winners == [boot]
}

test "a staging that was saved before they had quorums needs the fleet's" {
  saved = codec.from_hex("81abeda1025462bdf4c14b0f82b416ba750182df30f9ac42763242623201")
    else panic("it's hex")
  expect bytes.try_decode<Step>(saved) == Step { entries: [:election(1, :staged(v2))] }
}

// A record with every kind of entry, in hex, as it was written when bans were filed under epoch 0.
const old_record = """
  81abedaa025462bdf4c14b0f83b416ba75a9840182df30f9ac427632426232e001c18feb83b416ba75a9840182df30f9
  ac427632426232e001c21d560083b416ba75a9840182df30f9ac427632426232e001c15d8883b416ba75a9840182df30
  f9ac427632426232e001c14b0f83b416ba75a9840282df30f9ac4276334263330101c2611a0042633301c294a50083b4
  16ba75a9840282df30f9ac4276334263330101c1a4bb83b416ba75a9840282df30f9ac4276334263330101c1b10bc162
  940700c1b10bc1d4a742623200
  """

fn save_old_record() {
  record = codec.from_hex(old_record.replace("\n", "")) else panic("it's hex")
  var log = wal.open_blocking("data", "n1", _ => true)
  log.append(record)
}

fn revoke_v3() {
  var collector = Collector.open("data", lone_node, 0)
  collector.take_instructions([:ban(:revocation("c3"))])
}

test "an old log still opens, and so does one that has been added to since" {
  boot = Candidate { ..v3, quorum: 1 }
  facts: List<Fact> = [
    :staged(v2),
    :withdrawal(v2),
    :refusal(0, v2),
    :dropped(v2),
    :staged(boot),
    :measured(0, "c3"),
    :vote(0, boot),
    :promoted(boot),
  ]
  journal =
    facts.map(fact => Entry.election(1, fact)) + [:ban(:retirement(7)), :ban(:revocation("b2"))]

  save_old_record()
  expect Collector.open("data", lone_node, 0).node.journal == journal
  revoke_v3()
  expect Collector.open("data", lone_node, 0).node.journal == journal + [:ban(:revocation("c3"))]
}

test "a restarted node doesn't vote against itself" {
  _ = vote_for_v2(five_canaries)
  var collector = Collector.open("data", five_canaries, 0)
  collector.take_instructions([:election(1, :staged(v3))])
  _ = collector.take_report(match_of(0, v3))
  expect not collector.node.knows(:election(1, :vote(0, v3)))
  expect not collector.node.knows(:election(1, :refusal(0, v2)))
}

test "nothing is said until it's saved" {
  var collector = Collector.open("data", lone_node, 0)
  collector.take_instructions([:election(1, :staged(v2))])
  Disk.failing_syncs = 1000
  expect collector.take_report(match_of(0, v2)) fails _
  expect collector.take_report(match_of(0, v2)) fails _
  expect collector.receive(Message { from: 1, reached: 0, entries: [] }) fails _
  expect collector.gossip() fails _
  expect not Log.lines.any(line => line.contains("promoted"))
}

test "a node that carries on after its disk has failed still remembers all that it says" {
  var collector = Collector.open("data", five_canaries, 0)
  var said = List<Entry>()
  simulate(() => {
    collector.take_instructions([:election(1, :staged(v2))]) catch _ {}
    for canary in [0, 3] {
      _ = collector.take_report(match_of(canary, v2)) catch _ {}
      said.extend(collector.gossip().entries) catch _ {}
    }
  })

  Disk.restart(Sim.below(9))
  restarted = Collector.open("data", five_canaries, 0)
  expect said.all(entry => restarted.node.knows(entry))
}

test "a log from a fleet with a smaller quorum is refused" {
  _ = vote_for_v2(lone_node)
  expect Collector.open("data", five_canaries, 0) fails DiskProblem.breaks_rules
}

test "each event is logged once, with its node" {
  var collector = Collector.open("data", lone_node, 0)
  collector.take_instructions([:election(1, :staged(v2))])
  collector.take_instructions([:election(1, :withdrawal(v2))])
  collector.take_instructions([:election(1, :staged(v3))])
  for _ in 0..2 { _ = collector.take_report(match_of(0, v3)) }

  expect Log.lines == [
    "journal: n1 wasn't in data, so a new empty one was created there",
    `info: staged node="n1" candidate="v2" digest="b2" epoch=1`,
    `info: withdrawal node="n1" candidate="v2" digest="b2" epoch=1`,
    `info: refused node="n1" candidate="v2" digest="b2" canary="c1" epoch=1`,
    `info: dropped node="n1" candidate="v2" digest="b2" epoch=1`,
    `info: staged node="n1" candidate="v3" digest="c3" epoch=1`,
    `info: judged node="n1" device="c1" measured="c3" verdict="unknown-epoch" epoch=1`,
    `info: voted node="n1" candidate="v3" digest="c3" canary="c1" epoch=1`,
    `info: promoted node="n1" candidate="v3" digest="c3" epoch=1`,
    `info: judged node="n1" device="c1" measured="c3" verdict="pass" baseline="v3" epoch=1`,
  ]
}

test "bans survive a power failure, and are logged just when they're first heard" {
  entries = [Entry.ban(:retirement(7)), :ban(:revocation("b2"))]
  _ = vote_for_v2(lone_node)
  for _ in 0..2 {
    var collector = Collector.open("data", lone_node, 0)
    collector.take_instructions([entries[0]])
    _ = collector.receive(Message { from: 1, reached: 1, entries })
  }

  Disk.restart(each(0..9))
  restarted = Collector.open("data", lone_node, 0)
  expect restarted.node.retired_through() == 0
  expect restarted.node.judge(match_of(0, v2)) == :revoked
  expect Log.lines.filter(line => line.starts_with("info: re"))
    == [`info: retirement node="n1" epoch=7`, `info: revocation node="n1" digest="b2"`]
}

test "a withdrawal is logged if it's news, and whenever the operator gives it too late" (
  seed: u64,
) {
  var rng = random.new(seed), collector = Collector.open("data", lone_node, 0)
  var known = Set<Entry>(), expected = List<Text>()
  for step in 0..8 {
    reached = collector.node.epoch()
    journal = copy collector.node.journal
    is_from_operator = rng.chance(0.7)
    withdrawals: List<Instruction> =
      List.filled_by(rng.below(4), _ => Entry.election(rng.between(1, 3), :withdrawal(v2)))
    for entry in withdrawals {
      :election(epoch, _) = entry else panic("a withdrawal has an epoch")
      is_logged = if epoch <= reached { is_from_operator } else { not known.has(entry) }
      if is_logged {
        expected.push(`info: withdrawal node="n1" candidate="v2" digest="b2" ` + "epoch={epoch}")
      }

      known.add(entry)
    }

    if is_from_operator {
      collector.take_instructions(withdrawals)
    } else {
      _ = collector.receive(Message { from: 1, reached: 0, entries: withdrawals })
    }

    expect Log.lines.filter(line => line.contains("withdrawal")).sorted() == expected.sorted()
    expect collector.node.journal[journal.size..].all(
      entry => entry is :election(epoch, _) and epoch > reached
    )

    if step % 3 == 1 {
      collector.take_instructions([:election(reached + 1, :staged(v3))])
      _ = collector.take_report(Report { ..match_of(0, v3), epoch: reached + 1 })
    }
  }
}
