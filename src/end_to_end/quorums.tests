// A staging's own quorum, which takes the place of `--quorum`.
import server/scenarios
import ../main { events_of, expect_run, lines_of, no_faults, with_tool }
import ./drawn { QuorumOfSeven }

test "a staging with a higher quorum waits for that many different canaries" with scenarios {
  input = """
    baseline v1 a1a1
    stage boot b2b2 epoch 1 quorum 5
    report c1 b2b2 epoch 1
    report c2 b2b2 epoch 1
    report c3 b2b2 epoch 1
    report c4 b2b2 epoch 1
    report c4 b2b2 epoch 1
    show
    report c5 b2b2 epoch 1
    report kiosk b2b2 epoch 1
    """
  events = """
        0  the operator stages boot (b2b2) for epoch 1 with quorum 5
        0  n1 judged c1 (b2b2) in epoch 1: unknown-epoch
        0  n1 judged c2 (b2b2) in epoch 1: unknown-epoch
        0  n1 judged c3 (b2b2) in epoch 1: unknown-epoch
        0  n1 judged c4 (b2b2) in epoch 1: unknown-epoch
        0  n1 judged c4 (b2b2) in epoch 1: unknown-epoch
        0  n1 is in epoch 0 with baseline v1 (a1a1)
        0  n1 judged c5 (b2b2) in epoch 1: unknown-epoch
        0  n1 promoted boot (b2b2) for epoch 1
        0  n1 judged kiosk (b2b2) in epoch 1: pass
        0  the script ends, and the faults stop
        7  settled; the network lost 0 of 0 messages
        7  candidate boot (b2b2) for epoch 1: promoted
        7  n1 is in epoch 1 with baseline boot (b2b2)
    """
  expect_run("--nodes 1 --canaries 5 --quorum 3", input, events)
}

test "a staging with a lower quorum needs no more, and the next one needs --quorum" with scenarios {
  input = """
    baseline v1 a1a1
    stage fix b2b2 epoch 1 quorum 3
    report c1 b2b2 epoch 1
    report c2 b2b2 epoch 1
    report c3 b2b2 epoch 1
    stage v3 c3c3 epoch 2
    report c1 c3c3 epoch 2
    report c2 c3c3 epoch 2
    report c3 c3c3 epoch 2
    report c4 c3c3 epoch 2
    """
  events = """
        0  the operator stages fix (b2b2) for epoch 1 with quorum 3
        0  n1 judged c1 (b2b2) in epoch 1: unknown-epoch
        0  n1 judged c2 (b2b2) in epoch 1: unknown-epoch
        0  n1 judged c3 (b2b2) in epoch 1: unknown-epoch
        0  n1 promoted fix (b2b2) for epoch 1
        0  the operator stages v3 (c3c3) for epoch 2
        0  n1 judged c1 (c3c3) in epoch 2: unknown-epoch
        0  n1 judged c2 (c3c3) in epoch 2: unknown-epoch
        0  n1 judged c3 (c3c3) in epoch 2: unknown-epoch
        0  n1 judged c4 (c3c3) in epoch 2: unknown-epoch
        0  the script ends, and the faults stop
        7  settled; the network lost 0 of 0 messages
        7  candidate fix (b2b2) for epoch 1: promoted
        7  candidate v3 (c3c3) for epoch 2: waiting, with 4 of the 5 votes that it needs
        7  n1 is in epoch 1 with baseline fix (b2b2)
    """
  expect_run("--nodes 1 --canaries 5 --quorum 5", input, events)
}

test "staging a build again with a lower quorum gets past a broken canary" with scenarios {
  input = """
    baseline v1 a1a1
    stage v2 b2b2 epoch 1 quorum 5
    report c1 b2b2 epoch 1
    report c2 b2b2 epoch 1
    report c3 b2b2 epoch 1
    report c4 b2b2 epoch 1
    stage v2 b2b2 epoch 1 quorum 4
    """
  events = """
        0  the operator stages v2 (b2b2) for epoch 1 with quorum 5
        0  n1 judged c1 (b2b2) in epoch 1: unknown-epoch
        0  n1 judged c2 (b2b2) in epoch 1: unknown-epoch
        0  n1 judged c3 (b2b2) in epoch 1: unknown-epoch
        0  n1 judged c4 (b2b2) in epoch 1: unknown-epoch
        0  the operator stages v2 (b2b2) for epoch 1 with quorum 4
        0  n1 dropped v2 (b2b2) for epoch 1
        0  n1 promoted v2 (b2b2) for epoch 1
        0  the script ends, and the faults stop
        7  settled; the network lost 0 of 0 messages
        7  candidate v2 (b2b2) for epoch 1: promoted by a later staging, with quorum 4
        7  candidate v2 (b2b2) for epoch 1: promoted
        7  n1 is in epoch 1 with baseline v2 (b2b2)
    """
  expect_run("--nodes 1 --canaries 5 --quorum 3", input, events)
}

test "a node that restarts still goes by the quorum that it heard from a peer" with scenarios {
  input = """
    baseline v1 a1a1
    stage v2 b2b2 epoch 1 quorum 4 at n1
    wait 10
    crash n2
    restart n2
    report c1 b2b2 epoch 1 at n2
    report c2 b2b2 epoch 1 at n2
    report c5 b2b2 epoch 1 at n2
    wait 20
    """
  events = """
        0  the operator stages v2 (b2b2) for epoch 1 with quorum 4 at n1
       10  n2 crashed
       10  n2 restarted in epoch 0
       10  n2 judged c1 (b2b2) in epoch 1: unknown-epoch
       10  n2 judged c2 (b2b2) in epoch 1: unknown-epoch
       10  n2 judged c5 (b2b2) in epoch 1: unknown-epoch
       30  the script ends, and the faults stop
       37  settled; the network lost 0 of 42 messages
       37  candidate v2 (b2b2) for epoch 1: waiting, with 3 of the 4 votes that it needs
       37  n1 is in epoch 0 with baseline v1 (a1a1)
       37  n2 is in epoch 0 with baseline v1 (a1a1)
       37  n3 is in epoch 0 with baseline v1 (a1a1)
    """
  expect_run("--nodes 3 --canaries 5 --quorum 3", input, events)
}

test "a staging shows its quorum even if it's the same as --quorum" with scenarios {
  with_tool(() => {
    expect lines_of(no_faults, ["stage v2 b2 epoch 1 quorum 03"])[0]
      == "the operator stages v2 (b2) for epoch 1 with quorum 3"
  })
}

// Reads the transcript as a user would, without trusting the program's own audit.
test "each candidate is promoted by its own quorum, or says how far short of it it is" (
  seed: u64,
  usual_quorum: QuorumOfSeven,
) with scenarios {
  set_time_limit(120s)
  options = "--seed {seed} --canaries 7 --quorum {usual_quorum} --loss 40 --crash 2"
  with_tool(() => {
    var quorums = Map<Text, Int>(), matches = Map<(Text, Int), Set<Text>>()
    for event in events_of(options, drawn.mixed_quorum_actions(seed)) {
      match event {
        :staging(build, _, quorum) => quorums[build.name] = quorum else usual_quorum
        :judged(report) =>
          matches.get_or_insert((report.digest, report.epoch), Set()).add(report.device)
        :promoted(_, build, epoch) =>
          expect matches[(build.digest, epoch)].size >= quorums[build.name]
        :outcome(build, epoch, wording) if wording.starts_with("waiting,") => {
          votes = matches.get_or_insert((build.digest, epoch), Set()).size
          expect votes < quorums[build.name]
          expect wording == "waiting, with {votes} of the {quorums[build.name]} votes that it needs"
        }
        else => {}
      }
    }
  })
}

test "one refusal drops a withdrawn candidate that needs every canary" with scenarios {
  input = """
    baseline v1 a1a1
    stage boot b2b2 epoch 1 quorum 5
    report c1 b2b2 epoch 1 at n1
    report c2 b2b2 epoch 1 at n1
    report c3 b2b2 epoch 1 at n1
    report c4 b2b2 epoch 1 at n1
    wait 20
    withdraw boot at n2
    wait 10
    report c5 b2b2 epoch 1 at n1
    """
  events = """
        0  the operator stages boot (b2b2) for epoch 1 with quorum 5
        0  n1 judged c1 (b2b2) in epoch 1: unknown-epoch
        0  n1 judged c2 (b2b2) in epoch 1: unknown-epoch
        0  n1 judged c3 (b2b2) in epoch 1: unknown-epoch
        0  n1 judged c4 (b2b2) in epoch 1: unknown-epoch
       20  the operator withdraws boot (b2b2) for epoch 1 at n2
       20  n2 dropped boot (b2b2) for epoch 1
       25  n1 dropped boot (b2b2) for epoch 1
       25  n3 dropped boot (b2b2) for epoch 1
       30  n1 judged c5 (b2b2) in epoch 1: unknown-epoch
       30  the script ends, and the faults stop
       43  settled; the network lost 0 of 50 messages
       43  candidate boot (b2b2) for epoch 1: withdrawn
       43  n1 is in epoch 0 with baseline v1 (a1a1)
       43  n2 is in epoch 0 with baseline v1 (a1a1)
       43  n3 is in epoch 0 with baseline v1 (a1a1)
    """
  expect_run("--nodes 3 --canaries 5 --quorum 3", input, events)
}

test "a revoked candidate is dropped once its own quorum is out of reach" with scenarios {
  input = """
    baseline v1 a1a1
    stage v2 b2b2 epoch 1 quorum 4
    report c1 b2b2 epoch 1
    report c2 b2b2 epoch 1
    report c3 b2b2 epoch 1
    revoke b2b2
    stage v2.1 c3c3 epoch 1
    report c1 c3c3 epoch 1
    report c2 c3c3 epoch 1
    report c3 c3c3 epoch 1
    """
  events = """
        0  the operator stages v2 (b2b2) for epoch 1 with quorum 4
        0  n1 judged c1 (b2b2) in epoch 1: unknown-epoch
        0  n1 judged c2 (b2b2) in epoch 1: unknown-epoch
        0  n1 judged c3 (b2b2) in epoch 1: unknown-epoch
        0  the operator revokes b2b2
        0  n1 dropped v2 (b2b2) for epoch 1
        0  the operator stages v2.1 (c3c3) for epoch 1
        0  n1 judged c1 (c3c3) in epoch 1: unknown-epoch
        0  n1 judged c2 (c3c3) in epoch 1: unknown-epoch
        0  n1 judged c3 (c3c3) in epoch 1: unknown-epoch
        0  n1 promoted v2.1 (c3c3) for epoch 1
        0  the script ends, and the faults stop
        7  settled; the network lost 0 of 0 messages
        7  candidate v2 (b2b2) for epoch 1: revoked
        7  candidate v2.1 (c3c3) for epoch 1: promoted
        7  n1 is in epoch 1 with baseline v2.1 (c3c3); revoked b2b2
    """
  expect_run("--nodes 1 --canaries 5 --quorum 3", input, events)
}

test "a candidate that's called off is dropped just when its own quorum is out of reach"
    with scenarios {
  quorum = each(3, 4, 5)
  order = each("withdraw v2", "revoke b2", "stage v3 c3 epoch 1")

  // Each node is home to one canary, so each node that's running casts one refusal.
  var actions = List.filled_by(5, id => "crash n{id + 1}")
  actions.extend(["stage v2 b2 epoch 1 quorum {quorum}", order])
  for id in 0..5 { actions.extend(["restart n{id + 1}", "wait 20"]) }
  with_tool(() => {
    lines = lines_of("--nodes 5 --quorum 4 {no_faults}", actions)
    drop = lines.find_where(line => line.contains("dropped v2")) else panic("it's dropped")
    refusals = lines[..drop].count(line => line.contains("restarted"))
    expect 5 - refusals == quorum - 1
  })
}
