// What becomes of the instructions and reports that wait for a node that's down.
import server/scenarios { CommandResult, run_command }
import ../main { events_of, expect_run, lines_of, no_faults, with_tool }
import ./drawn
import ./events { Judgment }

test "a restarted node takes its instructions first, and then its reports in order" with scenarios {
  input = """
    baseline v1 a1
    crash n1
    stage v2 b2 epoch 1
    report c1 b2 epoch 1 at n1
    stage v3 c3 epoch 1
    report c1 c3 epoch 1 at n1
    report kiosk a1 epoch 0 at n1
    retire epoch 0
    wait 10
    restart n1
    """
  events = """
        0  n1 crashed
        0  the operator stages v2 (b2) for epoch 1
        0  the operator stages v3 (c3) for epoch 1
        0  the operator retires epoch 0
       10  n1 restarted in epoch 0
       10  n1 dropped v2 (b2) for epoch 1
       10  n1 judged c1 (b2) in epoch 1: unknown-epoch
       10  n1 judged c1 (c3) in epoch 1: unknown-epoch
       10  n1 promoted v3 (c3) for epoch 1
       10  n1 judged kiosk (a1) in epoch 0: retired
       10  the script ends, and the faults stop
       17  settled; the network lost 0 of 0 messages
       17  candidate v2 (b2) for epoch 1: passed over for v3 (c3)
       17  candidate v3 (c3) for epoch 1: promoted
       17  n1 is in epoch 1 with baseline v3 (c3); retired through epoch 0
    """
  expect_run("--nodes 1 --canaries 1 --quorum 1", input, events)
}

test "a restarted node knows all that waited for it before it votes on an old match"
    with scenarios {
  input = """
    baseline v1 a1
    report c1 b2 epoch 1
    crash n1
    report kiosk a1 epoch 0 at n1
    stage v2 b2 epoch 1
    report meter ff epoch 0 at n1
    withdraw v2
    revoke a1
    wait 100
    restart n1
    """
  events = """
        0  n1 judged c1 (b2) in epoch 1: unknown-epoch
        0  n1 crashed
        0  the operator stages v2 (b2) for epoch 1
        0  the operator withdraws v2 (b2) for epoch 1
        0  the operator revokes a1
      100  n1 restarted in epoch 0
      100  n1 dropped v2 (b2) for epoch 1
      100  n1 judged kiosk (a1) in epoch 0: revoked
      100  n1 judged meter (ff) in epoch 0: drift
      100  the script ends, and the faults stop
      107  settled; the network lost 0 of 0 messages
      107  candidate v2 (b2) for epoch 1: withdrawn
      107  n1 is in epoch 0 with baseline v1 (a1); revoked a1
    """
  expect_run("--nodes 1 --canaries 1 --quorum 1", input, events)
}

test "a withdrawal that waited for a node beats the matches that waited with it" with scenarios {
  input = """
    baseline v1 a1
    crash n1
    stage v2 b2 epoch 1
    report c1 b2 epoch 1 at n1
    report c2 b2 epoch 1 at n2
    report c4 b2 epoch 1 at n1
    withdraw v2
    wait 500
    restart n1
    """
  events = """
        0  n1 crashed
        0  the operator stages v2 (b2) for epoch 1
        0  n2 judged c2 (b2) in epoch 1: unknown-epoch
        0  the operator withdraws v2 (b2) for epoch 1
      500  n1 restarted in epoch 0
      500  n1 judged c1 (b2) in epoch 1: unknown-epoch
      500  n1 judged c4 (b2) in epoch 1: unknown-epoch
      500  the script ends, and the faults stop
      504  n1 dropped v2 (b2) for epoch 1
      506  n3 dropped v2 (b2) for epoch 1
      506  n2 dropped v2 (b2) for epoch 1
      513  settled; the network lost 0 of 414 messages
      513  candidate v2 (b2) for epoch 1: withdrawn
      513  n1 is in epoch 0 with baseline v1 (a1)
      513  n2 is in epoch 0 with baseline v1 (a1)
      513  n3 is in epoch 0 with baseline v1 (a1)
    """
  expect_run("--nodes 3 --canaries 5 --quorum 3", input, events)
}

test "a revocation that waited for a node beats a report that waited longer" with scenarios {
  actions = ["crash n1", "report k a1 epoch 0 at n1", "revoke a1", "wait 100", "restart n1"]
  with_tool(() => {
    expect lines_of(no_faults, actions).has("n1 judged k (a1) in epoch 0: revoked")
  })
}

test "the votes that a node cast before it crashed outlast a withdrawal that waited"
    with scenarios {
  actions = [
    "stage v2 b2 epoch 1",
    "report c1 b2 epoch 1 at n1",
    "report c4 b2 epoch 1 at n1",
    "crash n1",
    "report c2 b2 epoch 1 at n2",
    "withdraw v2",
  ]
  with_tool(() => {
    expect lines_of(no_faults, actions)
      .has("candidate v2 (b2) for epoch 1: promoted, as the withdrawal came too late")
  })
}

test "a restarted node drops candidates in the order that they were called off" with scenarios {
  actions = ["crash n1", "stage v2 b2 epoch 1", "stage v3 c3 epoch 2", "withdraw v3", "withdraw v2"]
  with_tool(() => {
    expect lines_of("--nodes 1 {no_faults}", actions).filter(line => line.contains("dropped"))
      == ["n1 dropped v3 (c3) for epoch 2", "n1 dropped v2 (b2) for epoch 1"]
  })
}

test "a restarted node drops what was called off, and then promotes, before it judges"
    with scenarios {
  input = """
    baseline v1 a1
    report c1 b2 epoch 1
    crash n1
    report kiosk b2 epoch 1
    stage v2 b2 epoch 1
    stage v3 c3 epoch 2
    stage v4 d4 epoch 3
    withdraw v4
    revoke c3
    wait 10
    restart n1
    """
  events = """
        0  n1 judged c1 (b2) in epoch 1: unknown-epoch
        0  n1 crashed
        0  the operator stages v2 (b2) for epoch 1
        0  the operator stages v3 (c3) for epoch 2
        0  the operator stages v4 (d4) for epoch 3
        0  the operator withdraws v4 (d4) for epoch 3
        0  the operator revokes c3
       10  n1 restarted in epoch 0
       10  n1 dropped v4 (d4) for epoch 3
       10  n1 dropped v3 (c3) for epoch 2
       10  n1 promoted v2 (b2) for epoch 1
       10  n1 judged kiosk (b2) in epoch 1: pass
       10  the script ends, and the faults stop
       17  settled; the network lost 0 of 0 messages
       17  candidate v2 (b2) for epoch 1: promoted
       17  candidate v3 (c3) for epoch 2: revoked
       17  candidate v4 (d4) for epoch 3: withdrawn
       17  n1 is in epoch 1 with baseline v2 (b2); revoked c3
    """
  expect_run("--nodes 1 --canaries 1 --quorum 1", input, events)
}

test "a staging that waited gets its votes, whatever waited behind it" with scenarios {
  actions = [
    "revoke ff",
    "report c1 b2 epoch 1",
    "crash n1",
    "report k b2 epoch 1",
    "stage v2 b2 epoch 1",
    each("show", "retire epoch 0", "revoke ff", "stage v3 c3 epoch 2"),
  ]
  with_tool(() => {
    expect lines_of("--nodes 1 --canaries 1 {no_faults}", actions)
      .has("n1 judged k (b2) in epoch 1: pass")
  })
}

// The audit checks each vote and verdict. This also reads the transcript as a user would.
test "no node passes or votes for anything against an instruction that waited for it" (seed: u64)
    with scenarios {
  set_time_limit(120s)
  with_tool(() => {
    var revoked = Set<(Text, Text)>()
    for event in events_of("--seed {seed} --crash 3", drawn.outage_actions(seed)) {
      match event {
        :revocation(digest, some(node)) => revoked.add((node, digest))
        :revocation(digest, none) => for id in 1..=3 { revoked.add(("n{id}", digest)) }
        :judged(report) if report.verdict == "pass" =>
          expect not revoked.has((report.node, report.digest))
        else => {}
      }
    }
  })
}

test "a report that finds every node down goes to the first that restarts" with scenarios {
  input = """
    baseline v1 a1
    crash n1
    crash n2
    crash n3
    report meter ff epoch 0 at n2
    report kiosk a1 epoch 0
    report gate a1 epoch 1 at n2
    report pump a1 epoch 0 at n1
    restart n2
    restart n3
    wait 500
    """
  events = """
        0  n1 crashed
        0  n2 crashed
        0  n3 crashed
        0  n2 restarted in epoch 0
        0  n2 judged meter (ff) in epoch 0: drift
        0  n2 judged kiosk (a1) in epoch 0: pass
        0  n2 judged gate (a1) in epoch 1: unknown-epoch
        0  n3 restarted in epoch 0
      500  the script ends, and the faults stop
      500  n1 restarted in epoch 0
      500  n1 judged pump (a1) in epoch 0: pass
      507  settled; the network lost 0 of 406 messages
      507  n1 is in epoch 0 with baseline v1 (a1)
      507  n2 is in epoch 0 with baseline v1 (a1)
      507  n3 is in epoch 0 with baseline v1 (a1)
    """
  expect_run("--nodes 3 --canaries 5 --quorum 3", input, events)
}

test "a rollout that begins with every node down gets through losses and crashes" with scenarios {
  input = """
    baseline v1 a1
    stage v2 b2 epoch 1 at n1
    crash n1
    crash n2
    crash n3
    report c1 b2 epoch 1
    report c2 b2 epoch 1
    restart n2
    restart n1
    restart n3
    wait 15
    report c3 b2 epoch 1
    retire epoch 0 at n3
    wait 40
    report kiosk a1 epoch 0
    report meter b2 epoch 1
    """
  stdout = """
    to replay: --seed 5 --nodes 3 --canaries 5 --quorum 3 --loss 30 --max-delay 4 --crash 2
        0  the operator stages v2 (b2) for epoch 1 at n1
        0  n1 crashed
        0  n2 crashed
        0  n3 crashed
        0  n2 restarted in epoch 0
        0  n2 judged c1 (b2) in epoch 1: unknown-epoch
        0  n2 judged c2 (b2) in epoch 1: unknown-epoch
        0  n1 restarted in epoch 0
        0  n3 restarted in epoch 0
        3  n2 crashed
        8  n2 restarted in epoch 0
       15  n1 judged c3 (b2) in epoch 1: unknown-epoch
       15  the operator retires epoch 0 at n3
       21  n3 promoted v2 (b2) for epoch 1
       26  n1 crashed
       27  n1 restarted in epoch 0
       27  n2 promoted v2 (b2) for epoch 1
       31  n1 promoted v2 (b2) for epoch 1
       46  n2 crashed
       53  n2 restarted in epoch 1
       55  n1 judged kiosk (a1) in epoch 0: retired
       55  n1 judged meter (b2) in epoch 1: pass
       55  the script ends, and the faults stop
       68  settled; the network lost 17 of 80 messages
       68  candidate v2 (b2) for epoch 1: promoted
       68  n1 is in epoch 1 with baseline v2 (b2); retired through epoch 0
       68  n2 is in epoch 1 with baseline v2 (b2); retired through epoch 0
       68  n3 is in epoch 1 with baseline v2 (b2); retired through epoch 0

    """
  with_tool(() => {
    expect run_command("- --seed 5 --loss 30 --max-delay 4 --crash 2", input: input)
      == CommandResult { stdout }
  })
}

test "a report that finds every node down leaves a seed's later crashes as they were"
    with scenarios {
  actions = ["crash n1", "crash n2", "report k a1 epoch 0", "restart n1", "wait 30"]
  with_tool(() => {
    input = "baseline v1 a1\n{actions.join("\n")}"
    result = run_command("- --seed 1 --nodes 2 --crash 5", input: input)
    expect result.stdout.contains(
      "pass\n   13  n1 crashed\n   20  n1 restarted in epoch 0\n   30  "
    )
  })
}

data AskedReport { device: Text, node: Text? }

// Follows the transcript with one queue for the whole fleet. A `show` marks each report's arrival.
test "each report is judged once, in its turn, as soon as a node that may judge it is running" (
  seed: u64,
) with scenarios {
  set_time_limit(120s)
  var actions = List<Text>(), to_come = Deque<AskedReport>()
  for action in drawn.outage_actions(seed) {
    if action.words().list() is ["report", device, ..] {
      actions.push("show")
      to_come.push_back(AskedReport { device, node: action.cut_text(" at ").1 })
    }

    actions.push(action)
  }

  with_tool(() => {
    var waiting = List<AskedReport>(), running = Set.of<Text>(["n1", "n2", "n3"])
    for event in events_of("--seed {seed} --crash 3", actions) {
      if event is :judged(Judgment { node, device, .. }) {
        turn = waiting.find_where(report => (report.node else node) == node)
          else panic("{node} judged {device}, which wasn't waiting")
        expect running.has(node) and waiting.remove(turn).device == device
      } else if event is not :promoted(_, _, _) | :dropped {
        for report in waiting {
          expect if report.node is some(node) { not running.has(node) } else { running.is_empty() }
        }
      }

      match event {
        :crashed(node) => _ = running.swap_remove(node)
        :restarted(node) => running.add(node)
        :state(state) if state.node == "n3" => if to_come.pop_front() is some(report) {
          waiting.push(report)
        }
        else => {}
      }
    }

    expect waiting.is_empty() and to_come.is_empty()
  })
}
