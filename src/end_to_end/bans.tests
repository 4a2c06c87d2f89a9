// Retirements and revocations: what they do to verdicts and to candidates, and how they spread.
import server/scenarios { run_command }
import ../main { events_of, expect_run, lines_of, no_faults, with_tool }
import ./drawn
import ./events { Judgment, final_states }

type FewEpochs = Int where 1 <= it <= 3

test "a retired epoch stops passing" with scenarios {
  input = """
    baseline v1 a1
    stage v2 b2 epoch 1
    report c1 b2 epoch 1
    report kiosk a1 epoch 0
    retire epoch 0
    report kiosk a1 epoch 0
    report meter ff epoch 0
    report kiosk b2 epoch 1
    """
  events = """
        0  the operator stages v2 (b2) for epoch 1
        0  n1 judged c1 (b2) in epoch 1: unknown-epoch
        0  n1 promoted v2 (b2) for epoch 1
        0  n1 judged kiosk (a1) in epoch 0: pass
        0  the operator retires epoch 0
        0  n1 judged kiosk (a1) in epoch 0: retired
        0  n1 judged meter (ff) in epoch 0: drift
        0  n1 judged kiosk (b2) in epoch 1: pass
        0  the script ends, and the faults stop
        7  settled; the network lost 0 of 0 messages
        7  candidate v2 (b2) for epoch 1: promoted
        7  n1 is in epoch 1 with baseline v2 (b2); retired through epoch 0
    """
  expect_run("--nodes 1 --canaries 1 --quorum 1", input, events)
}

test "an epoch can be retired ahead of time, and its digest is good in a later one" with scenarios {
  input = """
    baseline v1 a1
    retire epoch 1
    report kiosk a1 epoch 0
    show
    stage v2 b2 epoch 1
    report c1 b2 epoch 1
    report kiosk a1 epoch 0
    report kiosk b2 epoch 1
    show
    stage v3 c3 epoch 2
    report c1 c3 epoch 2
    retire epoch 0
    report kiosk b2 epoch 1
    stage v1 a1 epoch 3
    report c1 a1 epoch 3
    report kiosk c3 epoch 2
    report kiosk a1 epoch 3
    """
  events = """
        0  the operator retires epoch 1
        0  n1 judged kiosk (a1) in epoch 0: pass
        0  n1 is in epoch 0 with baseline v1 (a1)
        0  the operator stages v2 (b2) for epoch 1
        0  n1 judged c1 (b2) in epoch 1: unknown-epoch
        0  n1 promoted v2 (b2) for epoch 1
        0  n1 judged kiosk (a1) in epoch 0: retired
        0  n1 judged kiosk (b2) in epoch 1: pass
        0  n1 is in epoch 1 with baseline v2 (b2); retired through epoch 0
        0  the operator stages v3 (c3) for epoch 2
        0  n1 judged c1 (c3) in epoch 2: unknown-epoch
        0  n1 promoted v3 (c3) for epoch 2
        0  the operator retires epoch 0
        0  n1 judged kiosk (b2) in epoch 1: retired
        0  the operator stages v1 (a1) for epoch 3
        0  n1 judged c1 (a1) in epoch 3: unknown-epoch
        0  n1 promoted v1 (a1) for epoch 3
        0  n1 judged kiosk (c3) in epoch 2: pass
        0  n1 judged kiosk (a1) in epoch 3: pass
        0  the script ends, and the faults stop
        7  settled; the network lost 0 of 0 messages
        7  candidate v2 (b2) for epoch 1: promoted
        7  candidate v3 (c3) for epoch 2: promoted
        7  candidate v1 (a1) for epoch 3: promoted
        7  n1 is in epoch 3 with baseline v1 (a1); retired through epoch 1
    """
  expect_run("--nodes 1 --canaries 1 --quorum 1", input, events)
}

test "a revoked baseline stops passing, and a node's line lists its bans" with scenarios {
  input = """
    baseline v1 a1
    stage v2 b2 epoch 1
    report c1 b2 epoch 1
    revoke B2
    report kiosk b2 epoch 1
    report kiosk b2 epoch 0
    report kiosk b2 epoch 2
    report meter a1 epoch 0
    stage v3 c3 epoch 2
    report c1 c3 epoch 2
    retire epoch 1
    revoke 9
    revoke 10
    revoke b2
    report kiosk b2 epoch 1
    report meter a1 epoch 0
    report kiosk c3 epoch 2
    """
  events = """
        0  the operator stages v2 (b2) for epoch 1
        0  n1 judged c1 (b2) in epoch 1: unknown-epoch
        0  n1 promoted v2 (b2) for epoch 1
        0  the operator revokes b2
        0  n1 judged kiosk (b2) in epoch 1: revoked
        0  n1 judged kiosk (b2) in epoch 0: drift
        0  n1 judged kiosk (b2) in epoch 2: unknown-epoch
        0  n1 judged meter (a1) in epoch 0: pass
        0  the operator stages v3 (c3) for epoch 2
        0  n1 judged c1 (c3) in epoch 2: unknown-epoch
        0  n1 promoted v3 (c3) for epoch 2
        0  the operator retires epoch 1
        0  the operator revokes 9
        0  the operator revokes 10
        0  the operator revokes b2
        0  n1 judged kiosk (b2) in epoch 1: revoked
        0  n1 judged meter (a1) in epoch 0: retired
        0  n1 judged kiosk (c3) in epoch 2: pass
        0  the script ends, and the faults stop
        7  settled; the network lost 0 of 0 messages
        7  candidate v2 (b2) for epoch 1: promoted, and revoked
        7  candidate v3 (c3) for epoch 2: promoted
        7  n1 is in epoch 2 with baseline v3 (c3); retired through epoch 1; revoked 10 9 b2
    """
  expect_run("--nodes 1 --canaries 1 --quorum 1", input, events)
}

test "a node that's down shows the bans that it last knew" with scenarios {
  actions = [
    "stage v2 b2 epoch 1",
    "report c1 b2 epoch 1",
    "retire epoch 72057594037927936",
    "revoke a1",
    "crash n1",
    "revoke 0",
    "show",
  ]
  with_tool(() => {
    lines = lines_of("--nodes 1 --canaries 1 {no_faults}", actions)
    state = "in epoch 1 with baseline v2 (b2); retired through epoch 0; revoked"
    expect lines.has("n1 is down, {state} a1") and lines.last() == "n1 is {state} 0 a1"
  })
}

test "every candidate with a revoked digest is dropped, and a good one is promoted" with scenarios {
  input = """
    baseline v1 a1
    stage v2 b2 epoch 1
    report c1 b2 epoch 1
    revoke b2
    report c2 b2 epoch 1
    stage hotfix b2 epoch 1
    stage v3 c3 epoch 1
    report c1 c3 epoch 1
    report c2 c3 epoch 1
    report c1 b2 epoch 2
    report c2 b2 epoch 2
    stage v4 b2 epoch 2
    """
  events = """
        0  the operator stages v2 (b2) for epoch 1
        0  n1 judged c1 (b2) in epoch 1: unknown-epoch
        0  the operator revokes b2
        0  n1 dropped v2 (b2) for epoch 1
        0  n1 judged c2 (b2) in epoch 1: unknown-epoch
        0  the operator stages hotfix (b2) for epoch 1
        0  n1 dropped hotfix (b2) for epoch 1
        0  the operator stages v3 (c3) for epoch 1
        0  n1 judged c1 (c3) in epoch 1: unknown-epoch
        0  n1 judged c2 (c3) in epoch 1: unknown-epoch
        0  n1 promoted v3 (c3) for epoch 1
        0  n1 judged c1 (b2) in epoch 2: unknown-epoch
        0  n1 judged c2 (b2) in epoch 2: unknown-epoch
        0  the operator stages v4 (b2) for epoch 2
        0  n1 dropped v4 (b2) for epoch 2
        0  the script ends, and the faults stop
        7  settled; the network lost 0 of 0 messages
        7  candidate v2 (b2) for epoch 1: revoked
        7  candidate hotfix (b2) for epoch 1: revoked
        7  candidate v3 (c3) for epoch 1: promoted
        7  candidate v4 (b2) for epoch 2: revoked
        7  n1 is in epoch 1 with baseline v3 (c3); revoked b2
    """
  expect_run("--nodes 1 --canaries 3 --quorum 2", input, events)
}

test "a quorum that votes before it hears of a revocation still promotes" with scenarios {
  input = """
    baseline v1 a1
    stage v2 b2 epoch 1
    revoke b2 at n2
    report c1 b2 epoch 1 at n1
    report kiosk b2 epoch 1 at n1
    report kiosk b2 epoch 1 at n2
    wait 20
    report kiosk b2 epoch 1 at n1
    report kiosk b2 epoch 1 at n2
    """
  events = """
        0  the operator stages v2 (b2) for epoch 1
        0  the operator revokes b2 at n2
        0  n1 judged c1 (b2) in epoch 1: unknown-epoch
        0  n1 promoted v2 (b2) for epoch 1
        0  n1 judged kiosk (b2) in epoch 1: pass
        0  n2 judged kiosk (b2) in epoch 1: unknown-epoch
        6  n2 promoted v2 (b2) for epoch 1
       20  n1 judged kiosk (b2) in epoch 1: revoked
       20  n2 judged kiosk (b2) in epoch 1: revoked
       20  the script ends, and the faults stop
       27  settled; the network lost 0 of 11 messages
       27  candidate v2 (b2) for epoch 1: promoted, and revoked
       27  n1 is in epoch 1 with baseline v2 (b2); revoked b2
       27  n2 is in epoch 1 with baseline v2 (b2); revoked b2
    """
  expect_run("--nodes 2 --canaries 1 --quorum 1", input, events)
}

test "a revoked candidate is dropped at the very ticks that a withdrawn one is" (
  seed: u64,
  epoch: FewEpochs,
  is_for_one_node: Bool,
) with scenarios {
  set_time_limit(120s)
  staging = "baseline v1 a1\nstage v2 b2 epoch {epoch} at n1\nreport c1 b2 epoch {epoch}\nwait 7"
  at = if is_for_one_node { "at n2" } else { "" }
  with_tool(() => {
    var drops = List<List<Text>>()
    for order in ["withdraw v2", "revoke b2"] {
      result = run_command("- --seed {seed} --crash 3", input: "{staging}\n{order} {at}\nwait 30")
      drops.push(
        result.stdout.lines().filter(line => line.contains("dropped")).map(line => copy line)
      )
    }

    expect drops[0].size == 3 and drops[1] == drops[0]
  })
}

test "bans wait for a node that's down, spread after the last election, and survive restarts"
    with scenarios {
  input = """
    baseline v1 a1
    stage v2 b2 epoch 1
    report c1 b2 epoch 1 at n1
    wait 20
    crash n2
    retire epoch 0 at n1
    revoke b2 at n2
    report kiosk a1 epoch 0 at n1
    report meter b2 epoch 1 at n1
    wait 20
    show
    restart n2
    report kiosk a1 epoch 0 at n2
    report meter b2 epoch 1 at n2
    wait 20
    crash n1
    crash n2
    restart n1
    restart n2
    report kiosk a1 epoch 0 at n2
    report meter b2 epoch 1 at n1
    """
  events = """
        0  the operator stages v2 (b2) for epoch 1
        0  n1 judged c1 (b2) in epoch 1: unknown-epoch
        0  n1 promoted v2 (b2) for epoch 1
        6  n2 promoted v2 (b2) for epoch 1
       20  n2 crashed
       20  the operator retires epoch 0 at n1
       20  the operator revokes b2 at n2
       20  n1 judged kiosk (a1) in epoch 0: retired
       20  n1 judged meter (b2) in epoch 1: pass
       40  n1 is in epoch 1 with baseline v2 (b2); retired through epoch 0
       40  n2 is down, in epoch 1 with baseline v2 (b2)
       40  n2 restarted in epoch 1
       40  n2 judged kiosk (a1) in epoch 0: pass
       40  n2 judged meter (b2) in epoch 1: revoked
       60  n1 crashed
       60  n2 crashed
       60  n1 restarted in epoch 1
       60  n2 restarted in epoch 1
       60  n2 judged kiosk (a1) in epoch 0: retired
       60  n1 judged meter (b2) in epoch 1: revoked
       60  the script ends, and the faults stop
       67  settled; the network lost 0 of 23 messages
       67  candidate v2 (b2) for epoch 1: promoted, and revoked
       67  n1 is in epoch 1 with baseline v2 (b2); retired through epoch 0; revoked b2
       67  n2 is in epoch 1 with baseline v2 (b2); retired through epoch 0; revoked b2
    """
  expect_run("--nodes 2 --canaries 1 --quorum 1", input, events)
}

test "a node that catches up learns the bans with the promotion" with scenarios {
  input = """
    baseline v1 a1
    crash n3
    stage v2 b2 epoch 1
    report c1 b2 epoch 1 at n1
    report c2 b2 epoch 1 at n2
    report c4 b2 epoch 1 at n1
    wait 20
    revoke b2 at n1
    retire epoch 0 at n1
    wait 17
    crash n2
    restart n3
    wait 3
    report kiosk b2 epoch 1 at n3
    report meter a1 epoch 0 at n3
    wait 20
    """
  events = """
        0  n3 crashed
        0  the operator stages v2 (b2) for epoch 1
        0  n1 judged c1 (b2) in epoch 1: unknown-epoch
        0  n2 judged c2 (b2) in epoch 1: unknown-epoch
        0  n1 judged c4 (b2) in epoch 1: unknown-epoch
        5  n1 promoted v2 (b2) for epoch 1
        6  n2 promoted v2 (b2) for epoch 1
       20  the operator revokes b2 at n1
       20  the operator retires epoch 0 at n1
       37  n2 crashed
       37  n3 restarted in epoch 0
       40  n3 promoted v2 (b2) for epoch 1
       40  n3 judged kiosk (b2) in epoch 1: revoked
       40  n3 judged meter (a1) in epoch 0: retired
       60  the script ends, and the faults stop
       60  n2 restarted in epoch 1
       67  settled; the network lost 0 of 56 messages
       67  candidate v2 (b2) for epoch 1: promoted, and revoked
       67  n1 is in epoch 1 with baseline v2 (b2); retired through epoch 0; revoked b2
       67  n2 is in epoch 1 with baseline v2 (b2); retired through epoch 0; revoked b2
       67  n3 is in epoch 1 with baseline v2 (b2); retired through epoch 0; revoked b2
    """
  expect_run("--nodes 3 --canaries 5 --quorum 3", input, events)
}

// Reads the transcript as a user would, without trusting the program's own audit.
test "bans are only the operator's, are never undone, and end up at every node" (seed: u64)
    with scenarios {
  set_time_limit(120s)
  with_tool(() => {
    events = events_of("--seed {seed} --loss 40 --crash 2", drawn.banning_actions(seed))
    var revoked = Set<Text>(), highest_retirement = -1, reached = Map<Text, Int>()
    var condemned = Set<(Text, Text)>(), retired_through = Map<Text, Int>()
    for event in events {
      match event {
        :revocation(digest, _) => revoked.add(digest)
        :retirement(epoch) => highest_retirement = max(highest_retirement, epoch)
        :promoted(node, _, epoch) => reached[node] = epoch
        :judged(Judgment { node, digest, epoch, verdict, .. }) => {
          edit retired = retired_through.get_or_insert(node, -1)
          if verdict == "pass" { expect epoch > retired and not condemned.has((node, digest)) }
          if verdict == "revoked" {
            expect revoked.has(digest)
            condemned.add((node, digest))
          }

          if verdict == "retired" {
            expect epoch <= highest_retirement and epoch < reached[node]
            retired = max(retired, epoch)
          }
        }
        else => {}
      }
    }

    last_retired = min(highest_retirement, (reached.get("n1") else 0) - 1)
    var bans = ""
    if last_retired >= 0 { bans.add("; retired through epoch {last_retired}") }
    if not revoked.is_empty() { bans.add("; revoked {revoked.keys().sorted().join(" ")}") }
    expect final_states(events).map(state => state.bans) == [bans, bans, bans]
  })
}
