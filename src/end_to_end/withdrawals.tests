// Withdrawals that come in time, and the log of those that don't.
import server/scenarios { run_command }
import ../main { expect_run, lines_of, matches_by, no_faults, with_tool }

test "a withdrawal that every node is told of beats any later match" (seed: u8) with scenarios {
  with_tool(() => {
    matches = matches_by([1, 2, 3, 4, 5], "b2")
    actions = ["stage v2 b2 epoch 1", "wait 10", "withdraw v2", matches]
    lines = lines_of("--seed {seed} --crash 10", actions)
    expect lines.count(line => line.ends_with("dropped v2 (b2) for epoch 1")) == 3
    expect not lines.any(line => line.contains("promoted v2"))
  })
}

test "a withdrawal stops a build that was staged again at just one node" with scenarios {
  actions = [
    "stage v2 b2 epoch 1",
    "stage v2 b2 epoch 1 at n3",
    "withdraw v2",
    "report c1 b2 epoch 1 at n1",
    "report c2 b2 epoch 1 at n2",
    "report c4 b2 epoch 1 at n1",
  ]
  with_tool(() => {
    expect lines_of(no_faults, actions).last() == "n3 is in epoch 0 with baseline v1 (a1)"
  })
}

test "a withdrawal doesn't bring back the candidate that it replaced" with scenarios {
  input = """
    baseline v1 a1
    stage v2 b2 epoch 1
    report c1 b2 epoch 1
    stage v3 c3 epoch 1
    withdraw v3
    report c2 b2 epoch 1
    stage v4 d4 epoch 2
    report c1 d4 epoch 2
    report c2 d4 epoch 2
    """
  events = """
        0  the operator stages v2 (b2) for epoch 1
        0  n1 judged c1 (b2) in epoch 1: unknown-epoch
        0  the operator stages v3 (c3) for epoch 1
        0  n1 dropped v2 (b2) for epoch 1
        0  the operator withdraws v3 (c3) for epoch 1
        0  n1 dropped v3 (c3) for epoch 1
        0  n1 judged c2 (b2) in epoch 1: unknown-epoch
        0  the operator stages v4 (d4) for epoch 2
        0  n1 judged c1 (d4) in epoch 2: unknown-epoch
        0  n1 judged c2 (d4) in epoch 2: unknown-epoch
        0  the script ends, and the faults stop
        7  settled; the network lost 0 of 0 messages
        7  candidate v2 (b2) for epoch 1: replaced by a later candidate
        7  candidate v3 (c3) for epoch 1: withdrawn
        7  candidate v4 (d4) for epoch 2: waiting for epoch 1
        7  n1 is in epoch 0 with baseline v1 (a1)
    """
  expect_run("--nodes 1 --canaries 3 --quorum 2", input, events)
}

test "a withdrawal only takes the latest staging of its name" with scenarios {
  input = """
    baseline v1 a1
    stage v2 b2 epoch 1
    stage v2 b2 epoch 2
    withdraw v2
    report c1 b2 epoch 2
    report c1 b2 epoch 1
    show
    stage v2 b2 epoch 2
    """
  events = """
        0  the operator stages v2 (b2) for epoch 1
        0  the operator stages v2 (b2) for epoch 2
        0  the operator withdraws v2 (b2) for epoch 2
        0  n1 dropped v2 (b2) for epoch 2
        0  n1 judged c1 (b2) in epoch 2: unknown-epoch
        0  n1 judged c1 (b2) in epoch 1: unknown-epoch
        0  n1 promoted v2 (b2) for epoch 1
        0  n1 is in epoch 1 with baseline v2 (b2)
        0  the operator stages v2 (b2) for epoch 2
        0  n1 promoted v2 (b2) for epoch 2
        0  the script ends, and the faults stop
        7  settled; the network lost 0 of 0 messages
        7  candidate v2 (b2) for epoch 1: promoted
        7  candidate v2 (b2) for epoch 2: withdrawn
        7  candidate v2 (b2) for epoch 2: promoted
        7  n1 is in epoch 2 with baseline v2 (b2)
    """
  expect_run("--nodes 1 --canaries 1 --quorum 1", input, events)
}

test "a withdrawal that comes after the promotion is logged, and changes nothing" with scenarios {
  input = """
    baseline v1 a1
    stage v2 b2 epoch 1
    report c1 b2 epoch 1
    wait 50
    withdraw v2
    """
  stdout = """
    to replay: --seed 1 --nodes 1 --canaries 1 --quorum 1 --loss 0 --max-delay 1 --crash 0
        0  the operator stages v2 (b2) for epoch 1
        0  n1 judged c1 (b2) in epoch 1: unknown-epoch
        0  n1 promoted v2 (b2) for epoch 1
       50  the operator withdraws v2 (b2) for epoch 1
       50  the script ends, and the faults stop
       57  settled; the network lost 0 of 0 messages
       57  candidate v2 (b2) for epoch 1: promoted, as the withdrawal came too late
       57  n1 is in epoch 1 with baseline v2 (b2)

    """
  with_tool(() => {
    result = run_command("- --nodes 1 --canaries 1 {no_faults} --log", input: input)
    expect result.exit_code == 0 and result.stdout == stdout
    expect result.stderr.contains(`withdrawal node="n1" candidate="v2" digest="b2" epoch=1 tick=50`)
  })
}

test "a late withdrawal is logged each time, by just the nodes that are given it" with scenarios {
  input = """
    baseline v1 a1
    stage v2 b2 epoch 1
    report c1 b2 epoch 1 at n1
    wait 50
    crash n3
    withdraw v2
    wait 10
    withdraw v2 at n2
    withdraw v2 at n3
    wait 10
    """
  with_tool(() => {
    log = run_command("- --canaries 1 {no_faults} --log", input: input).stderr
    expect log.lines().filter_map(line => line.cut_text("withdrawal ").1).join("\n")
      == [
        `node="n1" candidate="v2" digest="b2" epoch=1 tick=50`,
        `node="n2" candidate="v2" digest="b2" epoch=1 tick=50`,
        `node="n2" candidate="v2" digest="b2" epoch=1 tick=60`,
        `node="n3" candidate="v2" digest="b2" epoch=1 tick=70`,
        `node="n3" candidate="v2" digest="b2" epoch=1 tick=70`,
      ].join("\n")
  })
}
