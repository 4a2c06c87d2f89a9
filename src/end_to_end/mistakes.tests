// Mistakes in the options or the script, which end the command with 2.
import server/scenarios { CommandResult, run_command }
import ../main { example, no_faults, with_tool }

const quorum_rule = "a quorum is a whole number, over half of the canaries and at most all of them"

test "a mistake in the options or the script exits with 2, before anything runs" with scenarios {
  with_tool(() => {
    stderr = "quorum: --quorum has to be more than half of the canaries, and at most all of them (see --help)\n"
    for options in [
      "--quorum 2",
      "--quorum 6",
      "--canaries 4 --quorum 2",
      "--canaries 6 --quorum 3",
    ] {
      expect run_command("- {options}", input: example) == CommandResult { exit_code: 2, stderr }
    }

    expect run_command("- --nodes 0", input: example).exit_code == 2
    expect run_command("- --nodes 2", input: example) == CommandResult {
      exit_code: 2,
      stderr: "quorum: line 11: the fleet has no such node (see --nodes)\n",
    }

    expect run_command("-", input: concat([example, [0xff]]))
      == CommandResult { exit_code: 2, stderr: "quorum: the script isn't UTF-8\n" }
    expect run_command("missing")
      == CommandResult { exit_code: 2, stderr: "quorum: \"missing\": no such file or folder\n" }
  })
}

test "a canary that the fleet doesn't have is a mistake in the script" with scenarios {
  input = "baseline v1 a1\nstage v2 b2 epoch 1\nreport c3 b2 epoch 1\nreport c4 b2 epoch 1\n"
  stderr = "quorum: line 4: the fleet has no such canary (see --canaries)\n"
  with_tool(() => {
    expect run_command("- --seed 1 --canaries 3", input: input)
      == CommandResult { exit_code: 2, stderr }
  })
}

test "a malformed ban is a mistake in the script" with scenarios {
  with_tool(() => {
    expect run_command("- --seed 1", input: "baseline v1 a1\nretire epoch 0\nretire 0\n")
      == CommandResult {
        exit_code: 2,
        stderr: "quorum: line 3: expected `retire epoch N [at NODE]`\n",
      }

    input = "baseline v1 a1\nstage v2 b2 epoch 1\nrevoke b2\nrevoke v2\n"
    expect run_command("- --seed 1", input: input)
      == CommandResult { exit_code: 2, stderr: "quorum: line 4: a digest has only hex digits\n" }
  })
}

test "a quorum that's too large, or comes after the node, is a mistake in the script"
    with scenarios {
  with_tool(() => {
    too_large = "baseline v1 a1a1\nstage v2 b2b2 epoch 1 quorum 5\nstage v3 c3c3 epoch 2 quorum 6\n"
    expect run_command("- --nodes 1 --canaries 5 {no_faults}", input: too_large)
      == CommandResult { exit_code: 2, stderr: "quorum: line 3: {quorum_rule}\n" }

    misplaced = """
      baseline v1 a1a1
      stage v2 b2b2 epoch 1 quorum 4 at n1
      wait 1
      stage v3 c3c3 epoch 2 at n1 quorum 4
      """
    stderr = "quorum: line 4: expected `stage NAME DIGEST epoch N [quorum Q] [at NODE]`\n"
    expect run_command("- --nodes 1 --canaries 5 {no_faults}", input: misplaced)
      == CommandResult { exit_code: 2, stderr }
  })
}

// Otherwise c1 and c3 would elect v2 at n1, while c2 and c4 elected v3 at n2.
test "a quorum of just half of the canaries is a mistake in the script" with scenarios {
  input = """
    baseline v1 a1
    stage v2 b2 epoch 1 quorum 2 at n1
    stage v3 c3 epoch 1 quorum 2 at n2
    report c1 b2 epoch 1 at n1
    report c3 b2 epoch 1 at n1
    report c2 c3 epoch 1 at n2
    report c4 c3 epoch 1 at n2
    """
  with_tool(() => {
    expect run_command("- --nodes 2 --canaries 4", input: input)
      == CommandResult { exit_code: 2, stderr: "quorum: line 2: {quorum_rule}\n" }
  })
}
