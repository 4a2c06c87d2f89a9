// Promotions: each takes a quorum, they come in the order of their epochs, and all nodes agree.
import random
import server/scenarios { run_command }
import ../main { expect_run, lines_in, lines_of, matches_by, no_faults, with_tool }
import ../network { Percent }
import ../rollout
import ./events { final_states, read_event }

test "a node that's down doesn't hold up a quorum, and catches up later" with scenarios {
  with_tool(() => {
    matches = matches_by([1, 2, 4], "b2")
    lines = lines_of(no_faults, ["crash n3", "stage v2 b2 epoch 1", matches, "wait 20", "show"])
    expect lines.has("n3 is down, in epoch 0 with baseline v1 (a1)")
    expect lines.count(line => line == "n1 is in epoch 1 with baseline v2 (b2)") == 2
    expect lines.has("n3 is in epoch 1 with baseline v2 (b2)")
  })
}

test "epochs are promoted in order, on matches that don't expire" with scenarios {
  input = """
    baseline v1 a1
    stage v3 c3 epoch 2
    report c1 c3 epoch 2
    report c2 c3 epoch 2
    report c1 b2 epoch 1
    report c1 dead epoch 1
    stage v2 b2 epoch 1
    report c3 b2 epoch 1
    report kiosk b2 epoch 1
    report kiosk b2 epoch 2
    """
  events = """
        0  the operator stages v3 (c3) for epoch 2
        0  n1 judged c1 (c3) in epoch 2: unknown-epoch
        0  n1 judged c2 (c3) in epoch 2: unknown-epoch
        0  n1 judged c1 (b2) in epoch 1: unknown-epoch
        0  n1 judged c1 (dead) in epoch 1: unknown-epoch
        0  the operator stages v2 (b2) for epoch 1
        0  n1 judged c3 (b2) in epoch 1: unknown-epoch
        0  n1 promoted v2 (b2) for epoch 1
        0  n1 promoted v3 (c3) for epoch 2
        0  n1 judged kiosk (b2) in epoch 1: pass
        0  n1 judged kiosk (b2) in epoch 2: drift
        0  the script ends, and the faults stop
        7  settled; the network lost 0 of 0 messages
        7  candidate v3 (c3) for epoch 2: promoted
        7  candidate v2 (b2) for epoch 1: promoted
        7  n1 is in epoch 2 with baseline v3 (c3)
    """
  expect_run("--nodes 1 --canaries 3 --quorum 2", input, events)
}

type FewNodes = Int where 1 <= it <= 5
type FewCanaries = Int where 1 <= it <= 7
type ShortDelay = Int where 1 <= it <= 30

// Reads the transcript as a user would, without trusting the program's own audit.
test "a made-up rollout keeps the rules, whatever the fleet and its faults" (
  seed: u64,
  nodes: FewNodes,
  canaries: FewCanaries,
  is_unanimous: Bool,
  loss: Percent,
  max_delay: ShortDelay,
  crash: Percent,
) with scenarios {
  set_time_limit(120s)
  quorum = if is_unanimous { canaries } else { canaries / 2 + 1 }
  sizes = "--nodes {nodes} --canaries {canaries} --quorum {quorum}"
  with_tool(() => {
    result =
      run_command("--seed {seed} {sizes} --loss {loss} --max-delay {max_delay} --crash {crash}")
    expect result.exit_code == 0 and result.stderr == ""

    events = lines_in(result.stdout).map(line => read_event(line))
    var matches = Set<(Int, Text, Text)>(), digests = Map<Int, Text>()
    for event in events {
      match event {
        :judged(report) => if report.device.starts_with("c") {
          matches.add((report.epoch, report.digest, report.device))
        }
        :promoted(_, build, epoch) => {
          expect digests.get_or_insert(epoch, build.digest) == build.digest
          expect matches.count(seen => seen.0 == epoch and seen.1 == build.digest) >= quorum
        }
        else => {}
      }
    }

    states = final_states(events)
    expect states.size == nodes and states.all(state => state.is_up)
    expect states.all(
      state => (state.epoch, state.baseline) == (states[0].epoch, states[0].baseline)
    )
    script = rollout.make_script(random.stream(seed, 2), nodes, canaries)
    expect events.count(event => event is :judged(_)) == script.count("report")
  })
}
