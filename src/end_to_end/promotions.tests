// Promotions: each takes a quorum, they come in the order of their epochs, and all nodes agree.
import random
import server/scenarios { run_command }
import ../main { lines_in, lines_of, matches_by, no_faults, with_tool }
import ../network { Percent }
import ../rollout
import ./events { final_states, read_event }

test "a node that's down doesn't hold up a quorum, and catches up later" with scenarios {
  with_tool(() => {
    matches = matches_by([1, 2, 4], "b2")
    lines = lines_of(no_faults, ["crash n3", "stage v2 b2 epoch 1", matches, "wait 20", "show"])
    expect lines.has("n3 is down, in epoch 0 with baseline v1 (a1)")
    expect lines.count(line => line == "n1 is in epoch 1 with baseline v2 (b2)") == 2
    expect lines.has("n3 is in epoch 1 with baseline v2 (b2)")
  })
}

type FewNodes = Int where 1 <= it <= 5
type FewCanaries = Int where 1 <= it <= 7
type ShortDelay = Int where 1 <= it <= 30

// Reads the transcript as a user would, without trusting the program's own audit.
test "a made-up rollout keeps the rules, whatever the fleet and its faults" (
  seed: u64,
  nodes: FewNodes,
  canaries: FewCanaries,
  is_unanimous: Bool,
  loss: Percent,
  max_delay: ShortDelay,
  crash: Percent,
) with scenarios {
  set_time_limit(120s)
  quorum = if is_unanimous { canaries } else { canaries / 2 + 1 }
  sizes = "--nodes {nodes} --canaries {canaries} --quorum {quorum}"
  with_tool(() => {
    result =
      run_command("--seed {seed} {sizes} --loss {loss} --max-delay {max_delay} --crash {crash}")
    expect result.exit_code == 0 and result.stderr == ""

    events = lines_in(result.stdout).map(line => read_event(line))
    var matches = Set<(Int, Text, Text)>(), digests = Map<Int, Text>()
    for event in events {
      match event {
        :judged(report) => if report.device.starts_with("c") {
          matches.add((report.epoch, report.digest, report.device))
        }
        :promoted(_, build, epoch) => {
          expect digests.get_or_insert(epoch, build.digest) == build.digest
          expect matches.count(seen => seen.0 == epoch and seen.1 == build.digest) >= quorum
        }
        else => {}
      }
    }

    states = final_states(events)
    expect states.size == nodes and states.all(state => state.is_up)
    expect states.all(
      state => (state.epoch, state.baseline) == (states[0].epoch, states[0].baseline)
    )
    script = rollout.make_script(random.stream(seed, 2), nodes, canaries)
    expect events.count(event => event is :judged(_)) == script.count("report")
  })
}
