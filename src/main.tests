// These tests run the real main on a simulated machine. Those here are about the command as a
// whole. Each other subject has a file in end_to_end/, which uses the helpers below.
import server/scenarios { CommandResult, main_host, run_command, write_file }
import ./end_to_end/events { Event, read_event }

pub const example: [u8] = embed "../examples/rollout.txt"
const first_example: [u8] = embed "../examples/first.txt"
const readme: [u8] = embed "../README.md"

pub const no_faults = "--seed 1 --loss 0 --max-delay 1 --crash 0"

pub fn with_tool(scene: fn()) { scenarios.run(main, autostart: false, scene) }

// Runs a script whose first baseline is v1, and returns what it prints, without the ticks.
pub fn lines_of(options: Str, actions: [Str]) -> List<Text> {
  result = run_command("- {options}", input: "baseline v1 a1\n{actions.join("\n")}")
  expect result.exit_code == 0 and result.stderr == ""
  lines_in(result.stdout)
}

// The same, with each line taken apart.
pub fn events_of(options: Str, actions: [Str]) -> List<Event> {
  lines_of(options, actions).map(line => read_event(line))
}

// What a run printed after its line of options, without the ticks.
pub fn lines_in(stdout: Str) -> List<Text> { stdout.lines()[1..].map(line => copy line[7..]) }

// The closing lines that say what became of each candidate.
pub fn outcomes_of(options: Str, actions: [Str]) -> List<Text> {
  lines_of(options, actions).filter(line => line.starts_with("candidate"))
}

// Runs a script with no faults, and compares all that it prints after the line of options.
pub fn expect_run(sizes: Str, input: Str, events: Str) {
  options = "--seed 1 {sizes} --loss 0 --max-delay 1 --crash 0"
  with_tool(() => {
    expect run_command("- {options}", input: input)
      == CommandResult { stdout: "to replay: {options}\n{events}\n" }
  })
}

// The lines of a script in which these canaries match a digest for epoch 1.
pub fn matches_by(canaries: [Int], digest: Str) -> Text {
  canaries.map(number => "report c{number} {digest} epoch 1").join("\n")
}

test "a whole run, with one node" with scenarios {
  input = """
    baseline v1 a1
    report d1 a1 epoch 0
    stage v2 b2 epoch 1
    report c1 b2 epoch 1
    crash n1
    report d1 b2 epoch 1
    report d2 a1 epoch 1
    wait 3
    show
    """
  stdout = """
    to replay: --seed 1 --nodes 1 --canaries 1 --quorum 1 --loss 0 --max-delay 1 --crash 0
        0  n1 judged d1 (a1) in epoch 0: pass
        0  the operator stages v2 (b2) for epoch 1
        0  n1 judged c1 (b2) in epoch 1: unknown-epoch
        0  n1 promoted v2 (b2) for epoch 1
        0  n1 crashed
        3  n1 is down, in epoch 1 with baseline v2 (b2)
        3  the script ends, and the faults stop
        3  n1 restarted in epoch 1
        3  n1 judged d1 (b2) in epoch 1: pass
        3  n1 judged d2 (a1) in epoch 1: drift
       10  settled; the network lost 0 of 0 messages
       10  candidate v2 (b2) for epoch 1: promoted
       10  n1 is in epoch 1 with baseline v2 (b2)

    """
  with_tool(() => {
    expect run_command("- --nodes 1 --canaries 1 {no_faults}", input: input)
      == CommandResult { stdout }
  })
}

test "a script file may have comments and upper-case digests, but C2 is no canary" with scenarios {
  script = """
    # The spring rollout.
    baseline v1 A1

    stage v2 B2 epoch 1  # Two of three will do.
    report c1 b2 epoch 1
    report C2 B2 epoch 1
    report camera a1 epoch 0
    """
  stdout = """
    to replay: --seed 1 --nodes 1 --canaries 3 --quorum 2 --loss 0 --max-delay 1 --crash 0
        0  the operator stages v2 (b2) for epoch 1
        0  n1 judged c1 (b2) in epoch 1: unknown-epoch
        0  n1 judged C2 (b2) in epoch 1: unknown-epoch
        0  n1 judged camera (a1) in epoch 0: pass
        0  the script ends, and the faults stop
        7  settled; the network lost 0 of 0 messages
        7  candidate v2 (b2) for epoch 1: waiting, with 1 of the 2 votes that it needs
        7  n1 is in epoch 0 with baseline v1 (a1)

    """
  with_tool(() => {
    write_file("spring.txt", script)
    expect run_command("spring.txt --nodes 1 --canaries 3 {no_faults}") == CommandResult { stdout }
  })
}

// Whether the README has a block of code with just these lines.
fn is_in_readme(block: Str) -> Bool {
  readme.contains("\n\n{block.lines().map(line => "    {line}\n").join("")}\n")
}

test "the README's rollout runs as it's shown" with scenarios {
  args = "examples/first.txt --seed 2"
  expect is_in_readme(first_example.utf8_lossy()) and is_in_readme("stet build\ntmp/main {args}")
  with_tool(() => {
    write_file("examples/first.txt", first_example)
    result = run_command(args)
    expect result.exit_code == 0 and result.stderr == "" and is_in_readme(result.stdout)
  })
}

test "the first line's options replay a run, and its log" with scenarios {
  with_tool(() => {
    first = run_command("- --log --nodes 4 --loss 40 --crash 3", input: example)
    expect first.exit_code == 0 and first.stderr.contains(`info: promoted node="n4"`)
    options = first.stdout.lines()[0].trim_prefix("to replay: ")
    expect run_command("- --log {options}", input: example) == first
  })
}

test "a seed alone replays a made-up rollout" with scenarios {
  with_tool(() => {
    first = run_command("--seed 7 --log")
    expect first.exit_code == 0 and first.stdout.contains("promoted")
    expect run_command("--seed 7 --log") == first
    expect run_command("--seed 8").stdout.lines()[1..] != first.stdout.lines()[1..]
  })
}

test "a full disk stops the run with 3" with scenarios {
  with_tool(() => {
    main_host().edit_disk(disk => { disk.free_bytes = 0 })
    result = run_command("-", input: example)
    expect result.exit_code == 3 and not result.stdout.contains("judged")
  })
}
