// The command, which runs a script on a simulated cluster of collectors.
import cli
import error
import io
import random
import system
import ./audit { Violation }
import ./cluster { Cluster, Faults }
import ./collector
import ./fleet { Count, Fleet, is_quorum }
import ./network { Delay, Percent }
import ./rollout
import ./script { InvalidLine, Script }

// Runs a simulated cluster of collectors, which promote firmware baselines by a quorum of canaries.
data Options {
  // the operator's script, or - for standard input; without one, the seed makes one up
  script: cli.FileOrDash?,
  seed: u64?,            // replay the run that printed this seed
  nodes: Count = 3,      // how many collector nodes there are
  canaries: Count = 5,   // how many canary devices there are
  quorum: Count?,        // how many canaries have to match, by default just over half
  loss: Percent = 20,    // the percentage of messages that are lost
  max_delay: Delay = 8,  // the most ticks that a message takes
  crash: Percent = 1,    // the percentage chance that a node crashes at each tick
  log: Bool,             // log each node's events on standard error
}
  where quorum is not some(count) or is_quorum(count, canaries),
    "--quorum has to be more than half of the canaries, and at most all of them"

Options is cli.Cli { script as "SCRIPT" }

// Passes on the nodes' events if it's on. It leaves out the write-ahead log's own remarks, which
// name the temporary folder and so would differ in a replay.
data RunLog { is_on: Bool }

RunLog is Log {
  fn is_enabled(self, _level: system.LogLevel) -> Bool { @is_on }
  fn line(self, _line: LogLine) {}

  fn record(self, record: system.LogRecord) {
    if @is_on and record.kind is :event { Log.record(record) }
  }
}

fn run(options: Options, script: Script, seed: u64) {
  claim if succeeds { Cluster.settle returned _ }
  claim if audit.has_objected() { fails Violation(_) }

  quorum = options.quorum else fleet.majority(options.canaries)
  first_baseline = script.first_baseline
  fleet = Fleet { nodes: options.nodes, canaries: options.canaries, quorum, first_baseline }
  faults = Faults { loss: options.loss, max_delay: options.max_delay, crash: options.crash }

  sizes = "--nodes {fleet.nodes} --canaries {fleet.canaries} --quorum {fleet.quorum}"
  rates = "--loss {faults.loss} --max-delay {faults.max_delay} --crash {faults.crash}"
  io.write_stdout("to replay: --seed {seed} {sizes} {rates}\n")

  io.with_temp_folder(folder => {
    with Log = RunLog { is_on: options.log } {
      var cluster = Cluster.start(folder, fleet, faults, seed)
      for action in script.actions { cluster.perform(action) }
      cluster.settle()
    }
  })
}

type NotUtf8 {}

fn read_script(options: Options, seed: u64) -> Script {
  text = if options.script is some(file) {
    io.reader_or_stdin(file.path()).read_all().into_text() else fail NotUtf8 {}
  } else {
    // The cluster uses the seed's streams 0 and 1.
    rollout.make_script(random.stream(seed, 2), options.nodes, options.canaries)
  }

  script.parse(text, options.nodes, options.canaries)
}

fn report_error(exit_code: u8, message: Str) -> u8 {
  io.report(exit_code, "quorum: {system.unquoted_line(message)}")
}

fn main() -> u8 {
  // Whatever the audit objects to ends the command with 1.
  claim if audit.has_objected() { result == 1 }

  options = cli.read<Options>("quorum") catch e { return cli.report(e) }
  seed = options.seed else u64(Random.below(1_000_000_000))
  script = read_script(options, seed) catch e {
    return match e {
      InvalidLine(line) => report_error(2, "line {line.number}: {line.problem.message}")
      NotUtf8(_) => report_error(2, "the script isn't UTF-8")
      io.Error(reason) => report_error(2, "{reason}")
    }
  }

  run(options, script, seed) catch e {
    return match e {
      Violation(rule) => report_error(1, "seed {seed} broke a rule: {rule.message}")
      collector.DiskProblem(problem) => report_error(3, "a node can't start: {problem.message}")
      error.Error(reason) => report_error(3, "a node's log failed: {reason}")
      io.Error { reason: :closed, .. } => 141  // As SIGPIPE would.
      io.Error(reason) => report_error(3, "{reason}")
    }
  }

  0
}
