// The operator's script, which has the first baseline and then one action on each line.
import ./bans { Ban }
import ./firmware { Baseline, Digest }
import ./fleet { Count, Epoch, NodeId, is_quorum }
import ./node { Device, Report }
import ./round { Candidate }

pub data Staging { epoch: Epoch, candidate: Candidate }

// `at` is the node to tell, if the line names one.
pub type Action =
  | stage(Staging, at: NodeId?)
  | withdraw(Staging, at: NodeId?)
  | ban(Ban, at: NodeId?)
  | report(Report, at: NodeId?)
  | crash(NodeId)
  | restart(NodeId)
  | wait(ticks: Size)
  | show

pub data Script { first_baseline: Baseline, actions: List<Action> }

pub table Problem | message: Str {
  no_baseline     | "a script begins with `baseline NAME DIGEST`"
  bad_action      | "expected stage, withdraw, retire, revoke, report, crash, restart, wait or show"
  bad_stage       | "expected `stage NAME DIGEST epoch N [quorum Q] [at NODE]`"
  bad_withdraw    | "expected `withdraw NAME [at NODE]`"
  bad_retire      | "expected `retire epoch N [at NODE]`"
  bad_revoke      | "expected `revoke DIGEST [at NODE]`"
  bad_report      | "expected `report DEVICE DIGEST epoch N [at NODE]`"
  bad_operands    | "expected `crash NODE`, `restart NODE`, `wait TICKS` or `show`"
  bad_name        | "a name can't have control characters"
  bad_digest      | "a digest has only hex digits"
  bad_number      | "expected a whole number from 0 to 2^56"
  bad_quorum      | "a quorum is a whole number, over half of the canaries and at most all of them"
  first_epoch     | "epoch 0 already has its baseline"
  no_such_node    | "the fleet has no such node (see --nodes)"
  no_such_canary  | "the fleet has no such canary (see --canaries)"
  not_staged      | "no earlier line stages that name"
}

pub data InvalidLine { number: Int, problem: Problem }

type Parser { nodes: Count, canaries: Count, latest: Map<Text, Staging> = Map() }

pub fn parse(text: Str, nodes: Count, canaries: Count) -> Script {
  var parser = Parser { nodes, canaries }
  var first_baseline: Baseline? = none, actions = List<Action>()
  for index, line in text.lines() {
    words = line.cut('#').0.words().list()
    if words.is_empty() { continue }
    {
      if first_baseline is none {
        ["baseline", name, digest] = words else fail Problem.no_baseline
        first_baseline = parse_baseline(name, digest)
      } else {
        actions.push(parser.action(words, index))
      }
    } catch problem {
      fail InvalidLine { number: index + 1, problem }
    }
  }

  baseline = first_baseline else fail InvalidLine { number: 1, problem: :no_baseline }
  Script { first_baseline: baseline, actions }
}

// A candidate's serial is the index of the line that stages it.
fn Parser.action(edit self, words: [Str], line_index: Size) -> Action {
  match words {
    ["stage", name, digest, "epoch", number, ..] => {
      baseline = parse_baseline(name, digest)
      epoch = parse_number(number)
      if epoch == 0 { fail Problem.first_epoch }
      quorum = if words[5..] is ["quorum", count, ..] { @quorum(count) } else { none }
      rest = if quorum is none { words[5..] } else { words[7..] }
      staging = Staging { epoch, candidate: Candidate { serial: line_index, baseline, quorum } }
      @latest[name] = staging
      :stage(staging, @target(rest, :bad_stage))
    }
    ["withdraw", name, ..] => {
      staging = @latest.get(name) else fail Problem.not_staged
      :withdraw(staging, @target(words[2..], :bad_withdraw))
    }
    ["retire", "epoch", number, ..] =>
      :ban(:retirement(parse_number(number)), @target(words[3..], :bad_retire))
    ["revoke", digest, ..] =>
      :ban(:revocation(parse_digest(digest)), @target(words[2..], :bad_revoke))
    ["report", device, digest, "epoch", number, ..] => {
      measurement = parse_digest(digest)
      report = Report { device: @device(device), epoch: parse_number(number), measurement }
      :report(report, @target(words[5..], :bad_report))
    }
    ["crash", name] => :crash(@node(name))
    ["restart", name] => :restart(@node(name))
    ["wait", ticks] => :wait(parse_number(ticks))
    ["show"] => :show
    ["stage", ..] => fail Problem.bad_stage
    ["withdraw", ..] => fail Problem.bad_withdraw
    ["retire", ..] => fail Problem.bad_retire
    ["revoke", ..] => fail Problem.bad_revoke
    ["report", ..] => fail Problem.bad_report
    ["crash" | "restart" | "wait" | "show", ..] => fail Problem.bad_operands
    else => fail Problem.bad_action
  }
}

fn Parser.quorum(self, word: Str) -> Count {
  claim succeeds
    == (word.parse_digits(10) is some(given) and 2 * given > @canaries and given <= @canaries)
  claim if succeeds { word.parse_digits(10) is some(given) and result == given }

  number = word.parse_digits(10) else fail Problem.bad_quorum
  count = Count.of(number) else fail Problem.bad_quorum
  if not is_quorum(count, @canaries) { fail Problem.bad_quorum }
  count
}

fn Parser.target(self, rest: [Str], problem: Problem) -> NodeId? {
  match rest {
    [] => none
    ["at", name] => @node(name)
    else => fail problem
  }
}

fn Parser.node(self, name: Str) -> NodeId {
  digits = name.strip_prefix("n") else fail Problem.no_such_node
  position(digits, @nodes) else fail Problem.no_such_node
}

// A name such as c7 always means a canary, so that a slip in its number isn't silently ignored.
fn Parser.device(self, name: Str) -> Device {
  if name.strip_prefix("c") is some(digits)
      and not digits.is_empty()
      and digits.bytes.all(c => c.is_digit()) {
    return :canary(position(digits, @canaries) else fail Problem.no_such_canary)
  }

  :ordinary(parse_name(name))
}

// Turns a number from 1 to `count` into one that counts from 0.
fn position(digits: Str, count: Count) -> Size? {
  number = try digits.parse_digits(10)
  if 1 <= number <= count { Size(number - 1) } else { none }
}

fn parse_baseline(name: Str, digest: Str) -> Baseline {
  Baseline { name: parse_name(name), digest: parse_digest(digest) }
}

fn parse_name(word: Str) -> Text {
  if word.char_list().any(c => c.is_unsafe_to_print()) { fail Problem.bad_name }
  word
}

fn parse_digest(word: Str) -> Digest { firmware.parse_digest(word) else fail Problem.bad_digest }

fn parse_number(word: Str) -> Size {
  number = word.parse_digits(10) else fail Problem.bad_number
  Size.of(number) else fail Problem.bad_number
}
