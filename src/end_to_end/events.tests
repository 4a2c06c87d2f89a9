// Reads a transcript as a user would, for the tests that don't trust the program's own audit. It
// goes by the printed words alone, and has to share nothing with src/transcript.stet.

pub data Build { name: Text, digest: Text }
pub data Judgment { node: Text, device: Text, digest: Text, epoch: Int, verdict: Text }

// `bans` is all that the line has after the baseline.
pub data NodeState { node: Text, is_up: Bool, epoch: Int, baseline: Build, bans: Text }

pub type Event =
  | staging(Build, epoch: Int, quorum: Int?)
  | withdrawal(Build)
  | retirement(epoch: Int)
  | revocation(digest: Text, at: Text?)
  | judged(Judgment)
  | promoted(node: Text, Build, epoch: Int)
  | dropped
  | crashed(node: Text)
  | restarted(node: Text)
  | state(NodeState)
  | outcome(Build, epoch: Int, wording: Text)
  | script_ended
  | settled

// Takes a line without its tick. It panics at one that it doesn't know, so that a change of wording
// can't leave a test with nothing to check.
pub fn read_event(line: Str) -> Event {
  (head, tail) = line.cut_text(": ")
  match (head.words().list()[..], tail) {
    (["the", "operator", ..], none) => read_instruction(line)
    ([node, "judged", device, digest, "in", "epoch", epoch], some(verdict)) => :judged(Judgment {
      node,
      device,
      digest: digest_in(digest),
      epoch: number_in(epoch),
      verdict,
    })
    ([node, "promoted", name, digest, "for", "epoch", epoch], none) =>
      :promoted(node, build_in(name, digest), number_in(epoch))
    ([_, "dropped", _, _, "for", "epoch", _], none) => :dropped
    ([node, "crashed"], none) => :crashed(node)
    ([node, "restarted", "in", "epoch", _], none) => :restarted(node)
    ([_, "is", ..], none) => :state(read_state(line))
    (["candidate", name, digest, "for", "epoch", epoch], some(wording)) =>
      :outcome(build_in(name, digest), number_in(epoch), wording)
    (["the", "script", "ends,", ..], none) => :script_ended
    (["settled;", ..], none) => :settled
    else => panic("no event reads: {line}")
  }
}

fn read_instruction(line: Str) -> Event {
  (order, at) = line.trim_prefix("the operator ").cut_text(" at ")
  match order.words().list() {
    ["stages", name, digest, "for", "epoch", epoch] =>
      :staging(build_in(name, digest), number_in(epoch), none)
    ["stages", name, digest, "for", "epoch", epoch, "with", "quorum", quorum] =>
      :staging(build_in(name, digest), number_in(epoch), number_in(quorum))
    ["withdraws", name, digest, "for", "epoch", _] => :withdrawal(build_in(name, digest))
    ["retires", "epoch", epoch] => :retirement(number_in(epoch))
    ["revokes", digest] => :revocation(digest, at)
    else => panic("no instruction reads: {line}")
  }
}

fn read_state(line: Str) -> NodeState {
  state = line.cut(';').0
  as_if_up = state.replace(" is down, ", " is ")
  [node, "is", "in", "epoch", epoch, "with", "baseline", name, digest] =
    as_if_up.words().list() else panic("no node's state reads: {line}")
  NodeState {
    node,
    is_up: state == as_if_up,
    epoch: number_in(epoch),
    baseline: build_in(name, digest),
    bans: line[state.size..],
  }
}

fn build_in(name: Str, digest: Str) -> Build { Build { name, digest: digest_in(digest) } }

fn digest_in(word: Str) -> Text {
  expect word.starts_with("(") and word.ends_with(")")
  word[1..word.size - 1]
}

fn number_in(word: Str) -> Int { word.to_int() else panic("{word} isn't a number") }

// The state of each node, from the lines that close a run.
pub fn final_states(events: [Event]) -> List<NodeState> {
  settled = events.find(:settled) else panic("the run didn't settle")
  events[settled..].filter_map(event => if event is :state(state) { state } else { none })
}
