// The facts about a fleet that every node is given, and that never change.
import ./firmware { Baseline }

// Nodes and canaries count from 0 in the code, and from 1 in their names.
pub type NodeId = Size
pub type Canary = Size

// Epoch 0 is the one that a fleet starts in.
pub type Epoch = Size

pub type Count = Int where 1 <= it <= 65_535

pub data Fleet { nodes: Count, canaries: Count, quorum: Count, first_baseline: Baseline }
  where is_quorum(quorum, canaries)

// The smallest quorum that this many canaries allow.
pub fn majority(canaries: Count) -> Count {
  claim 2 * (result - 1) <= canaries < 2 * result

  canaries / 2 + 1
}

// Whether so many canaries can be a quorum. Any two that can share a canary, whatever their sizes.
pub fn is_quorum(count: Count, canaries: Count) -> Bool { count <= canaries < 2 * count }

// The only node that may cast this canary's ballots.
pub fn Fleet.home(self, canary: Canary) -> NodeId {
  claim result < @nodes

  canary % @nodes
}

pub fn node_name(node: NodeId) -> Text { "n{node + 1}" }

pub fn canary_name(canary: Canary) -> Text { "c{canary + 1}" }

test majority {
  1 => 1
  2 => 2
  4 => 3
  5 => 3
}

test "a quorum is more than half of the canaries, and at most all of them" {
  counts: List<Count> = [1, 2, 3, 4, 5, 6]
  expect counts.filter(count => is_quorum(count, 4)) == [3, 4]
  expect counts.filter(count => is_quorum(count, 5)) == [3, 4, 5]
}

test "canaries are dealt out to the nodes in turn" {
  first_baseline = Baseline { name: "v1", digest: "a1" }
  fleet = Fleet { nodes: 3, canaries: 5, quorum: 3, first_baseline }
  expect [0, 1, 2, 3, 4].map(canary => node_name(fleet.home(canary))).join(" ") == "n1 n2 n3 n1 n2"
}
