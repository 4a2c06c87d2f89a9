// The reports that are waiting for a node to restart.
import ./fleet { NodeId }
import ./node { Report }

// A report's turn is its place among all that have had to wait.
data Waiting { turn: Int, report: Report }

// Each node has its own list, so that a restart doesn't go through the other nodes' reports.
pub type ReportQueue {
  by_node: Map<NodeId, List<Waiting>> = Map(),
  for_any_node: List<Waiting> = [],
  next_turn: Int = 0,
}

pub fn ReportQueue.new() -> ReportQueue { ReportQueue {} }

// Whether a report is waiting that this node may judge.
pub spec fn ReportQueue.has_any_for(self, id: NodeId) -> Bool {
  @by_node.has(id) or not @for_any_node.is_empty()
}

// With no `at`, the report goes to the first node that takes its reports.
pub fn ReportQueue.add(edit self, take report: Report, at: NodeId?) {
  waiting = Waiting { turn: @next_turn, report }
  @next_turn += 1
  if at is some(id) {
    @by_node.get_or_insert(id, []).push(waiting)
  } else {
    @for_any_node.push(waiting)
  }
}

// Takes all the reports that this node may judge, in the order they came.
pub fn ReportQueue.take_for(edit self, id: NodeId) -> List<Report> {
  var taken = @by_node.swap_remove(id) else []
  taken.append(replace(edit @for_any_node, []))
  taken.sort_by(waiting => waiting.turn)

  var reports = List<Report>()
  for waiting in take taken { reports.push(take waiting.report) }
  reports
}

test "a node takes its own reports and those for any node, once and in the order they came" {
  reports = [0, 1, 2, 3].map(epoch => Report { device: :ordinary("d1"), epoch, measurement: "a1" })
  var queue = ReportQueue.new()
  queue.add(reports[0], at: 1)
  queue.add(reports[1], at: none)
  queue.add(reports[2], at: 0)
  queue.add(reports[3], at: 1)
  expect queue.take_for(1) == [reports[0], reports[1], reports[3]]
  expect queue.take_for(1).is_empty()
  expect queue.take_for(0) == [reports[2]]
}
