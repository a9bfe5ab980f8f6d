fn on(machine: Size, cause: Size? = none, preferred: Size? = none) -> Node {
  Node { machine, cause, preferred }
}

test "follows a message to its receipt before it goes on with the sender" {
  expect Schedule.by_cause([on(0), on(0), on(0, 4), on(1, 0), on(1)]).events == [0, 3, 4, 1, 2]
}

test "the first machine waits if it begins with a receipt" {
  expect Schedule.by_cause([on(0, 1), on(1)]).rows == [1, 0]
}

test "a receipt comes after its preferred send" {
  expect Schedule.by_cause([on(0), on(0), on(1, 0, preferred: 1)]).events == [0, 1, 2]
}

test "preferences that contradict each other don't stop it" {
  nodes: List<Node> = [on(0), on(0, 3, preferred: 5), on(0), on(1), on(1, 0, preferred: 2), on(1)]
  expect Schedule.by_cause(nodes).events == [0, 3, 4, 5, 1, 2]
}

test "a deadlock names the receipts in the circle, and not those that only wait for it" {
  nodes: List<Node> = [on(0, 2), on(1, 4), on(1), on(2, 2), on(2)]
  expect Schedule.by_cause(nodes) fails Deadlock { receipts: [1, 3] }
}

test "no events make an empty schedule" { expect Schedule.by_cause([]).events.is_empty() }

fn ranked(nodes: [Node], times: [Int]) -> List<Size> {
  Schedule.by_time(nodes, times.map(time => ranges.Range.exactly(time).rank())).events
}

test "ranks decide the order, and ties go by machine and then by line" {
  expect ranked([on(0), on(0), on(0), on(1), on(1)], [2, 2, 3, 1, 2]) == [3, 0, 1, 4, 2]
}

test "a rank outweighs a preference, but not a cause or a log's order" {
  expect ranked([on(0), on(0), on(1, 0, preferred: 1)], [0, 2, 1]) == [0, 2, 1]
  expect ranked([on(0, 1), on(1), on(2)], [0, 2, 1]) == [2, 1, 0]
  expect ranked([on(0), on(0), on(1)], [2, 0, 3]) == [0, 1, 2]
}
