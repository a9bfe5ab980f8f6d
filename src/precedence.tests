// Machine 0 sends to machine 1, which passes the message on to machine 2.
fn relay() -> Precedence {
  nodes: List<Node> = [
    Node { machine: 0 },
    Node { machine: 0 },
    Node { machine: 1, cause: 0 },
    Node { machine: 1 },
    Node { machine: 2 },
    Node { machine: 2, cause: 3 },
  ]

  Precedence.of(Schedule.by_cause(nodes), 4)
}

test "a cause reaches through a machine in between" {
  expect relay().precedes(0, 5) and not relay().precedes(5, 0)
}

test "events that no chain connects are in no order" {
  (first, second): (Size, Size) = each((1, 2), (1, 5), (0, 4), (3, 4))
  expect not relay().precedes(first, second) and not relay().precedes(second, first)
}

test "an event's past has the latest event that it knows of on each machine" {
  expect relay().pasts[5] == [0, 3, 5, no_event]
  expect relay().pasts[4] == [no_event, no_event, 4, no_event]
}
