import ./schedule { Node }

// Machine 0 asks machine 1, and has its answer 10 later. Machine 2 takes no part.
fn round_trip(work: Nanos, is_steady: [Bool]) -> Timings? {
  nodes: List<Node> = [
    Node { machine: 0 },
    Node { machine: 0, cause: 3 },
    Node { machine: 1, cause: 0 },
    Node { machine: 1 },
    Node { machine: 2 },
  ]

  Timings.of(Schedule.by_cause(nodes), [0, 10, 0, work, 0], is_steady)
}

fn within(low: Nanos, high: Nanos) -> Range { Range { low, high } }

test "a round trip limits the other machine's times from both sides" {
  timings = round_trip(7, [true, true, true]) else panic("7 fits in 10")
  expect timings.since(0) == [within(0, 0), within(10, 10), within(0, 3), within(7, 10), Range {}]
  expect timings.since(3) == [within(-10, -7), within(0, 3), within(-7, -7), within(0, 0), Range {}]
}

test "work can fill a round trip, but a steady clock can't overrun it or go back" {
  work: Nanos = each(-1, 0, 10, 11)
  expect (round_trip(work, [true, true, true]) is not none) == (0 <= work <= 10)
  expect round_trip(work, [true, false, true])?.since(0)[3] == within(0, 10)
}

test "a chain that follows every clock in turn is followed to its end" {
  // Each machine sends to the one before it, and hears from the one after it 1 later. The first and
  // last have no steady clock, so the chain begins and ends by going back.
  count: Size = each(2..8)
  var nodes = List<Node>()
  for machine in 0..count {
    nodes.push(Node { machine })
    nodes.push(Node { machine, cause: if machine + 1 < count { 2 * machine + 2 } else { none } })
  }

  is_steady = List.filled_by(count, machine => 0 < machine < count - 1)
  timings = Timings.of(Schedule.by_cause(nodes), List.filled(2 * count, i128(1)), is_steady)
    else panic("nothing comes back round")
  expect timings.since(1)[2 * count - 2] == Range { high: count - 2 }
  expect timings.since(2 * count - 2)[1] == Range { low: 2 - count }
}
