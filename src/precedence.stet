// Works out what must have happened before what, with vector clocks.
import ./schedule { Node, Schedule, is_timing, previous }

// A set of events, given as the latest one on each machine, or `no_event`. A machine's earlier
// events are in the set too.
pub type Frontier = List<Int>

pub const no_event = -1

// Whether `from` is `to`, or a chain of messages and of steps on one machine leads from it to `to`.
pub spec fn leads_to(order: Schedule, from: Int, to: Int) -> Bool {
  decreases if 0 <= to < order.rows.size { order.rows[to] } else { 0 }

  if not 0 <= to < order.nodes.size { return false }
  node = order.nodes[to]
  from == to
    or (to > 0 and order.nodes[to - 1].machine == node.machine and leads_to(order, from, to - 1))
    or (node.cause is some(send) and leads_to(order, from, send))
}

// Whether `past` holds exactly the events that lead to `to`.
spec fn is_past_of(order: Schedule, past: [Int], to: Int) -> Bool {
  every from, node in order.nodes {
    node.machine < past.size and (from <= past[node.machine]) == leads_to(order, from, to)
  }
}

// `order` is some order that keeps the causes, to search in. The user sees History's `display`.
pub type Precedence { pub readonly order: Schedule, pub readonly pasts: List<Frontier> }
  claim @pasts.size == @order.nodes.size
  claim every event, past in @pasts { is_past_of(@order, past, event) }

pub fn Precedence.of(take order: Schedule, machine_count: Size) -> Precedence {
  require order.nodes.all(node => node.machine < machine_count)
  claim result.order == old order

  empty = List.filled(machine_count, no_event)
  var pasts = List.filled(order.nodes.size, empty)
  for row, event in order.events {
    invariant every done, past in pasts {
      if order.rows[done] < row { is_past_of(order, past, done) }
    }

    node = order.nodes[event]
    var past = empty
    if previous(order.nodes, event) is some(before) { past = union(past, pasts[before]) }
    if node.cause is some(send) { past = union(past, pasts[send]) }
    past[node.machine] = event
    proof only_earlier_rows_lead_to(order, event)
    pasts[event] = past
  }

  Precedence { order, pasts }
}

// Whether `first` is `second`, or must have happened before it.
pub fn Precedence.precedes(self, first: Size, second: Size) -> Bool {
  require first < @pasts.size, second < @pasts.size
  claim result == leads_to(@order, first, second)

  // So two events never precede each other.
  claim if result { @order.rows[first] <= @order.rows[second] }

  proof only_earlier_rows_lead_to(@order, second)
  first <= @pasts[second][@order.nodes[first].machine]
}

// Given some of one machine's events in order, returns how many don't have to follow `event`.
pub fn Precedence.count_not_after(self, events: [Size], event: Size) -> Size {
  claim if is_one_machine_in_order(@order, events) {
    every index, other in events { (index < result) == not leads_to(@order, event, other) }
  }

  proof later_events_follow(@order, events, event)
  count = events.partition_point(other => not @precedes(event, other))
  prove if count < events.size { leads_to(@order, event, events[count]) }
  count
}

pub spec fn is_one_machine_in_order(order: Schedule, events: [Size]) -> Bool {
  (every event in events { event < order.nodes.size }) and every later in 0..events.size {
    every earlier in 0..later {
      events[earlier] < events[later]
        and order.nodes[events[earlier]].machine == order.nodes[events[later]].machine
    }
  }
}

fn union(first: [Int], second: [Int]) -> Frontier {
  require first.size == second.size

  List.filled_by(first.size, machine => max(first[machine], second[machine]))
}

pub proof fn only_earlier_rows_lead_to(order: Schedule, to: Int) {
  require 0 <= to < order.nodes.size
  claim every from, row in order.rows {
    if leads_to(order, from, to) { row <= order.rows[to] }
  }

  decreases order.rows[to]

  node = order.nodes[to]
  if to > 0 and order.nodes[to - 1].machine == node.machine {
    only_earlier_rows_lead_to(order, to - 1)
  }

  if node.cause is some(send) { only_earlier_rows_lead_to(order, send) }
}

pub proof fn leads_forward_in_time(order: Schedule, times: [Size], from: Int, to: Int) {
  require is_timing(order.nodes, times), leads_to(order, from, to)
  claim 0 <= from < times.size, from == to or times[from] < times[to]
  decreases order.rows[to]

  if from != to {
    if to > 0
        and order.nodes[to - 1].machine == order.nodes[to].machine
        and leads_to(order, from, to - 1) {
      leads_forward_in_time(order, times, from, to - 1)
    } else {
      if order.nodes[to].cause is some(send) { leads_forward_in_time(order, times, from, send) }
    }
  }
}

pub proof fn leads_through(order: Schedule, from: Int, through: Int, to: Int) {
  claim if leads_to(order, from, through) and leads_to(order, through, to) {
    leads_to(order, from, to)
  }
}

pub proof fn leads_on(order: Schedule, from: Int, through: Int, to: Int) {
  require 0 <= through <= to < order.nodes.size
  require order.nodes[through].machine == order.nodes[to].machine
  claim if leads_to(order, from, through) { leads_to(order, from, to) }
  decreases to

  if through < to { leads_on(order, from, through, to - 1) }
}

proof fn later_events_follow(order: Schedule, events: [Size], from: Int) {
  claim if is_one_machine_in_order(order, events) {
    every later in 0..events.size {
      every earlier in 0..later {
        if leads_to(order, from, events[earlier]) { leads_to(order, from, events[later]) }
      }
    }
  }

  if is_one_machine_in_order(order, events) {
    prove every later in 0..events.size {
      every earlier in 0..later {
        if leads_to(order, from, events[earlier]) { leads_to(order, from, events[later]) }
      }
    } by {
      leads_on(order, from, events[earlier], events[later])
    }
  }
}
