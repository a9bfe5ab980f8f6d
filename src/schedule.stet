// Puts the events in one order, in which each comes after everything that it waits for.
import ./ranges { Rank }

// An event waits for the one before it on its machine, and a receipt also waits for its `cause`,
// which is a send. `preferred` is a later send that it should follow too, if that's possible.
pub data Node { machine: Size, cause: Size? = none, preferred: Size? = none }

// Receipts that wait for each other. Each one's cause comes after the next receipt in the list, on
// that receipt's machine, and the last one's comes after the first.
pub data Deadlock { receipts: List<Size> }

pub spec fn Deadlock.is_circle_of(self, nodes: [Node]) -> Bool {
  @receipts.size > 0
    and waits_for(nodes, @receipts[@receipts.size - 1], @receipts[0])
    and every index in 1..@receipts.size {
      waits_for(nodes, @receipts[index - 1], @receipts[index])
    }
}

// Whether the receipt's cause is on the other event's machine, and isn't before that event.
pub spec fn waits_for(nodes: [Node], receipt: Size, other: Size) -> Bool {
  receipt < nodes.size
    and nodes[receipt].cause is some(send)
    and other <= send < nodes.size
    and nodes[other].machine == nodes[send].machine
}

// What decides between events that are both ready to go next.
pub type Ordering = by_cause | by_time

// `rows` has each event's position in the order, and `events` has the event at each position.
pub type Schedule {
  pub readonly ordering: Ordering,
  pub readonly nodes: List<Node>,
  pub readonly rows: List<Size>,
  pub readonly events: List<Size>,
}
  claim @nodes.size == @rows.size == @events.size, is_grouped(@nodes)

  // Every event has a row of its own, and every row has an event.
  claim every event, row in @rows { row < @events.size and @events[row] == event }
  claim every row, event in @events { event < @rows.size and @rows[event] == row }

  // Each machine's own order is preserved.
  claim every later in 0..@nodes.size {
    every earlier in 0..later {
      if @nodes[earlier].machine == @nodes[later].machine { @rows[earlier] < @rows[later] }
    }
  }

  // No message arrives before it leaves.
  claim every receipt, node in @nodes {
    if node.cause is some(send) { send < @rows.size and @rows[send] < @rows[receipt] }
  }

pub spec fn is_grouped(nodes: [Node]) -> Bool {
  every later in 0..nodes.size {
    every earlier in 0..later { nodes[earlier].machine <= nodes[later].machine }
  }
}

// The event before this one on its machine.
pub fn previous(nodes: [Node], event: Size) -> Size? {
  require event < nodes.size

  if event > 0 and nodes[event - 1].machine == nodes[event].machine { event - 1 } else { none }
}

// Whether all that the event waits for is above this row, so that it could have had the row.
pub spec fn Schedule.was_ready(self, event: Int, row: Int) -> Bool {
  0 <= event < @nodes.size
    and (if event > 0 and @nodes[event - 1].machine == @nodes[event].machine {
      @rows[event - 1] < row
    })
    and (if @nodes[event].cause is some(send) { @rows[send] < row })
}

// Whether each row went to the lowest rank that was ready for it.
pub spec fn Schedule.follows(self, ranks: [Rank]) -> Bool {
  every upper, row in @rows {
    every lower in 0..@rows.size {
      if row < @rows[lower] and @was_ready(lower, row) { outranks(ranks, upper, lower) }
    }
  }
}

spec fn outranks(ranks: [Rank], first: Int, second: Int) -> Bool {
  ranks.get(first) is some(rank)
    and ranks.get(second) is some(other)
    and (rank < other or (rank == other and first < second))
}

// Of the events that are ready, the one that makes the chart easiest to read goes next.
pub fn Schedule.by_cause(take nodes: List<Node>) -> Schedule {
  claim if succeeds { result.nodes == old nodes }
  claim if fails deadlock { deadlock.is_circle_of(old nodes) }

  var draft = Draft.of(nodes)
  while not draft.is_finished() {
    next = draft.clearest_next() else fail draft.deadlock()
    draft.place(next)
  }

  draft.finish(:by_cause)
}

// Of the events that are ready, the one with the lowest rank goes next, or the first of those that
// tie. `ranks` is by event.
pub fn Schedule.by_time(take nodes: List<Node>, ranks: [Rank]) -> Schedule {
  claim if succeeds { result.nodes == old nodes }
  claim if succeeds and ranks.size == result.nodes.size { result.follows(ranks) }
  claim if fails deadlock { deadlock.is_circle_of(old nodes) }

  var draft = Draft.of(nodes)
  while not draft.is_finished() {
    invariant if ranks.size == draft.nodes.size { draft.follows(ranks) }

    next = draft.ready().min_by(event => (ranks[event], event)) else fail draft.deadlock()
    draft.place(next)
  }

  draft.finish(:by_time)
}

// A schedule that's being filled in from the top. `heads` has the next event of each machine that
// hasn't finished.
type Draft { nodes: List<Node>, rows: List<Size?>, events: List<Size>, heads: List<Size> }
  claim @rows.size == @nodes.size, is_grouped(@nodes)
  claim every row, event in @events { event < @rows.size and @rows[event] == row }
  claim every event, place in @rows {
    if place is some(row) { row < @events.size and @events[row] == event }
  }

  claim every later in 0..@nodes.size {
    every earlier in 0..later {
      if @nodes[earlier].machine == @nodes[later].machine and @rows[later] is some(row) {
        is_above(@rows, earlier, row)
      }
    }
  }

  claim every receipt, node in @nodes {
    if node.cause is some(send) and @rows[receipt] is some(row) { is_above(@rows, send, row) }
  }

  claim every head in @heads { is_head(@nodes, @rows, head) }
  claim every event in 0..@nodes.size {
    if is_head(@nodes, @rows, event) { @heads.has(event) }
  }

fn Draft.of(take nodes: List<Node>) -> Draft {
  require nodes.map(node => node.machine).is_sorted()

  var heads = List<Size>()
  for event in 0..nodes.size {
    if previous(nodes, event) is none { heads.push(event) }
  }

  Draft { rows: List.filled(nodes.size, none), nodes, events: [], heads }
}

fn Draft.is_finished(self) -> Bool { @events.size == @nodes.size }

// The events that wait for nothing more.
fn Draft.ready(self) -> List<Size> {
  @heads.filter(event => not is_waiting(@rows, @nodes[event].cause))
}

// Gives the event the next row.
fn Draft.place(edit self, next: Size) {
  proved require @heads.has(next)
  proved require if @nodes[next].cause is some(send) { is_above(@rows, send, @events.size) }

  @rows[next] = @events.size
  @events.push(next)
  @heads.retain(event => event != next)
  if next + 1 < @nodes.size and previous(@nodes, next + 1) is not none { @heads.push(next + 1) }
}

fn Draft.finish(take self, ordering: Ordering) -> Schedule {
  proved require @is_finished()

  rows = @rows.map(row => row else panic("every event has a row"))
  Schedule { ordering, nodes: @nodes, rows, events: @events }
}

// Why no event is ready.
fn Draft.deadlock(self) -> Deadlock { find_circle(@nodes, @heads, node => node.cause) }

// Returns none if no event is ready.
fn Draft.clearest_next(self) -> Size? {
  claim if result is some(next) { @ready().has(next) } else { @ready().is_empty() }

  ready = @ready()
  if ready.is_empty() { return none }

  // If they'd all rather wait, some are in a circle. One of those gives way, so the rest needn't.
  circle: List<Size> = if ready.all(event => is_waiting(@rows, @nodes[event].preferred)) {
    find_circle(@nodes, @heads, node => node.preferred else node.cause).receipts
  } else {
    []
  }

  ready.min_by(event => (not circle.has(event), @urgency(event)))
}

// The ready event with the lowest key goes next. This only affects how easily the chart reads: it
// follows a message to its receipt, and otherwise stays with the machine that it's on.
fn Draft.urgency(self, event: Size) -> (Bool, Bool, Bool, Size) {
  node = @nodes[event]
  changes_machine = previous(@nodes, event) != @events.last()
  (is_waiting(@rows, node.preferred), node.cause is none, changes_machine, event)
}

// The same as Schedule.follows, for the rows so far.
spec fn Draft.follows(self, ranks: [Rank]) -> Bool {
  every upper, place in @rows {
    every lower in 0..@nodes.size {
      if place is some(row) and was_passed_over(@nodes, @rows, lower, row) {
        outranks(ranks, upper, lower)
      }
    }
  }
}

// Whether the event is the first on its machine that has no row.
spec fn is_head(nodes: [Node], rows: [Size?], event: Int) -> Bool {
  0 <= event < nodes.size
    and rows.size == nodes.size
    and rows[event] is none
    and if event > 0 and nodes[event - 1].machine == nodes[event].machine {
      rows[event - 1] is not none
    }
}

spec fn is_above(rows: [Size?], event: Int, row: Int) -> Bool {
  0 <= event < rows.size and rows[event] is some(its_row) and its_row < row
}

// Whether the event could have had this row, but didn't get it.
spec fn was_passed_over(nodes: [Node], rows: [Size?], event: Int, row: Int) -> Bool {
  0 <= event < nodes.size
    and not is_above(rows, event, row + 1)
    and (if event > 0 and nodes[event - 1].machine == nodes[event].machine {
      is_above(rows, event - 1, row)
    })
    and (if nodes[event].cause is some(send) { is_above(rows, send, row) })
}

fn is_waiting(rows: [Size?], event: Size?) -> Bool { event is some(other) and rows[other] is none }

// Every head is a receipt whose `awaited` send is on another machine, and has no row yet. So
// following them has to come back round.
fn find_circle(nodes: [Node], heads: [Size], awaited: fn(Node) -> Size?) -> Deadlock {
  spec is_deadlocked = are_stuck(nodes, heads)
    and every node in nodes { awaited(node) == node.cause }
  claim if is_deadlocked { result.is_circle_of(nodes) }

  var path = List<Size>(), receipt = heads.min() else panic("an event is left")
  loop {
    invariant heads.has(receipt)
    invariant if is_deadlocked {
      (path.size == 0 or waits_for(nodes, path[path.size - 1], receipt))
        and every index in 1..path.size { waits_for(nodes, path[index - 1], path[index]) }
    }

    if path.find(receipt) is some(start) { return Deadlock { receipts: path[start..] } }
    path.push(receipt)
    send = awaited(nodes[receipt]) else panic("only a receipt can be stuck")
    receipt = heads.first_where(head => nodes[head].machine == nodes[send].machine)
      else panic("the sender hasn't finished")
  }
}

// Whether no machine has got as far as any send that a head waits for.
spec fn are_stuck(nodes: [Node], heads: [Size]) -> Bool {
  every receipt in heads {
    receipt < nodes.size and every head in heads {
      if nodes[receipt].cause is some(send) and send < nodes.size and head < nodes.size {
        nodes[head].machine != nodes[send].machine or head <= send
      }
    }
  }
}

// Whether the events could have happened at these times.
pub spec fn is_timing(nodes: [Node], times: [Size]) -> Bool {
  times.size == nodes.size
    and (every later in 0..nodes.size {
      every earlier in 0..later {
        if nodes[earlier].machine == nodes[later].machine { times[earlier] < times[later] }
      }
    })
    and every receipt, node in nodes {
      if node.cause is some(send) { send < times.size and times[send] < times[receipt] }
    }
}

// Going round a circle would lead back in time.
pub proof fn circle_has_no_timing(deadlock: Deadlock, nodes: [Node], times: [Size]) {
  require deadlock.is_circle_of(nodes)
  claim not is_timing(nodes, times)
}
