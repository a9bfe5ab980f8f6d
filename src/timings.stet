// Works out how far apart events can be. A *timing* gives each event a true time, no earlier than
// those that it waits for, and keeps the gaps that the steady clocks measured.
import ./ranges { Nanos, Range }
import ./schedule { Schedule, previous }

// The time of `to` less that of `from` is at most `most`.
data Limit { from: Size, to: Size, most: Nanos }

// A receipt, and the first and last of the sends that it could be from.
pub data Trip { first: Size, last: Size, receipt: Size }

// All the timings that keep within the limits. `anchors` has one event from each steady clock.
pub type Timings { event_count: Size, limits: List<Limit>, anchors: List<Size> }

// Whether `times` is a timing, for these arguments of Timings.of.
pub spec fn fits(times: [Nanos], order: Schedule, gaps: [Nanos], is_steady: [Bool]) -> Bool {
  times.size == gaps.size == order.nodes.size
    and (every event, node in order.nodes {
      if node.cause is some(send) { times[send] <= times[event] }
    })
    and every event, node in order.nodes {
      if event > 0 and order.nodes[event - 1].machine == node.machine {
        times[event - 1] <= times[event]
          and (is_steady.get(node.machine) != true
            or times[event] - times[event - 1] == gaps[event])
      }
    }
}

spec fn keeps(times: [Nanos], limit: Limit) -> Bool {
  limit.from < times.size
    and limit.to < times.size
    and times[limit.to] - times[limit.from] <= limit.most
}

pub spec fn Timings.has(self, times: [Nanos]) -> Bool {
  times.size == @event_count and every limit in @limits { keeps(times, limit) }
}

// Whether each event's range holds its time less that of `zero`.
pub spec fn hold(ranges: [Range], times: [Nanos], zero: Int) -> Bool {
  ranges.size == times.size
    and 0 <= zero < times.size
    and every event, range in ranges { range.holds(times[event] - times[zero]) }
}

// Whether `transit` holds the trip's time, whenever it left between its first and last sends.
pub spec fn Trip.is_within(self, transit: Range, times: [Nanos]) -> Bool {
  if @first < times.size and @last < times.size and @receipt < times.size {
    (if transit.low is some(low) { low <= max(times[@receipt] - times[@last], 0) })
      and (if transit.high is some(high) { times[@receipt] - times[@first] <= high })
  }
}

// `gaps` has each event's time since the one before it on its machine, and `is_steady` says which
// machines' gaps to believe. Returns none if no timing fits.
pub fn Timings.of(order: Schedule, gaps: [Nanos], is_steady: [Bool]) -> Timings? {
  claim every times: List<Nanos> {
    if result is some(timings) and fits(times, order, gaps, is_steady) { timings.has(times) }
  }

  // One pass over the limits in this order follows a chain of any length back in time, and then one
  // clock forward.
  var limits = List<Limit>(), anchors = List<Size>()
  for event in reverse order.events {
    for direct in [previous(order.nodes, event), order.nodes[event].cause] {
      if direct is some(earlier) { limits.push(Limit { from: event, to: earlier, most: 0 }) }
    }

    if is_steady[order.nodes[event].machine] and previous(order.nodes, event) is some(before) {
      limits.push(Limit { from: event, to: before, most: -gaps[event] })
    }
  }

  for event, node in order.nodes {
    if not is_steady[node.machine] { continue }
    match previous(order.nodes, event) {
      some(before) => limits.push(Limit { from: before, to: event, most: gaps[event] })
      none => anchors.push(event)
    }
  }

  // If any timing fits, so does one that has ended by zero.
  timings = Timings { event_count: order.nodes.size, limits, anchors }
  var ranges = List.filled(timings.event_count, Range { high: 0 })
  if timings.settle(edit ranges) { timings } else { none }
}

// The range of each event's time less that of `zero`.
pub fn Timings.since(self, zero: Size) -> List<Range> {
  claim every times: List<Nanos> {
    if @has(times) { hold(result, times, zero) }
  }

  var ranges = List.filled(@event_count, Range {})
  ranges[zero] = Range.exactly(0)
  if not @settle(edit ranges) { panic("some timing fits") }
  ranges
}

// The range of each trip's time in transit. A chain of limits that follows a clock can pass through
// that clock's anchor at no cost, so one search from each anchor serves all the trips. A chain that
// follows no clock can only show that a trip took at least zero.
pub fn Timings.transits(self, trips: [Trip]) -> List<Range> {
  claim result.size == trips.size
  claim every times: List<Nanos> {
    if @has(times) {
      every index, trip in trips { trip.is_within(result[index], times) }
    }
  }

  var transits = List.filled(trips.size, Range { low: 0 })
  for anchor in @anchors {
    ranges = @since(anchor)
    for index, trip in trips {
      arrival = ranges[trip.receipt]
      if arrival.minus(ranges[trip.last]).low is some(low) { _ = transits[index].raise_low(low) }
      if arrival.minus(ranges[trip.first]).high is some(high) {
        _ = transits[index].lower_high(high)
      }
    }
  }

  transits
}

// Narrows the events' ranges as far as the limits force (Bellman-Ford). Returns false if they would
// narrow forever. The tightest chain of limits follows each clock at most once, so it takes a pass
// for each, one to go back from the last, and one to see that nothing changes.
fn Timings.settle(self, edit ranges: List<Range>) -> Bool {
  claim @loses_nothing(old ranges, ranges)

  for _ in 0..@anchors.size + 2 {
    var has_changed = false
    for limit in @limits {
      high = ranges[limit.from].high else continue
      if ranges[limit.to].lower_high(high + limit.most) { has_changed = true }
    }

    for limit in reverse @limits {
      low = ranges[limit.to].low else continue
      if ranges[limit.from].raise_low(low - limit.most) { has_changed = true }
    }

    if not has_changed { return true }
  }

  false
}

// Whether the narrower ranges still hold every timing that the wider ones did.
spec fn Timings.loses_nothing(self, wider: [Range], narrower: [Range]) -> Bool {
  every times: List<Nanos> {
    every zero in 0..times.size {
      if @has(times) and hold(wider, times, zero) { hold(narrower, times, zero) }
    }
  }
}
