// Puts every event on one timeline. It's worked out from a finished history, so it can't affect
// what caused what.
import ./history { History }
import ./logs { Logs }
import ./pairing { Pairing }
import ./ranges { Nanos, Range }
import ./timings { Timings, Trip, fits, hold }
import ./trace { Trace }

pub type ClockUse =
  | used
  | went_back
  | left_out  // No timing fits all the clocks that didn't go back.

// `clocks` is by machine. `times` is by event, and is measured from the event `zero`. `transits` is
// by event too, and has a range for each receipt whose send is sure to be logged.
pub data Timeline { zero: Size, clocks: List<ClockUse>, times: List<Range>, transits: List<Range?> }

// Whether the times put no event ahead of what it waits for, and agree with the used clocks.
pub spec fn Timeline.is_timing(self, history: History, times: [Nanos]) -> Bool {
  spec nodes = history.causes.nodes()
  times.size == nodes.size == history.logs.events.size
    and (every event, node in nodes {
      if node.cause is some(send) { times[send] <= times[event] }
    })
    and every event, node in nodes {
      if event > 0 and nodes[event - 1].machine == node.machine {
        times[event - 1] <= times[event]
          and (@clocks.get(node.machine) != :used
            or times[event] - times[event - 1]
              == history.logs.nanos(event) - history.logs.nanos(event - 1))
      }
    }
}

// Whether these times are within all the ranges.
pub spec fn Timeline.holds(self, trace: Trace, pairing: Pairing, times: [Nanos]) -> Bool {
  hold(@times, times, @zero)
    and @transits.size == times.size
    and every receipt, transit in @transits {
      if transit is some(range) {
        any trip: Trip {
          is_trip_to(trip, trace, pairing, receipt) and trip.is_within(range, times)
        }
      }
    }
}

pub spec fn is_trip_to(trip: Trip, trace: Trace, pairing: Pairing, receipt: Int) -> Bool {
  trip.receipt == receipt
    and trace.is_receipt(receipt)
    and not pairing.is_open(receipt)
    and pairing.sends_for(receipt).first() == trip.first
    and pairing.sends_for(receipt).last() == trip.last
}

pub fn Timeline.of(history: History, zero: Size) -> Timeline {
  claim result.zero == zero
  claim every times: List<Nanos> {
    if history.is_of(history.logs.trace()) and result.is_timing(history, times) {
      result.holds(history.logs.trace(), history.causes.pairing, times)
    }
  }

  Timeline.from_gaps(history.logs.trace(), history.causes.pairing, exact_gaps(history.logs), zero)
}

// Logs that differ only in what each clock was set to have the same timeline, and the same rows by
// time. That they have the same causes is history.clocks_change_nothing.
pub proof fn settings_change_nothing(first: History, second: History, shifts: [Nanos], zero: Size) {
  require first.is_of(first.logs.trace()), first.logs.trace() == second.logs.trace()
  require identical(first.causes, second.causes), first.logs.events.size == second.logs.events.size
  require every index, event in first.logs.events {
    shifts.get(event.machine) is some(shift)
      and second.logs.nanos(index) == first.logs.nanos(index) + shift
  }

  claim if Timeline.of(first, zero) returns timeline and Timeline.of(second, zero) returns other {
    timeline == other
  }

  claim if Timeline.of(first, zero) returns timeline
      and Timeline.of(second, zero) returns other
      and first.sorted_by_time(timeline.times) returns sorted
      and second.sorted_by_time(other.times) returns other_sorted {
    sorted.display.rows == other_sorted.display.rows
  }

  if exact_gaps(first.logs) returns gaps and exact_gaps(second.logs) returns others {
    prove every event, gap in gaps { gap == others[event] }
  }
}

// The gap before each event, or 0 if it's the first on its machine.
fn exact_gaps(logs: Logs) -> List<Nanos> {
  List.filled_by(logs.events.size, event => logs.gap_before(event)?.nanos() else 0)
}

// This sees no stamps, so it can't matter what any clock was set to.
fn Timeline.from_gaps(trace: Trace, pairing: Pairing, gaps: [Nanos], zero: Size) -> Timeline {
  claim result.zero == zero
  claim every times: List<Nanos> {
    if trace.steps.size == times.size
        and fits(
          times,
          pairing.precedence.order,
          gaps,
          result.clocks.map(clock => clock is :used),
        ) {
      result.holds(trace, pairing, times)
    }
  }

  order = pairing.precedence.order
  var clocks = List.filled(trace.machines.size, ClockUse.used)
  for event, gap in gaps {
    if gap < 0 { clocks[order.nodes[event].machine] = :went_back }
  }

  var fitting = Timings.of(order, gaps, clocks.map(clock => clock is :used))
  if fitting is none {
    for machine, edit clock in clocks {
      if clock is :used and machine != order.nodes[zero].machine { clock = :left_out }
    }

    fitting = Timings.of(order, gaps, clocks.map(clock => clock is :used))
  }

  timings = fitting else panic("a single clock fits unless it went back")
  trips = logged_trips(trace, pairing)
  var transits: List<Range?> = List.filled(trace.steps.size, none)
  by_trip = timings.transits(trips)
  for index, trip in trips {
    invariant every receipt, transit in transits {
      if transit is some(range) {
        any at, each in trips { each.receipt == receipt and by_trip[at] == range }
      }
    }

    transits[trip.receipt] = by_trip[index]
  }

  Timeline { zero, clocks, times: timings.since(zero), transits }
}

fn logged_trips(trace: Trace, pairing: Pairing) -> List<Trip> {
  claim every trip in result { is_trip_to(trip, trace, pairing, trip.receipt) }

  var trips = List<Trip>()
  for receipt, step in trace.steps {
    if step.action is not :receive(_, _) or pairing.may_be_unlogged(receipt) { continue }
    sends = pairing.candidates(receipt)
    trips.push(Trip { first: sends[0], last: sends[sends.size - 1], receipt })
  }

  trips
}

// How far the clock that stamped this event is ahead of the one that stamped zero, if both are
// used.
pub fn Timeline.clock_lead(self, logs: Logs, event: Size) -> Range {
  Range.exactly(logs.nanos(event) - logs.nanos(@zero)).minus(@times[event])
}
