// Puts every event on one timeline. It's worked out from a finished history, so it can't affect
// what caused what.
import ./history { History }
import ./logs { Logs }
import ./pairing { Pairing }
import ./ranges { Nanos, Range }
import ./schedule { previous }
import ./timings { Timings, Trip }
import ./trace { Trace }

pub type ClockUse =
  | used
  | went_back
  | left_out  // No timing fits all the clocks that didn't go back.

// `clocks` is by machine. `times` is by event, and is measured from the event `zero`. `transits` is
// by event too, and has a range for each receipt whose send is sure to be logged.
pub data Timeline { zero: Size, clocks: List<ClockUse>, times: List<Range>, transits: List<Range?> }

pub fn Timeline.of(history: History, zero: Size) -> Timeline {
  Timeline.from_gaps(history.logs.trace(), history.causes.pairing, exact_gaps(history), zero)
}

// Each event's stamp less the one before it on its machine, or 0 if it's the first.
fn exact_gaps(history: History) -> List<Nanos> {
  (logs, nodes) = (history.logs, history.causes.order.nodes)
  List.filled_by(
    nodes.size,
    event => logs.nanos(event) - logs.nanos(previous(nodes, event) else event),
  )
}

// This sees no stamps, so it can't matter what any clock was set to.
fn Timeline.from_gaps(trace: Trace, pairing: Pairing, gaps: [Nanos], zero: Size) -> Timeline {
  order = pairing.precedence.order
  var clocks = List.filled(trace.machines.size, ClockUse.used)
  for event, gap in gaps {
    if gap < 0 { clocks[order.nodes[event].machine] = :went_back }
  }

  var fitting = Timings.of(order, gaps, clocks.map(clock => clock is :used))
  if fitting is none {
    for machine, edit clock in clocks {
      if clock is :used and machine != order.nodes[zero].machine { clock = :left_out }
    }

    fitting = Timings.of(order, gaps, clocks.map(clock => clock is :used))
  }

  timings = fitting else panic("a single clock fits unless it went back")
  trips = logged_trips(trace, pairing)
  var transits: List<Range?> = List.filled(trace.steps.size, none)
  for index, transit in timings.transits(trips) { transits[trips[index].receipt] = transit }
  Timeline { zero, clocks, times: timings.since(zero), transits }
}

fn logged_trips(trace: Trace, pairing: Pairing) -> List<Trip> {
  var trips = List<Trip>()
  for receipt, step in trace.steps {
    if step.action is not :receive(_, _) or pairing.may_be_unlogged(receipt) { continue }
    sends = pairing.candidates(receipt)
    trips.push(Trip { first: sends[0], last: sends[sends.size - 1], receipt })
  }

  trips
}

// How far the clock that stamped this event is ahead of the one that stamped zero, if both are
// used.
pub fn Timeline.clock_lead(self, logs: Logs, event: Size) -> Range {
  Range.exactly(logs.nanos(event) - logs.nanos(@zero)).minus(@times[event])
}
