// Everything that the logs tell us about a payment, ready to be shown.
import ./influence { Influence }
import ./logs { Logs }
import ./pairing { Pairing }
import ./pools { Delivery }
import ./ranges { Range, sorts_before }
import ./reasons { Reason }
import ./runs { can_be_explained }
import ./schedule { Node, Schedule }
import ./trace { Action, Attempt, Message, Trace }

// What caused what. No clock affects it.
pub data Causes { pairing: Pairing, reasons: Map<Message, Reason>, influence: Influence }

// `display` is the order of the rows that the user sees.
pub data History { logs: Logs, causes: Causes, display: Schedule }

// What the claims in rules.stet ask of a history. History.of proves it.
pub spec fn History.is_of(self, trace: Trace) -> Bool {
  spec nodes = @causes.nodes()
  @logs.has_trace(trace)
    and @causes.are_of(trace)
    and @display.nodes.size == nodes.size
    and every event, node in @display.nodes {
      node.machine == nodes[event].machine and node.cause == nodes[event].cause
    }
}

pub spec fn Causes.are_of(self, trace: Trace) -> Bool {
  @influence.is_of(trace, @pairing) and reasons.are_true(@reasons, trace)
}

// Fails with a Deadlock if the logs contradict each other.
pub fn History.of(take logs: Logs, assumed: Delivery) -> History {
  spec given = (old logs).trace()
  claim if succeeds { result.logs == old logs }
  claim if succeeds and assumed is :repeatable { result.causes.pairing.delivery is :repeatable }
  claim if succeeds and given.is_well_formed() { result.is_of(given) }
  claim if fails and given.is_well_formed() { not can_be_explained(given, :repeatable) }

  trace = logs.trace()
  causes = Causes.of(trace, assumed)
  History { display: display_by_cause(trace, causes), logs, causes }
}

// Timestamps are never evidence: logs that differ only in those have the same causes and
// rows, or are refused for the same lines.
pub proof fn clocks_change_nothing(first: Logs, second: Logs, assumed: Delivery) {
  require first.machines == second.machines, first.events.size == second.events.size
  require every index, event in first.events {
    event.machine == second.events[index].machine
      and event.entry.action == second.events[index].entry.action
  }

  claim first.trace() == second.trace()
  claim if History.of(first, assumed) returns history {
    History.of(second, assumed) returns other
      and identical(history.causes, other.causes)
      and history.display == other.display
  }

  claim if History.of(first, assumed) fails deadlock { History.of(second, assumed) fails deadlock }
}

fn Causes.of(trace: Trace, assumed: Delivery) -> Causes {
  claim if succeeds and trace.is_well_formed() { result.are_of(trace) }
  claim if fails and trace.is_well_formed() { not can_be_explained(trace, :repeatable) }

  pairing = Pairing.of(trace, assumed)
  Causes { reasons: reasons.of(trace, pairing), influence: Influence.of(trace, pairing), pairing }
}

// Each event's machine, and the send that has to have left before it.
pub fn Causes.nodes(self) -> [Node] { @pairing.precedence.order.nodes }

// An arrow can only be drawn from a send above it, so a receipt waits for all its candidates.
fn display_by_cause(trace: Trace, causes: Causes) -> Schedule {
  var nodes = copy causes.nodes()
  for event, step in trace.steps {
    if step.action is :receive(_, _) {
      nodes[event].preferred = causes.pairing.candidates(event).last()
    }
  }

  Schedule.by_cause(nodes) catch _ { panic("the same causes have been scheduled once already") }
}

// Puts the rows in the order of `times`, which is by event. A tie, or a range with no end, can sort
// an event above one that must have come before it, and then it waits for that one.
pub fn History.sorted_by_time(take self, times: [Range]) -> History {
  claim result.logs == old @logs, identical(result.causes, old @causes)
  claim result.display.nodes == result.causes.nodes()

  spec sorted = result.display
  claim if times.size == sorted.rows.size {
    every upper, row in sorted.rows {
      every lower in 0..times.size {
        if row < sorted.rows[lower] and sorted.was_ready(lower, row) {
          sorts_before(times, upper, lower)
        }
      }
    }
  }

  display = Schedule.by_time(@causes.nodes(), times.map(time => time.rank())) catch _ {
    panic("the same causes have been scheduled once already")
  }

  History { logs: @logs, causes: @causes, display }
}

pub fn History.action(self, event: Size) -> read Action { @logs.events[event].entry.action }

pub fn History.attempt(self, send: Size) -> Attempt {
  :send(_, attempt) = @action(send) else panic("only a send is sure to have one")
  attempt
}
