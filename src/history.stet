// Everything that the logs tell us about a payment, ready to be shown.
import ./influence { Influence }
import ./logs { Logs }
import ./pairing { Pairing }
import ./pools { Delivery }
import ./ranges { Range, sorts_before }
import ./reasons { Reason }
import ./runs { can_be_explained }
import ./schedule { Schedule }
import ./trace { Action, Attempt, Message, Trace }

// `order` is the order in which the events are shown.
pub data Causes {
  pairing: Pairing,
  reasons: Map<Message, Reason>,
  influence: Influence,
  order: Schedule,
}

pub data History { logs: Logs, causes: Causes, is_by_time: Bool = false }

// What the claims in rules.stet ask of a history. History.of proves it.
pub spec fn History.is_of(self, trace: Trace) -> Bool {
  @logs.has_trace(trace) and @causes.are_of(trace)
}

pub spec fn Causes.are_of(self, trace: Trace) -> Bool {
  spec nodes = @pairing.precedence.order.nodes
  @influence.is_of(trace, @pairing)
    and reasons.are_true(@reasons, trace)
    and @order.nodes.size == nodes.size
    and every event, node in @order.nodes {
      node.machine == nodes[event].machine and node.cause == nodes[event].cause
    }
}

// Fails with a Deadlock if the logs contradict each other.
pub fn History.of(take logs: Logs, assumed: Delivery) -> History {
  spec trace = (old logs).trace()
  claim if succeeds { result.logs == old logs }
  claim if succeeds and assumed is :repeatable { result.causes.pairing.delivery is :repeatable }
  claim if succeeds and trace.is_well_formed() { result.is_of(trace) }
  claim if fails and trace.is_well_formed() { not can_be_explained(trace, :repeatable) }

  History { causes: Causes.of(logs.trace(), assumed), logs }
}

// Timestamps are never evidence: logs that differ only in those have the same causes, or are
// refused for the same lines.
pub proof fn clocks_change_nothing(first: Logs, second: Logs, assumed: Delivery) {
  require first.machines == second.machines, first.events.size == second.events.size
  require every index, event in first.events {
    event.machine == second.events[index].machine
      and event.entry.action == second.events[index].entry.action
  }

  claim first.trace() == second.trace()
  claim if History.of(first, assumed) returns history {
    History.of(second, assumed) returns other and identical(history.causes, other.causes)
  }

  claim if History.of(first, assumed) fails deadlock { History.of(second, assumed) fails deadlock }
}

fn Causes.of(trace: Trace, assumed: Delivery) -> Causes {
  claim if succeeds and trace.is_well_formed() { result.are_of(trace) }
  claim if fails and trace.is_well_formed() { not can_be_explained(trace, :repeatable) }

  pairing = Pairing.of(trace, assumed)

  // An arrow can only be drawn from a send above it, so a receipt waits for all its candidates.
  var nodes = copy pairing.precedence.order.nodes
  for event, step in trace.steps {
    if step.action is :receive(_, _) { nodes[event].preferred = pairing.candidates(event).last() }
  }

  order = Schedule.by_cause(nodes) catch _ {
    panic("the same causes have been scheduled once already")
  }

  Causes {
    reasons: reasons.of(trace, pairing),
    influence: Influence.of(trace, pairing),
    pairing,
    order,
  }
}

// Puts the rows in the order of `times`, which is by event. A tie, or a range with no end, can sort
// an event above one that must have come before it, and then it waits for that one.
pub fn History.sorted_by_time(take self, times: [Range]) -> History {
  claim result.logs == old @logs, result.causes.order.nodes == old @causes.order.nodes
  claim identical(result.causes, Causes { ..old @causes, order: result.causes.order })

  spec sorted = result.causes.order
  claim if times.size == sorted.rows.size {
    every upper, row in sorted.rows {
      every lower in 0..times.size {
        if row < sorted.rows[lower] and sorted.was_ready(lower, row) {
          sorts_before(times, upper, lower)
        }
      }
    }
  }

  order = Schedule.by_time(@causes.order.nodes, times.map(time => time.rank())) catch _ {
    panic("the same causes have been scheduled once already")
  }

  History { logs: @logs, causes: Causes { ..@causes, order }, is_by_time: true }
}

pub fn History.action(self, event: Size) -> read Action { @logs.events[event].entry.action }

pub fn History.attempt(self, send: Size) -> Attempt {
  :send(_, attempt) = @action(send) else panic("only a send is sure to have one")
  attempt
}
