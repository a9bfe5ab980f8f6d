// Joins the machines' logs into one list of the payment's events.
import ./parsing { Entry, Log, Payment }
import ./ranges { Nanos }
import ./stamps { Gap, LeapSecond }
import ./trace { Step, Trace, can_follow }

pub data Event { machine: Size, entry: Entry }

// The events are numbered as the trace's steps are. `leap_seconds` has those that any of their
// stamps fall in, in order.
pub type Logs {
  pub readonly payment: Text,
  pub readonly machines: List<Text>,
  pub readonly events: List<Event>,
  leap_seconds: List<LeapSecond>,
}

pub type Mismatch = repeated_machine(Text) | no_such_payment(Text) | no_events

spec fn events_of(logs: [Log]) -> [Event] {
  last = logs.last() else return []
  machine = Size.of(logs.size - 1) else return []
  events_of(logs[..machine]) + last.entries.map(entry => Event { machine, entry })
}

pub spec fn are_well_formed(events: [Event]) -> Bool {
  every later in 0..events.size {
    every earlier in 0..later { can_follow(events[earlier].step(), events[later].step()) }
  }
}

spec fn Event.step(self) -> Step { Step { machine: @machine, action: @entry.action } }

pub fn combine(logs: [Log], payment: Payment) -> Logs {
  claim if succeeds { are_well_formed(result.events) }

  // Every line that was kept is there once, in the order of its log.
  claim if succeeds {
    result.machines == logs.map(log => log.machine) and result.events == events_of(logs)
  }

  var machines = List<Text>(), events = List<Event>()
  for machine, log in logs {
    // No two logs have one name, so a later log has none of the same sends or receipts.
    invariant are_well_formed(events)
    invariant every event in events {
      event.machine < machine and event.entry.action.is_by(machines[event.machine])
    }

    if machines.has(log.machine) { fail Mismatch.repeated_machine(log.machine) }
    machines.push(log.machine)
    spec before = events
    for entry in log.entries { events.push(Event { machine, entry }) }
    prove events == before + log.entries.map(entry => Event { machine, entry })
  }

  match payment {
    :named(id) if events.is_empty() => fail Mismatch.no_such_payment(id)
    :named(id) | :found(id) => Logs {
      payment: id,
      machines,
      leap_seconds: leap_seconds_of(events),
      events,
    }
    :unknown => fail Mismatch.no_events
  }
}

fn leap_seconds_of(events: [Event]) -> List<LeapSecond> {
  Set.of(events.filter_map(event => event.entry.stamp.leap_second())).keys().sorted()
}

pub spec fn Logs.has_trace(self, trace: Trace) -> Bool {
  trace.machines == @machines
    and trace.steps.size == @events.size
    and every index, event in @events {
      trace.steps[index].machine == event.machine
        and trace.steps[index].action == event.entry.action
    }
}

pub fn Logs.trace(self) -> Trace {
  claim @has_trace(result)
  claim if are_well_formed(@events) { result.is_well_formed() }

  steps = @events.map(event => Step { machine: event.machine, action: event.entry.action })
  Trace { machines: @machines, steps }
}

// Names an event by its machine and its line in that machine's log, as in switch:12.
pub fn Logs.label(self, event: Size) -> Text {
  "{@machines[@events[event].machine]}:{@events[event].entry.line}"
}

// The event's time by its own machine's clock. Every clock counts the same leap seconds.
pub fn Logs.nanos(self, event: Size) -> Nanos { @events[event].entry.stamp.nanos(@leap_seconds) }

pub fn Logs.gap_between(self, from: Size, to: Size) -> Gap {
  Gap { from: @nanos(from), to: @nanos(to) }
}

// The time since the machine's previous event, by its own clock, which may have been set back.
pub fn Logs.gap_before(self, event: Size) -> Gap? {
  if event == 0 or @events[event - 1].machine != @events[event].machine { return none }
  @gap_between(event - 1, event)
}

// Finds an event by its label.
pub fn Logs.find(self, label: Str) -> Size? {
  for event in 0..@events.size {
    if @label(event) == label { return event }
  }

  none
}

// The machines that the logs mention, but whose own logs weren't given.
pub fn Logs.absent_machines(self) -> List<Text> {
  var absent = Set<Text>()
  for event in @events {
    peer = event.entry.action.peer() else continue
    if not @machines.has(peer) { absent.add(peer) }
  }

  absent.keys()
}
