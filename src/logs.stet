// Joins the machines' logs into one list of the payment's events.
import ./parsing { Entry, Log, Payment }
import ./ranges { Nanos }
import ./trace { Step, Trace, can_follow }

pub data Event { machine: Size, entry: Entry }

// The events are numbered as the trace's steps are. `leap_seconds` has those that any of their
// stamps fall in, in order, each as the Unix time at which it ends.
pub data Logs { payment: Text, machines: List<Text>, events: List<Event>, leap_seconds: List<Int> }

pub type Mismatch = repeated_machine(Text) | no_such_payment(Text) | no_events

spec fn events_of(logs: [Log]) -> [Event] {
  last = logs.last() else return []
  machine = Size.of(logs.size - 1) else return []
  events_of(logs[..machine]) + last.entries.map(entry => Event { machine, entry })
}

pub spec fn are_well_formed(events: [Event]) -> Bool {
  every later in 0..events.size {
    every earlier in 0..later { can_follow(events[earlier].step(), events[later].step()) }
  }
}

spec fn Event.step(self) -> Step { Step { machine: @machine, action: @entry.action } }

pub fn combine(logs: [Log], payment: Payment) -> Logs {
  claim if succeeds { are_well_formed(result.events) }

  // Every line that was kept is there once, in the order of its log.
  claim if succeeds {
    result.machines == logs.map(log => log.machine) and result.events == events_of(logs)
  }

  var machines = List<Text>(), events = List<Event>()
  for machine, log in logs {
    // No two logs have one name, so a later log has none of the same sends or receipts.
    invariant are_well_formed(events)
    invariant every event in events {
      event.machine < machine and event.entry.action.is_by(machines[event.machine])
    }

    if machines.has(log.machine) { fail Mismatch.repeated_machine(log.machine) }
    machines.push(log.machine)
    spec before = events
    for entry in log.entries { events.push(Event { machine, entry }) }
    prove events == before + log.entries.map(entry => Event { machine, entry })
  }

  match payment {
    :named(id) if events.is_empty() => fail Mismatch.no_such_payment(id)
    :named(id) | :found(id) => Logs {
      payment: id,
      machines,
      leap_seconds: leap_seconds_of(events),
      events,
    }
    :unknown => fail Mismatch.no_events
  }
}

fn leap_seconds_of(events: [Event]) -> List<Int> {
  var ends = Set<Int>()
  for event in events {
    if event.entry.is_in_leap_second() { ends.add(event.entry.time.to_parts().0) }
  }

  ends.keys().sorted()
}

pub spec fn Logs.has_trace(self, trace: Trace) -> Bool {
  trace.machines == @machines
    and trace.steps.size == @events.size
    and every index, event in @events {
      trace.steps[index].machine == event.machine
        and trace.steps[index].action == event.entry.action
    }
}

pub fn Logs.trace(self) -> Trace {
  claim @has_trace(result)
  claim if are_well_formed(@events) { result.is_well_formed() }

  steps = @events.map(event => Step { machine: event.machine, action: event.entry.action })
  Trace { machines: @machines, steps }
}

// Names an event by its machine and its line in that machine's log, as in switch:12.
pub fn Logs.label(self, event: Size) -> Text {
  "{@machines[@events[event].machine]}:{@events[event].entry.line}"
}

// The event's stamp, plus the leap seconds before it, so that two can be subtracted.
pub fn Logs.time(self, event: Size) -> Moment {
  @events[event].entry.time.moment() + 1s * @leap_seconds_before(event)
}

// The same to the stamp's last digit, counted from 1970.
pub fn Logs.nanos(self, event: Size) -> Nanos {
  (seconds, nanos) = @events[event].entry.time.to_parts()
  (i128(seconds) + @leap_seconds_before(event)) * ranges.second + nanos
}

fn Logs.leap_seconds_before(self, event: Size) -> Size {
  entry = @events[event].entry
  (seconds, _) = entry.time.to_parts()
  @leap_seconds.partition_point(
    end => end < seconds or (end == seconds and not entry.is_in_leap_second())
  )
}

// Finds an event by its label.
pub fn Logs.find(self, label: Str) -> Size? {
  for event in 0..@events.size {
    if @label(event) == label { return event }
  }

  none
}

// The machines that the logs mention, but whose own logs weren't given.
pub fn Logs.absent_machines(self) -> List<Text> {
  var absent = Set<Text>()
  for event in @events {
    peer = event.entry.action.peer() else continue
    if not @machines.has(peer) { absent.add(peer) }
  }

  absent.keys()
}
