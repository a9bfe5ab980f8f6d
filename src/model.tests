// A slow and obvious model of causality, which tries every way of pairing receipts with sends, and
// a random network to try it on. It shares no logic with the program.
import random
import ./trace { Action, Attempt, Message, Step, Trace }

// One way that things could have gone. `sources` has each receipt's send, or none if that isn't
// logged. `before[b]` has a bit for b, and one for each event that leads to it.
pub data World { sources: Map<Int, Int?>, before: List<u64> }

pub fn World.leads(self, from: Int, to: Int) -> Bool { ((@before[to] >> from) & 1) == 1 }

pub fn World.delivers(self, send: Int) -> Bool { @sources.values().has(send) }

pub fn worlds(trace: Trace, allows_repeats: Bool) -> List<World> {
  var pairings: List<Map<Int, Int?>> = [Map()]
  for receipt, step in trace.steps {
    :receive(message, attempt) = step.action else continue
    is_repeat = attempt is not none and trace.steps[..receipt].has(step)
    if is_repeat and not allows_repeats { return [] }

    var longer = List<Map<Int, Int?>>()
    for source in possible_sources(trace, message, attempt) {
      for pairing in pairings {
        if source is not none and pairing.values().has(source) and not allows_repeats { continue }
        var extended = copy pairing
        extended[receipt] = source
        longer.push(extended)
      }
    }

    pairings = longer
  }

  pairings.filter_map(sources => world_of(trace, sources))
}

// Allows repeated deliveries only if nothing else explains the logs.
pub fn simplest_worlds(trace: Trace) -> List<World> {
  without_repeats = worlds(trace, false)
  if without_repeats.is_empty() { worlds(trace, true) } else { without_repeats }
}

fn possible_sources(trace: Trace, message: Message, wanted: Attempt?) -> List<Int?> {
  var sources = List<Int?>(), logged = Set<Int>(), highest = 1
  for event, step in trace.steps {
    match step.action {
      :send(other, attempt) if other == message => {
        logged.add(attempt)
        highest = max(highest, attempt)
        if wanted is none or wanted == attempt { sources.push(event) }
      }
      :receive(other, some(attempt)) if other == message => highest = max(highest, attempt)
      else => {}
    }
  }

  is_missing = if wanted is some(attempt) { not logged.has(attempt) } else { logged.size < highest }
  if is_missing { sources.push(none) }
  sources
}

// Whether some line speaks of an attempt by this machine, and that attempt or one before it isn't
// logged.
pub fn is_incomplete(trace: Trace, machine: Str) -> Bool {
  for step in trace.steps {
    (message, last): (Message, Attempt) = match step.action {
      :send(sent, attempt) => (sent, attempt)
      :receive(received, attempt) => (received, attempt else 1)
      :note => continue
    }

    if message.from != machine { continue }
    for attempt in 1..=last {
      if not trace.steps.any(other => other.action == :send(message, attempt)) { return true }
    }
  }

  false
}

// The first receipt outside the send's log that has its message's name with another sender or
// receiver, and that has no logged send in some world.
pub fn first_stray(trace: Trace, worlds: [World], send: Int) -> Size? {
  :send(sent, _) = trace.steps[send].action else return none
  for receipt, step in trace.steps {
    :receive(received, _) = step.action else continue
    if step.machine == trace.steps[send].machine or received.name != sent.name { continue }
    if (received.from, received.to) == (sent.from, sent.to) { continue }
    if worlds.any(world => world.sources[receipt] is none) { return receipt }
  }

  none
}

// Returns none if an event would cause itself.
fn world_of(trace: Trace, sources: Map<Int, Int?>) -> World? {
  count = trace.steps.size
  var before = List.filled(count, u64(0))
  for later, step in trace.steps {
    for earlier in 0..count {
      is_step = earlier < later and trace.steps[earlier].machine == step.machine
      is_message = sources.has(later) and sources[later] == earlier
      is_earlier_attempt = trace.steps[earlier].action is :send(sent, attempt)
        and step.action is :receive(received, named)
        and sent == received
        and attempt <= (named else 1)
      if is_step or is_message or is_earlier_attempt { before[later] |= u64(1) << earlier }
    }
  }

  for middle in 0..count {
    for later in 0..count {
      if ((before[later] >> middle) & 1) == 1 { before[later] |= before[middle] }
    }
  }

  for event in 0..count {
    if ((before[event] >> event) & 1) == 1 { return none }
    before[event] |= u64(1) << event
  }

  World { sources, before }
}

// For each event, a bit for every event from which a chain of possible messages leads to it. Each
// message may be from a different world, but none brings its receipt's own consequences, and one
// that isn't logged may bring anything else.
pub fn chains(trace: Trace, worlds: [World]) -> List<u64> {
  count = trace.steps.size
  var reached = List.filled_by(count, event => u64(1) << event)
  for _ in 0..count {
    for event, step in trace.steps {
      if event > 0 and trace.steps[event - 1].machine == step.machine {
        reached[event] |= reached[event - 1]
      }

      if step.action is not :receive(_, _) { continue }
      var consequences = u64(0)
      for other in 0..count {
        if worlds.all(world => world.leads(event, other)) { consequences |= u64(1) << other }
      }

      for world in worlds {
        brought = if world.sources[event] is some(send) { reached[send] } else { u64.max_value() }
        reached[event] |= brought & ~consequences
      }
    }
  }

  reached
}

// What may go wrong in a random run, beyond lost and overtaken messages.
pub data Faults {
  repeats: Bool = false,
  drops_lines: Bool = false,
  invents_receipts: Bool = false,
  withholds_log: Bool = false,
}

const names: List<Text> = ["a", "b", "c", "d"]

// Runs two to four machines for `moves` moves. They use few names, so retries are common.
pub fn random_trace(seed: u64, moves: Size, faults: Faults) -> Trace {
  var rng = random.new(seed)
  machines = names[..2 + rng.below(3)]
  var logs = List.filled(machines.size, List<Action>()), in_flight = List<(Message, Attempt)>()
  var counts = Map<Message, Int>()
  for _ in 0..moves {
    from = rng.below(machines.size)
    to = (from + 1 + rng.below(machines.size - 1)) % machines.size
    name = if rng.below(6) == 0 { "n" } else { "m" }
    message = Message { name, from: machines[from], to: machines[to] }
    roll = rng.below(12)
    if roll == 0 {
      logs[from].push(:note)
    } else if roll <= 2 and faults.invents_receipts {
      logs[to].push(:receive(message, if roll == 1 { none } else { 1 + rng.below(2) }))
    } else if roll <= 6 or in_flight.is_empty() {
      counts.increment(message)
      in_flight.push((message, counts[message]))
      if faults.drops_lines and rng.below(4) == 0 { continue }
      logs[from].push(:send(message, counts[message]))
    } else {
      (arrived, attempt) = in_flight.swap_remove(rng.below(in_flight.size))
      if faults.repeats and rng.below(3) == 0 { in_flight.push((arrived, attempt)) }
      receiver = machines.find(arrived.to) else panic("messages go to these machines")
      logs[receiver].push(:receive(arrived, if rng.below(5) == 0 { attempt } else { none }))
    }
  }

  given = if faults.withholds_log { machines.size - 1 } else { machines.size }
  var steps = List<Step>()
  for machine, log in logs[..given] { steps.append(log.map(action => Step { machine, action })) }
  Trace { machines: machines[..given], steps }
}

// Turns one generated input into ten seeds, which no other input shares. Few small traces have a
// hard case, such as retries that cross, so a test that needs one has to try many.
pub fn seeds(batch: u32) -> List<u64> { List.filled_by(10, index => u64(batch) * 10 + u64(index)) }
