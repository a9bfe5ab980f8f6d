import ./model { Faults, World }
import ./pools { Delivery }
import ./samples { logs_of }

// The reason for each unreceived send, by event.
fn by_send(trace: Trace, pairing: Pairing) -> Map<Size, Reason> {
  reasons = of(trace, pairing)
  var found = Map<Size, Reason>()
  for send, step in trace.steps {
    if step.action is :send(message, _) and pairing.fate(send) is :unreceived {
      found[send] = reasons[message]
    }
  }

  found
}

fn reason_for(send: Size, texts: [Str]) -> Reason {
  trace = logs_of(texts).trace()
  by_send(trace, Pairing.of(trace, :at_most_once))[send]
}

test "a send with no receipt is lost, if we have the receiver's log" {
  expect reason_for(0, ["a: send m to b", "b:"]) == :lost
  expect reason_for(0, ["a: send m to b"]) == :no_log
}

test "a stray keeps a send from being lost" {
  expect reason_for(0, ["a: send m to b", "c: note; recv m from x", "b: recv m from y"])
    == :stray(2)
  expect reason_for(0, ["a: send m to b", "b: recv m from c", "c: send m to b attempt=2"])
    == :stray(1)
}

test "other receipts leave a send lost" {
  expect reason_for(0, ["a: send m to b", "b: recv n from x"]) == :lost
  expect reason_for(0, ["a: send m to b; recv m from x", "b:"]) == :lost
  expect reason_for(0, ["a: send m to b", "b: recv m from a attempt=2"]) == :lost
  expect reason_for(0, ["a: send m to b", "b: recv m from c", "c: send m to b"]) == :lost
}

test "an attempt is lost if its message's receipts are all of another" {
  expect reason_for(0, ["a: send m to b; send m to b", "b: recv m from a attempt=2"]) == :lost

  doubled = [
    "a: send m to b; recv ok from b; send m to b",
    "b: recv m from a; recv m from a; send ok to a",
  ]

  expect reason_for(2, doubled) == :lost
}

fn modeled(trace: Trace, worlds: [World], send: Size) -> Reason? {
  :send(message, _) = trace.steps[send].action else return none
  if not trace.machines.has(message.to) { return :no_log }
  if worlds.any(world => world.delivers(send)) { return none }
  if model.is_incomplete(trace, message.to) { return :incomplete_log }
  if model.first_stray(trace, worlds, send) is some(stray) { :stray(stray) } else { :lost }
}

test "each reason agrees with trying every explanation" (
  batch: u32,
  faults: Faults,
  assumed: Delivery,
) {
  for seed in model.seeds(batch) {
    trace = model.random_trace(seed, 12, faults)
    pairing = Pairing.of(trace, assumed) catch _ { continue }
    worlds = model.worlds(trace, pairing.delivery is :repeatable)
    found = by_send(trace, pairing)
    for event in 0..trace.steps.size { expect found.get(event) == modeled(trace, worlds, event) }
  }
}

// The trace as it reads once a machine's first `count` lines are rotated into a log of another
// name, if its sends give their attempts' numbers.
fn rotated(trace: Trace, machine: Size, count: Size) -> Trace {
  name = "{trace.machines[machine]}.log"
  var result = copy trace, moved = 0
  result.machines.insert(machine, name)
  for edit step in result.steps {
    if step.machine == machine and moved < count {
      moved += 1
      step.action = match step.action {
        :send(message, attempt) => :send(Message { ..message, from: name }, attempt)
        :receive(message, attempt) => :receive(Message { ..message, to: name }, attempt)
        :note => :note
      }
    } else if step.machine >= machine {
      step.machine += 1
    }
  }

  result
}

test "wherever a log is rotated, nothing that surely arrived is called lost" (seed: u64) {
  trace = model.random_trace(seed, 16, Faults {})
  whole = Pairing.of(trace, :at_most_once)
  for machine in 0..trace.machines.size {
    for count in 1..=trace.steps.count(step => step.machine == machine) {
      split = rotated(trace, machine, count)
      for send, reason in by_send(split, Pairing.of(split, :at_most_once)) {
        expect reason != :lost or whole.fate(send) != :delivered
      }
    }
  }
}
