import ./model { Faults, World }
import ./samples { logs_of }

fn paired(texts: [Str], assumed: Delivery = :at_most_once) -> Pairing {
  Pairing.of(logs_of(texts).trace(), assumed)
}

const twice = "a: send m to b; send m to b"

test "one send and one receipt are a pair" {
  pairing = paired(["a: send m to b", "b: recv m from a"])
  expect pairing.candidates(1) == [0] and not pairing.is_ambiguous(1)
  expect pairing.fate(0) == :delivered and pairing.precedence.precedes(0, 1)
}

test "a send with no receipt is unreceived, whether or not we have the receiver's log" {
  expect paired(["a: send m to b", "b:"]).fate(0) == :unreceived
  expect paired(["a: send m to b"]).fate(0) == :unreceived
}

test "a stray isn't paired with the send" {
  pairing = paired(["a: send m to b", "c: note; recv m from x", "b: recv m from y"])
  expect pairing.candidates(2).is_empty() and not pairing.precedence.precedes(0, 2)
}

test "one receipt of two attempts is ambiguous, and neither is called lost" {
  pairing = paired([twice, "b: recv m from a"])
  expect pairing.candidates(2) == [0, 1] and pairing.is_ambiguous(2)
  expect pairing.fate(0) == :uncertain and pairing.fate(1) == :uncertain
  expect pairing.precedence.precedes(0, 2) and not pairing.precedence.precedes(1, 2)
}

test "two receipts of two attempts are ambiguous, but both attempts arrived" {
  pairing = paired([twice, "b: recv m from a; recv m from a"])
  expect pairing.candidates(2) == [0, 1] and pairing.candidates(3) == [0, 1]
  expect pairing.fate(0) == :delivered and pairing.fate(1) == :delivered
}

test "an attempt's number settles it" {
  pairing = paired([twice, "b: recv m from a attempt=2"])
  expect pairing.candidates(2) == [1] and not pairing.is_ambiguous(2)
  expect pairing.fate(0) == :unreceived and pairing.fate(1) == :delivered
}

test "a retry that follows the reply can't be what was replied to" {
  sender = "a: send m to b; recv busy from b; send m to b"
  receiver = "b: recv m from a; send busy to a; recv m from a"
  pairing = paired([sender, receiver])
  expect pairing.candidates(3) == [0] and pairing.candidates(5) == [2]
  expect paired([sender, receiver], :repeatable).candidates(5) == [0, 2]
}

test "repeats are allowed when nothing else explains the logs" {
  expect paired(["a: send m to b", "b: recv m from a; recv m from a"]).delivery == :repeatable

  // The counts agree here, but both receipts came before the second send.
  pairing = paired([
    "a: send m to b; recv ok from b; send m to b",
    "b: recv m from a; recv m from a; send ok to a",
  ])

  expect pairing.delivery == :repeatable and pairing.candidates(4) == [0]
  expect pairing.fate(2) == :unreceived
}

test "a receipt isn't pinned on the only logged attempt if another is missing" {
  pairing = paired(["a: send m to b attempt=2", "b: recv m from a"])
  expect pairing.is_ambiguous(1) and pairing.fate(0) == :uncertain
  expect not pairing.precedence.precedes(0, 1)
}

test "logs in which a reply comes before its request can't be explained" {
  expect paired([
    "a: recv ok from b; send m to b",
    "b: recv m from a; send ok to a",
  ]) fails Deadlock { receipts: [0, 2] }
}

fn expect_same_as_model(trace: Trace, assumed: Delivery) {
  var delivery = copy assumed, worlds = model.worlds(trace, assumed is :repeatable)
  if worlds.is_empty() {
    delivery = :repeatable
    worlds = model.worlds(trace, true)
  }

  if worlds.is_empty() {
    expect Pairing.of(trace, assumed) fails Deadlock { .. }
    return
  }

  pairing = Pairing.of(trace, assumed)
  expect pairing.delivery == delivery
  for event, step in trace.steps {
    for other in 0..trace.steps.size {
      is_always_before = worlds.all(world => world.leads(other, event))
      expect pairing.precedence.precedes(other, event) == is_always_before
    }

    match step.action {
      :send(_, _) => expect pairing.fate(event) == fate_in(worlds, event)
      :receive(_, _) => {
        sources = Set.of(worlds.map(world => world.sources[event])).keys()
        logged = sources.filter_map(source => source).sorted()
        expect pairing.candidates(event).map(send => Int(send)) == logged
        expect pairing.may_be_unlogged(event) == sources.has(none)
        expect pairing.is_ambiguous(event) == (sources.size > 1)
      }
      :note => {}
    }
  }
}

fn fate_in(worlds: [World], send: Int) -> Fate {
  count = worlds.count(world => world.delivers(send))
  if count == 0 { :unreceived } else if count == worlds.size { :delivered } else { :uncertain }
}

test "agrees with trying every explanation" (batch: u32, faults: Faults, assumed: Delivery) {
  for seed in model.seeds(batch) {
    expect_same_as_model(model.random_trace(seed, 12, faults), assumed)
  }
}

test "a real run is always explained, with no repeats if it had none" (seed: u64, repeats: Bool) {
  pairing = Pairing.of(model.random_trace(seed, 200, Faults { repeats }), :at_most_once)
  expect repeats or pairing.delivery == :at_most_once
}
