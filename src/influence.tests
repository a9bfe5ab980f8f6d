import ./model { Faults }
import ./samples { logs_of }

fn bearings(texts: [Str], on: Size) -> List<Bearing> {
  trace = logs_of(texts).trace()
  influence = Influence.of(trace, Pairing.of(trace, :at_most_once))
  List.filled_by(trace.steps.size, event => influence.bearing(event, on))
}

test "a retry that could be the one received is a possible influence, and what follows it isn't" {
  texts = ["a: send m to b; note timeout; send m to b; note", "b: recv m from a; note; note"]
  expect bearings(texts, 5)
    == [:certain, :possible, :possible, :unrelated, :certain, :itself, :unrelated]
}

test "a lost attempt influences only through its own machine" {
  texts = ["a: send m to b; send m to b", "b: recv m from a attempt=1"]
  expect bearings(texts, 2) == [:certain, :unrelated, :itself]
}

test "a machine with no log could have passed on anything but the receipt's consequences" {
  texts = ["a: send m to hub; recv ok from b", "b: recv m from hub; send ok to a"]
  expect bearings(texts, 2) == [:possible, :unrelated, :itself, :unrelated]
}

test "retries that cross don't make an event's future influence it" {
  texts = [
    "a: send m to b; recv n from b; send m to b",
    "b: send n to a; recv m from a; send n to a",
  ]

  expect bearings(texts, 1) == [:certain, :itself, :unrelated, :certain, :possible, :possible]
}

test "machines that no message connects don't bear on each other, however many there are" {
  texts = ["a: send m to b", "b: recv m from a", "c: send m to d", "d: recv m from c", "e: note"]
  expect bearings(texts, 1) == [:certain, :itself, :unrelated, :unrelated, :unrelated]
}

test "a possible influence is passed on, even from a retry that's scheduled later" {
  texts = [
    "d: recv m from c",
    "c: recv m from b; send m to d",
    "b: send m to c; recv m from a; send m to c; note",
    "a: send m to b; send m to b; note",
  ]

  found = bearings(texts, 0)
  expect found[3..7] == [:certain, :possible, :possible, :unrelated]
  expect found[7..] == [:possible, :possible, :unrelated]
}

test "covers all that leads to an event in any explanation" (batch: u32, faults: Faults) {
  for seed in model.seeds(batch) {
    trace = model.random_trace(seed, 12, faults)
    pairing = Pairing.of(trace, :at_most_once) catch _ { continue }
    influence = Influence.of(trace, pairing)
    worlds = model.worlds(trace, pairing.delivery is :repeatable)
    chains = model.chains(trace, worlds)
    is_complete = worlds.all(world => not world.sources.values().has(none))
    for on in 0..trace.steps.size {
      for event in 0..trace.steps.size {
        if event == on { continue }
        count = worlds.count(world => world.leads(event, on))
        bearing = influence.bearing(event, on)
        if count == worlds.size {
          expect bearing == :certain
        } else if count > 0 {
          expect bearing == :possible
        } else if worlds.all(world => world.leads(on, event)) {
          expect bearing == :unrelated
        } else if is_complete and trace.machines.size == 2 {
          expect bearing == :unrelated  // With two machines, no chain needs two messages.
        } else {
          expect bearing == if ((chains[on] >> event) & 1) == 1 { :possible } else { :unrelated }
        }
      }
    }
  }
}
