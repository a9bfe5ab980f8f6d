import ./model { Faults }
import ./samples { history_of, logs_of }

fn drawn(texts: [Str]) -> (List<(Size, Size)>, List<(Size, Stub)>) {
  history = History.of(logs_of(texts), :at_most_once)
  arrows = all(history)
  (arrows.map(arrow => (arrow.send, arrow.receipt)), stubs(history, arrows))
}

test "an ambiguous receipt has an arrow from each attempt" {
  expect drawn(["a: send m to b; send m to b", "b: recv m from a"]) == ([(0, 2), (1, 2)], [])
}

test "a message with one end has a stub" {
  expect drawn(["a: send m to b; send m to c; recv m from c", "b:"])
    == ([], [(0, :lost), (1, :to_unknown), (2, :from_unknown)])
}

test "of two retries that cross, only one can be drawn" {
  texts = [
    "a: send m to b; recv n from b; send m to b",
    "b: send n to a; recv m from a; send n to a",
  ]

  expect drawn(texts) == ([(0, 4), (3, 1), (5, 1)], [(2, :to_unknown)])
}

test "retries that cross don't cost a third machine its arrow" {
  (arrows, _) = drawn([
    "a: send m to b; send x to c; recv n from b; send m to b; send x to c",
    "b: send n to a; recv m from a; send n to a",
    "c: note; recv x from a",
  ])

  expect arrows.has((1, 9)) and arrows.has((4, 9))
}

test "a storm of retries is drawn by its first and last" {
  (arrows, ends) = drawn(["a:" + "send m to b;".repeat(7), "b: recv m from a"])
  expect arrows == [(0, 7), (6, 7)] and ends.size == 5
}

test "every send and receipt is drawn, and a solid arrow is a sure one" (
  seed: u64,
  faults: Faults,
) {
  history = history_of(model.random_trace(seed, 40, faults)) else return
  arrows = all(history)
  ends = stubs(history, arrows)
  for event in history.display.events {
    is_drawn = arrows.any(arrow => arrow.send == event or arrow.receipt == event)
      or ends.any(((end, _)) => end == event)
    expect is_drawn == (history.action(event) is not :note)
  }

  for arrow in arrows.filter(arrow => not arrow.is_ambiguous) {
    expect history.causes.pairing.candidates(arrow.receipt) == [arrow.send]
    expect history.causes.pairing.precedence.precedes(arrow.send, arrow.receipt)
  }
}

// The events from which steps on one machine, causes and possible pairings lead to this one.
fn upstream(history: History, event: Size) -> Set<Size> {
  events = history.logs.events
  var found = Set<Size>(), pending: List<Size> = [event]
  while pending.pop() is some(next) {
    if not found.add(next) { continue }
    if next > 0 and events[next - 1].machine == events[next].machine { pending.push(next - 1) }
    if history.causes.nodes()[next].cause is some(send) { pending.push(send) }
    if history.action(next) is :receive(_, _) {
      pending.extend(history.causes.pairing.candidates(next))
    }
  }

  found
}

test "an attempt is below its possible receipt only if that receipt may lead to it" (
  batch: u32,
  faults: Faults,
) {
  for seed in model.seeds(batch) {
    history = history_of(model.random_trace(seed, 40, faults)) else continue
    rows = history.display.rows
    for receipt in history.display.events {
      if history.action(receipt) is not :receive(_, _) { continue }
      for send in history.causes.pairing.candidates(receipt) {
        expect rows[send] < rows[receipt] or upstream(history, send).has(receipt)
      }
    }
  }
}
