import ./model { Faults }
import ./picture { Picture }
import ./samples { history_of, logs_of, stamped_at, written_and_read }
import ./schedule { Deadlock }
import ./timeline { Timeline }

test "a retry that the sender's log lacks still arrives after the attempt before it left" {
  logs = logs_of(["b: recv m from a attempt=2", "a: note; send m to b"])
  history = History.of(logs, :at_most_once)
  expect history.display.events == [1, 2, 0]
  expect history.causes.influence.bearing(2, 0) == :certain
}

test "a missing attempt doesn't excuse a reply that comes before the first attempt" {
  receiver: Str = each("b: recv m from a attempt=2; send ok to a", "b: recv m from a; send ok to a")
  logs = logs_of(["a: recv ok from b; send m to b; send m to b attempt=3", receiver])
  expect History.of(logs, :at_most_once) fails Deadlock { receipts: [0, 3] }
}

test "setting the clocks at random changes no cause" (seed: u64, faults: Faults, times: [u32; 20]) {
  history = history_of(model.random_trace(seed, 20, faults)) else return
  logs = stamped_at(history.logs.trace(), times.map(time => Int(time)))
  other = History.of(logs, :at_most_once)
  expect other.causes == history.causes and other.display == history.display
}

// The proof starts from parsed logs and stops at the causes. This runs from the text to the
// picture.
test "logs with other clocks give the same picture or refusal" (
  seed: u64,
  faults: Faults,
  clocks: u64,
) {
  trace = model.random_trace(seed, 14, faults)
  if trace.steps.is_empty() { return }
  (first, second) = (written_and_read(trace, clocks), written_and_read(trace, clocks +% 1))
  expect first.trace() == trace and second.trace() == trace

  history = History.of(first, :at_most_once) catch deadlock {
    expect History.of(second, :at_most_once) fails deadlock
    return
  }

  (picture, other) = (Picture.of(history), Picture.of(History.of(second, :at_most_once)))
  expect picture.points == other.points and picture.arrows == other.arrows
  for on in history.display.events { expect picture.colors(on) == other.colors(on) }
}

// The labels of the rows by time, from the top. `seconds` has each event's stamp.
fn labels_by_time(texts: [Str], seconds: [Int], zero: Str) -> Text {
  logs = stamped_at(logs_of(texts).trace(), seconds)
  history = History.of(logs, :at_most_once)
  timeline = Timeline.of(history, logs.find(zero) else panic("zero is an event"))
  sorted = history.sorted_by_time(timeline.times)
  sorted.display.events.map(event => logs.label(event)).join(" ")
}

test "by time, a receipt that ties with its send from a later lane stays below it" {
  expect labels_by_time(["a: recv m from b", "b: send m to a"], [0, 0], "b:1") == "b:1 a:1"
}

test "by time, two receipts aren't both above the second of two attempts" {
  texts = ["a: recv m from b; recv m from b", "b: send m to a; send m to a"]
  expect labels_by_time(texts, [0, 5, 0, 5], "b:1") == "b:1 a:1 b:2 a:2"
}

test "by time, a receipt waits for a send whose only end is past the receipt's middle" {
  texts = [
    "a: send m to b; note; recv ok from b",
    "b: recv m from a; recv n from c; send ok to a",  // All are at T+0s to T+10s.
    "c: send n to b",                                 // This is at most T+10s.
  ]

  expect labels_by_time(texts, [0, 7, 10, 0, 0, 0, 0], "a:1") == "a:1 b:1 a:2 c:1 b:2 b:3 a:3"
}

test "by time, a receipt waits for a send whose time is unknown" {
  texts = ["a: send m to b; note", "b: recv m from a; recv n from c", "c: send n to b; note"]
  expect labels_by_time(texts, [0, 9, 0, 1, 0, 1], "a:1") == "a:1 b:1 a:2 c:1 b:2 c:2"
}

test "by time, a log whose clock went back keeps its order, though it begins with an unknown" {
  texts = ["a: send m to b", "b: note; recv m from a"]
  expect labels_by_time(texts, [0, 5, 1], "a:1") == "a:1 b:1 b:2"
}
