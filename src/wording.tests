import random
import ./model { Faults }
import ./samples { abridged, history_of, logs_of, numbers_in }

fn verdicts(texts: [Str]) -> List<Text> {
  history = History.of(logs_of(texts), :at_most_once)
  List.filled_by(history.logs.events.size, event => line(history, event).verdict?.text else "")
}

test "says what became of each send, and where each receipt came from" {
  expect verdicts(["a: send m to b; send n to b; send m to c", "b: recv m from a; recv m from c"])
    == ["", "lost", "receiver has no log", "sent at a:1", "send isn't logged"]
}

test "a retry that only its receiver logged is shown with its number" {
  history = History.of(logs_of(["a: send m to b", "b: recv m from a attempt=2"]), :at_most_once)
  expect line(history, 1).verdict?.text == "send isn't logged"
  expect line(history, 1).deed == "receive m from a, attempt 2"
}

test "an ambiguous receipt names its attempts" {
  (sender, verdict): (Text, Text) = each(
    ("send m to b;".repeat(3), "ambiguous: attempt 1, 2 or 3"),
    ("send m to b;".repeat(7), "ambiguous: 7 attempts, from 1 to 7"),
    ("send m to b attempt=2", "ambiguous: attempt 2, or one that isn't logged"),
  )

  expect verdicts(["b: recv m from a", "a: {sender}"])[0] == verdict
}

test "an ambiguous receipt names every attempt that it has in some explanation" (
  batch: u32,
  faults: Faults,
) {
  for seed in model.seeds(batch) {
    trace = model.random_trace(seed, 12, faults)
    history = history_of(trace) else continue
    worlds = model.simplest_worlds(trace)
    for receipt, step in trace.steps {
      if step.action is not :receive(_, _) { continue }
      sources = Set.of(worlds.map(world => world.sources[receipt])).keys()
      text = line(history, receipt).verdict?.text else ""
      expect text.starts_with("ambiguous") == (sources.size > 1)
      if sources.size == 1 { continue }

      named = sources.filter_map(source => source).map(send => Int(history.attempt(send))).sorted()
      expect numbers_in(text) == abridged(named)
      expect text.contains("isn't logged") == sources.has(none)
    }
  }
}

test "every retry's number is in its own line, or in its send's" (seed: u64, faults: Faults) {
  trace = model.random_trace(seed, 30, faults)
  history = history_of(trace) else return
  for event, step in trace.steps {
    if step.action is :send(message, attempt) | :receive(message, some(attempt)) and attempt > 1 {
      shown = trace.steps.find_where(other => other.action == :send(message, attempt)) else event
      expect line(history, shown).deed.ends_with(", attempt {attempt}")
    }
  }
}

fn refusal(texts: [Str]) -> Text? {
  logs = logs_of(texts)
  _ = History.of(logs, :at_most_once) catch deadlock { return contradiction(logs, deadlock) }
  none
}

test "a contradiction among three machines links each receipt to its own sender's" {
  texts = [
    "a: recv m from b; send m to c",
    "b: note; recv m from c; send m to a",
    "c: note; note; recv m from a; send m to b",
  ]

  expect refusal(texts)
    == "the logs contradict each other: "
      + "a:1 receives what is only sent after b:2, and b:2 receives what is only sent after c:3, "
      + "and c:3 receives what is only sent after a:1"
}

test "a circle of any size is told link by link, in any order of logs" (seed: u64) {
  var rng = random.new(seed)
  count = 2 + rng.below(6)
  var texts = List.filled_by(count, at => {
    "m{at}: recv x from m{(at + 1) % count}; send x to m{(at + count - 1) % count}"
  })

  texts.push("bystander: send x to m0")
  rng.shuffle(edit texts)
  message = refusal(texts.map(text => text[..])) else panic("every machine waits for another")
  expect message.count(" receives ") == count
  for at in 0..count {
    expect message.contains("m{at}:1 receives what is only sent after m{(at + 1) % count}:1")
  }
}
