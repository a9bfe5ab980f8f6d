import ./logs { Logs }
import ./model { Faults }
import ./ranges { Range }
import ./samples { abridged, history_of, logs_of, numbers_in, stamped_at, written_and_read }
import ./timing_model

fn texts_of(logs: Logs) -> List<Text> {
  of(History.of(logs, :at_most_once)).map(finding => finding.text)
}

fn found_in(texts: [Str]) -> List<Text> { texts_of(logs_of(texts)) }

test "a message that went as planned isn't mentioned" {
  expect found_in(["a: send m to b", "b: recv m from a"]).is_empty()
}

test "retries and losses are counted" {
  twice = "a: send m to b; send m to b"
  expect found_in([twice, "b:"])
    == ["m from a to b was sent twice and never received. Lost: attempt 1 and 2."]
  expect found_in([twice, "b: recv m from a"])
    == ["m from a to b was sent twice and received once. Maybe lost: attempt 1 or 2."]
}

test "says when it had to allow repeated delivery" {
  expect found_in(["a: send m to b", "b: recv m from a; recv m from a; recv m from a"]) == [
    "m from a to b was sent once and received 3 times.",
    "This allows that the network delivered one attempt more than once.",
  ]
}

test "says what's missing from the logs, and calls nothing lost for it" {
  expect found_in(["a: send m to b; send m to b"])
    == ["m from a to b was sent twice.", "There's no log for b, so nothing that it did is known."]
  expect found_in(["a:", "b: recv m from a"])
    == ["m from a to b was received once. An attempt is missing from the log of a."]
}

test "attempts with no receipt in an incomplete log are listed as lost ones would be" {
  sender = "a: send m to b; send m to b; recv ok from b attempt=2;" + "send m to b;".repeat(7)
  expect found_in([sender, "b: recv m from a; send ok to a attempt=2"])[0]
    == "m from a to b was sent 9 times and received once. The log of b is incomplete, and shows "
      + "no receipt of 7 attempts, from 3 to 9. Maybe lost: attempt 1 or 2."
}

test "a stray takes the place of the lost attempts, and leaves those that may be lost" {
  sender = "a: send m to b; send m to b; recv ok from b;" + "send m to b;".repeat(7)
  expect found_in([sender, "b: recv m from a; send ok to a; recv m from A"])[0]
    == "m from a to b was sent 9 times and received once. The log of b shows no receipt of 7 "
      + "attempts, from 3 to 9, but b:3 receives m from A, so check the machines' names. "
      + "Maybe lost: attempt 1 or 2."
}

test "a message isn't said to be sent once when its numbers show retries" {
  expect found_in(["a: send m to b attempt=3", "b: recv m from a attempt=3"]) == [
    "m from a to b was sent at least 3 times and received once. Some attempts are missing from the log of a.",
  ]
  expect found_in(["b: recv m from a attempt=2"])[0]
    == "m from a to b was sent at least twice and received once."
}

test "reports the worst disagreement of two clocks, and a clock that went back" {
  trace = logs_of(["a: send m to b; send n to b", "b: recv m from a; recv n from a; note"]).trace()
  expect texts_of(stamped_at(trace, [10, 20, 9, 15, 12])) == [
    "Clocks disagree: b:2 happened after a:2, but is stamped 5s earlier.",
    "A clock went back: b:3 happened after b:2, but is stamped 3s earlier.",
  ]
}

// The attempts in the sentence that has this heading.
fn listed(text: Str, heading: Str) -> List<Int> {
  numbers_in((text.cut_text(heading).1 else "").cut('.').0)
}

test "lists as lost just what no explanation delivers to a whole log" (batch: u32, faults: Faults) {
  for seed in model.seeds(batch) {
    trace = model.random_trace(seed, 12, faults)
    found = of(history_of(trace) else continue)
    worlds = model.simplest_worlds(trace)
    var losses = Map<Message, (List<Int>, List<Int>)>()
    for send, step in trace.steps {
      :send(message, attempt) = step.action else continue
      edit lists = losses.get_or_insert(message, ([], []))
      count = worlds.count(world => world.delivers(send))
      if count == 0 and trace.machines.has(message.to) { lists.0.push(attempt) }
      if 0 < count < worlds.size { lists.1.push(attempt) }
    }

    for message, (unreceived, maybe_lost) in losses {
      send = trace.steps.find_where(step => step.action is :send(sent, _) and sent == message)
      stray = model.first_stray(trace, worlds, send else panic("it was sent"))
      var lost = List<Int>(), unconfirmed = List<Int>(), strayed = List<Int>()
      if model.is_incomplete(trace, message.to) {
        unconfirmed = unreceived
      } else if stray is not none {
        strayed = unreceived
      } else {
        lost = unreceived
      }

      finding = found.first_where(
        each => each.text.starts_with("{message.name} from {message.from} to {message.to} ")
      )

      text = finding?.text else ""
      expect listed(text, "Lost: ") == abridged(lost)
      expect listed(text, "The log of {message.to} is incomplete, ") == abridged(unconfirmed)
      expect listed(text, "The log of {message.to} shows no receipt ") == abridged(strayed)
      expect listed(text, "Maybe lost: ") == abridged(maybe_lost)
      expect (finding?.tone == :loss) == (lost.size > 0)
      expect lost.size > 0 or not text.contains("never received")
    }
  }
}

test "says that an attempt is missing from just the incomplete logs" (seed: u64, faults: Faults) {
  trace = model.random_trace(seed, 20, faults)
  found = of(history_of(trace) else return)
  for machine in trace.machines {
    expect found.any(finding => finding.text.ends_with(" missing from the log of {machine}."))
      == model.is_incomplete(trace, machine)
  }
}

test "every attempt that any line names is in its message's count" (seed: u64, faults: Faults) {
  trace = model.random_trace(seed, 30, faults)
  texts = of(history_of(trace) else return).map(finding => finding.text)
  var highest = Map<Message, Int>()
  for step in trace.steps {
    if step.action is :send(message, attempt) | :receive(message, some(attempt)) and attempt > 1 {
      highest[message] = max(highest.get(message) else 0, attempt)
    }
  }

  for message, count in highest {
    logged = trace.steps.count(step => step.action is :send(other, _) and other == message)
    hedge = if logged < count { "at least " } else { "" }
    start = "{message.name} from {message.from} to {message.to} was sent {hedge}{times(count)}"
    expect texts.any(text => text.starts_with(start))
  }
}

test "a clock is blamed only for an order that every explanation has" (batch: u32, faults: Faults) {
  for seed in model.seeds(batch) {
    trace = model.random_trace(seed, 12, faults)
    worlds = model.simplest_worlds(trace)
    if worlds.is_empty() or trace.steps.is_empty() { continue }
    logs = written_and_read(trace, seed)
    for text in texts_of(logs) {
      (front, some(back)) = text.cut_text(" happened after ") else continue
      effect = logs.find(front.cut_last(' ').1 else front) else panic("it names an event")
      cause = logs.find(back.cut(',').0) else panic("it names an event")
      expect worlds.all(world => world.leads(cause, effect))
        and logs.gap_between(cause, effect).whole_micros() < 0s
    }
  }
}

test "a timeline's findings are plain, come last, and take the clocks in order" (
  seed: u64,
  faults: Faults,
  pick: u8,
) {
  run = timing_model.random_run(seed, faults, jumps: true) else return
  (history, zero) = (run.history(), Int(pick) % run.stamps.size)
  (timeline, home) = (Timeline.of(history, zero), run.machine(zero))
  spread =
    run.spread(timeline.clocks.map(clock => clock is :used)) else panic("the used clocks fit")
  var added: List<Text> = [
    "T is the time of {history.logs.label(zero)}. Ranges assume that the clocks ran steadily.",
  ]
  for machine, name in run.trace.machines {
    last = run.trace.steps.find_last_where(step => step.machine == machine) else continue
    if run.went_back(machine) {
      added.push("The clock of {name} isn't used, since it went back.")
    } else if timeline.clocks[machine] is not :used {
      added.push("The clock of {name} isn't used, since no steady clocks fit the logs.")
    } else if machine != home and not run.went_back(home) {
      (back, stamped) = (spread.range(last, zero), run.stamps[last] - run.stamps[zero])
      lead = Range {
        low: back.low.map(low => low + stamped),
        high: back.high.map(high => high + stamped),
      }

      added.push(
        "The clock of {name} minus that of {run.trace.machines[home]} is {lead.as_duration()}."
      )
    }
  }

  expect of(history, timeline) == of(history) + added.map(text => Finding { tone: :plain, text })
}

test "sorting by time adds one plain finding, at the end" (seed: u64, faults: Faults, pick: u8) {
  history = (timing_model.random_run(seed, faults, jumps: true) else return).history()
  timeline = Timeline.of(history, Int(pick) % history.logs.events.size)
  text = "Rows are sorted by time from T, which doesn't show what caused what."
  expect of(history.sorted_by_time(timeline.times), timeline)
    == of(history, timeline) + [Finding { tone: :plain, text }]
}
