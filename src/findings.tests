import time
import ./logs { Logs }
import ./samples { logs_of }

fn texts_of(logs: Logs) -> List<Text> {
  of(History.of(logs, :at_most_once)).map(finding => finding.text)
}

fn found_in(texts: [Str]) -> List<Text> { texts_of(logs_of(texts)) }

test "a message that went as planned isn't mentioned" {
  expect found_in(["a: send m to b", "b: recv m from a"]).is_empty()
}

test "retries and losses are counted" {
  twice = "a: send m to b; send m to b"
  expect found_in([twice, "b:"])
    == ["m from a to b was sent twice and never received. Lost: attempt 1 and 2."]
  expect found_in([twice, "b: recv m from a"])
    == ["m from a to b was sent twice and received once. Maybe lost: attempt 1 or 2."]
}

test "says when it had to allow repeated delivery" {
  expect found_in(["a: send m to b", "b: recv m from a; recv m from a; recv m from a"]) == [
    "m from a to b was sent once and received 3 times.",
    "This allows that the network delivered one attempt more than once.",
  ]
}

test "says what's missing from the logs, and calls nothing lost for it" {
  expect found_in(["a: send m to b; send m to b"])
    == ["m from a to b was sent twice.", "There's no log for b, so nothing that it did is known."]
  expect found_in(["a:", "b: recv m from a"])
    == ["m from a to b was received once. An attempt is missing from the log of a."]
}

test "reports the worst disagreement of two clocks, and a clock that went back" {
  var logs = logs_of(["a: send m to b; send n to b", "b: recv m from a; recv n from a; note"])
  for event, seconds in [10, 20, 9, 15, 12] {
    logs.events[event].entry.time = time.Timestamp.of(Moment.from_seconds(seconds))
  }

  expect texts_of(logs) == [
    "Clocks disagree: b:2 happened after a:2, but is stamped 5s earlier.",
    "A clock went back: b:3 happened after b:2, but is stamped 3s earlier.",
  ]
}
