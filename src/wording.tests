import ./samples { logs_of }

fn verdicts(texts: [Str]) -> List<Text> {
  history = History.of(logs_of(texts), :at_most_once)
  List.filled_by(history.logs.events.size, event => line(history, event).verdict?.text else "")
}

test "says what became of each send, and where each receipt came from" {
  expect verdicts(["a: send m to b; send n to b; send m to c", "b: recv m from a; recv m from c"])
    == ["", "lost", "receiver has no log", "sent at a:1", "send isn't logged"]
}

test "an ambiguous receipt names its attempts" {
  (sender, verdict): (Text, Text) = each(
    ("send m to b;".repeat(3), "ambiguous: attempt 1, 2 or 3"),
    ("send m to b;".repeat(7), "ambiguous: 7 attempts, from 1 to 7"),
    ("send m to b attempt=2", "ambiguous: attempt 2, or one that isn't logged"),
  )

  expect verdicts(["b: recv m from a", "a: {sender}"])[0] == verdict
}
