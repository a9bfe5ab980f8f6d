test "just the leap seconds that the payment's stamps fall in count, once each" {
  lines = [
    "2015-06-30T23:59:59Z P1 note",
    "2016-12-31T23:59:60.999999999Z P1 note",
    "2015-06-30T18:59:60-05:00 P1 note",
    "2015-06-30T23:59:60Z P1 note",
    "2015-12-31T23:59:60Z P2 note",
    "2017-01-01T00:00:00Z P1 note",
  ]

  var reader = parsing.Reader.new("bank"), payment = Payment.named("P1")
  for line in lines { reader.add_line(line, edit payment) }

  logs = combine([reader.finish()], payment)
  whole = (550 * 86_400 + 3) * ranges.second
  expect List.filled_by(5, event => Int(logs.nanos(event) - logs.nanos(0)))
    == [0, whole - 1, ranges.second, ranges.second, whole]
  expect logs.gap_between(0, 4).whole_micros() == 24h * 550 + 3s
}
