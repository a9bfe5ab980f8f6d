test "a range is worded by the ends that it has" {
  (range, as_duration, as_time): (Range, Str, Str) = each(
    (Range { low: -4 * second, high: 0 }, "-4s to 0s", "T-4s to T+0s"),
    (Range { low: 90 * millisecond, high: 90 * millisecond }, "90ms", "T+90ms"),
    (Range { low: 10 * second }, "at least 10s", "at least T+10s"),
    (Range { high: -millisecond }, "at most -1ms", "at most T-1ms"),
    (Range {}, "unknown", "unknown"),
  )

  expect range.as_duration() == as_duration and range.as_time() == as_time
}

test "whole microseconds read as a gap does" (gap: Duration) {
  expect duration(i128(gap.micros()) * 1000) == "{gap}"
}

test duration {
  1              => "0.000001ms"
  999_999_999    => "999.999999ms"
  1_000_000_000  => "1s"
  -1_000_000_001 => "-1.000000001s"
}

test "an end only moves inward" {
  var range = Range {}
  expect range.raise_low(1) and range.raise_low(2) and not range.raise_low(2)
  expect range.lower_high(9) and range.lower_high(8) and not range.lower_high(8)
  expect not range.raise_low(1) and not range.lower_high(9)
  expect range == Range { low: 2, high: 8 }
}

test "a range sorts by its exact middle or its only end, and last if it has neither" {
  rising = [
    Range { high: -1 },
    Range { low: -1, high: 0 },
    Range { low: -9, high: 9 },
    Range { low: 0, high: 1 },
    Range { low: 1 },
    Range {},
  ]

  for index in 1..rising.size { expect rising[index - 1].rank() < rising[index].rank() }

  tied = each(Range { low: 1, high: 5 }, Range { low: 3 }, Range { high: 3 })
  expect tied.rank() == Range.exactly(3).rank()
}
