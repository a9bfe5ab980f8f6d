fn stamp_of(text: Str) -> Stamp { (parse(text) else panic("the sample is valid")).to_owned() }

test "the time of day is as the log wrote it" {
  expect stamp_of("2027-01-08T09:14:02.120Z").time_of_day() == "09:14:02.120Z"
  expect stamp_of("2027-01-08t10:14:02+0100").time_of_day() == "10:14:02+0100"
}

test "only second 60 is a leap second" {
  expect stamp_of("2017-01-01T00:59:60.5+01:00").leap_second() == 1_483_228_800
  expect stamp_of("2060-01-01T00:00:00.60Z").leap_second() is none
  expect parse(each("2016-12-31T23:60:00Z", "2017-01-01T01:00:00+00:60")) is none
}

test "a gap in microseconds rounds each end down, even before 1970" {
  expect Gap { from: 900, to: 1100 }.whole_micros() == 1us
  expect Gap { from: 999, to: 0 }.whole_micros() == 0s
  expect Gap { from: -1, to: 0 }.whole_micros() == 1us
}
