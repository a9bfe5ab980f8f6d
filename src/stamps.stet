// Timestamps as the logs wrote them, and the arithmetic on them.
import time
import ./ranges { Nanos, microsecond, second }

// `text` is `time` as the log spelled it. Only parsing makes one, so the two always agree.
pub type Stamp { pub readonly text: Text, time: time.Timestamp }

// A stamp that's still part of its line. Most lines are other payments', and needn't be copied.
pub type BorrowedStamp { text: Str, time: time.Timestamp }

pub fn parse(text: Str) -> BorrowedStamp? {
  BorrowedStamp { text, time: time.Timestamp.parse(text) catch _ { return none } }
}

pub fn BorrowedStamp.to_owned(self) -> Stamp { Stamp { text: @text, time: @time } }

const date_end = ascii_set("Tt ")

// All that follows the date, including the time zone.
pub fn Stamp.time_of_day(self) -> Str {
  at = @text.find_in(date_end) else panic("a stamp has a date and a time")
  @text[at + 1..]
}

// `time` can't say, since it reads a leap second as the second that follows it. Of the numbers that
// follow a colon, only the seconds can be 60.
fn Stamp.is_in_leap_second(self) -> Bool { @text.contains(":60") }

// A leap second is known by the Unix time at which it ends.
pub type LeapSecond = Int

// The leap second that the stamp falls in, if any.
pub fn Stamp.leap_second(self) -> LeapSecond? {
  if @is_in_leap_second() { @time.to_parts().0 } else { none }
}

// The time since 1970, counting those of the `leap_seconds` that have ended. They must be in order.
pub fn Stamp.nanos(self, leap_seconds: [LeapSecond]) -> Nanos {
  (seconds, fraction) = @time.to_parts()
  ended = leap_seconds.partition_point(
    end => end < seconds or (end == seconds and not @is_in_leap_second())
  )

  (i128(seconds) + ended) * second + fraction
}

// The time from one stamp to another, which is negative if `to` is the earlier.
pub data Gap { from: Nanos, to: Nanos }

// Ranges are worked out from this.
pub fn Gap.nanos(self) -> Nanos { @to - @from }

// Gaps are shown like this. Each stamp is rounded down, and not their difference.
pub fn Gap.whole_micros(self) -> Duration {
  1us * Int(@to.floor_div(microsecond) - @from.floor_div(microsecond))
}
