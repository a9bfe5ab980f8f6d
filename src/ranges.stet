// Lengths of time that are only known to lie between two ends.

// A stamp can have nanoseconds, which a Duration would drop, and two can be too far apart for an
// Int.
pub type Nanos = i128

pub const second = 1_000_000_000
const millisecond = 1_000_000
pub const microsecond = 1000

// An end that's none is unbounded.
pub data Range { low: Nanos? = none, high: Nanos? = none }

pub spec fn Range.holds(self, value: Int) -> Bool {
  (if @low is some(low) { low <= value }) and (if @high is some(high) { value <= high })
}

pub fn Range.exactly(value: Nanos) -> Range { Range { low: value, high: value } }

// The range of any value in this one less any in the other.
pub fn Range.minus(self, other: Range) -> Range {
  Range { low: difference(@low, other.high), high: difference(@high, other.low) }
}

fn difference(first: Nanos?, other: Nanos?) -> Nanos? { (try first) - (try other) }

// Raises the low end to `low`, if that's higher. Returns whether it was.
pub fn Range.raise_low(edit self, low: Nanos) -> Bool {
  if @low is some(known) and known >= low { return false }
  @low = low
  true
}

// Lowers the high end to `high`, if that's lower. Returns whether it was.
pub fn Range.lower_high(edit self, high: Nanos) -> Bool {
  if @high is some(known) and known <= high { return false }
  @high = high
  true
}

// The order by time, as README.md gives it. Events are numbered by lane, and then by line.
pub spec fn sorts_before(times: [Range], event: Int, other: Int) -> Bool {
  times.get(event) is some(time)
    and times.get(other) is some(other_time)
    and match (twice_middle(time), twice_middle(other_time)) {
      (some(middle), some(other_middle)) =>
        middle < other_middle or (middle == other_middle and event < other)
      (some(_), none) => true
      (none, some(_)) => false
      (none, none) => event < other
    }
}

spec fn twice_middle(range: Range) -> Int? {
  low = (range.low else range.high) else return none
  low + (range.high else low)
}

// Where a range sorts. A range with one end has that as its middle. The middle is doubled, since
// halving could lose half a nanosecond.
pub type Rank { is_unknown: Bool = false, twice_middle: Nanos = 0 }

pub Rank is Equal, Ordered

pub fn Range.rank(self) -> Rank {
  match (@low, @high) {
    (some(low), some(high)) => Rank { twice_middle: low + high }
    (some(end), none) | (none, some(end)) => Rank { twice_middle: 2 * end }
    (none, none) => Rank { is_unknown: true }
  }
}

// As in "-2.2s to 90ms".
pub fn Range.as_duration(self) -> Text { @worded(duration) }

// As in "T-2.2s to T+90ms".
pub fn Range.as_time(self) -> Text {
  @worded(time => if time < 0 { "T{duration(time)}" } else { "T+{duration(time)}" })
}

fn Range.worded(self, end: fn(Nanos) -> Text) -> Text {
  match (@low, @high) {
    (some(low), some(high)) => if low == high { end(low) } else { "{end(low)} to {end(high)}" }
    (some(low), none) => "at least {end(low)}"
    (none, some(high)) => "at most {end(high)}"
    (none, none) => "unknown"
  }
}

// Reads as a Duration does, with up to three more places.
fn duration(nanos: Nanos) -> Text {
  (sign, length) = (if nanos < 0 { "-" } else { "" }, nanos.abs())
  (unit, places, name): (Int, Size, Str) = if 0 < length < second {
    (millisecond, 6, "ms")
  } else {
    (second, 9, "s")
  }

  number = "{length / unit}.{Int(length % unit).zero_pad(places)}"
  "{sign}{number.without_trailing_zeros()}{name}"
}
