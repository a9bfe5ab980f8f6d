import random
import time
import ./model { Faults }
import ./samples { stamped, written_and_read }
import ./timing_model
import ./trace { Trace }

// The table's rows, each without its mark, and the marks. A blank line comes before and after them.
fn rows_of(output: Str) -> (List<Text>, List<Text>) {
  rows = output.split_text("\n\n").get(1) else panic("the table follows the title")
  (rows.lines().map(row => Text(row[1..].trim())), rows.lines().map(row => Text(row[..1])))
}

test "the table has each event once, in order, with its verdict and its mark" (
  seed: u64,
  faults: Faults,
  pick: u8,
) {
  trace = model.random_trace(seed, 16, faults)
  if trace.steps.is_empty() { return }
  history = History.of(written_and_read(trace, seed), :at_most_once) catch _ { return }
  selected = Int(pick) % trace.steps.size
  (rows, marks) = rows_of(text(history, selected))
  expect rows.size == trace.steps.size
  for row, event in history.display.events {
    expect rows[row].starts_with("{history.logs.label(event)} ")
    expect rows[row].cut('[').1?.trim_suffix("]") == wording.line(history, event).verdict?.text
    expect marks[row] == match history.causes.influence.bearing(event, selected) {
      :itself => ">"
      :certain => "*"
      :possible => "?"
      :unrelated => " "
    }
  }
}

// What a clock that's `zone` minutes east of UTC reads, `ms` after the start of a leap second.
fn stamp_near_leap(ms: Int, zone: Int) -> Text {
  new_year = 1_483_228_800_000
  text = stamp(new_year + if ms < 0 { ms } else { ms - 1000 }, zone)
  if 0 <= ms < 1000 { text.replace(":59.", ":60.") } else { text }
}

fn stamp(ms: Int, zone: Int) -> Text {
  local = time.Timestamp.of(Moment.from_ms(ms + zone * 60_000)).format_fixed(3)
  local.replace("Z", "+{(zone / 60).zero_pad(2)}:{(zone % 60).zero_pad(2)}")
}

// The report by time, without its column of stamps.
fn unstamped_report(trace: Trace, stamps: [Text], zero: Size) -> Text {
  history = History.of(stamped(trace, stamps), :at_most_once)
  timeline = Timeline.of(history, zero)
  var output = text(history.sorted_by_time(timeline.times), none, timeline)
  for each in stamps { output = output.replace(each["2016-12-31T".size..], "") }
  output
}

test "a run across a leap second that it shows reads as it would on any other day" (
  seed: u64,
  faults: Faults,
  jumps: Bool,
) {
  run = timing_model.random_run(seed, faults, jumps) else return
  var rng = random.new(seed), readings = List<Int>()

  // The run's nanoseconds become milliseconds, and each clock starts near the leap second.
  for event, reading in run.stamps {
    readings.push(
      if event > 0 and run.machine(event - 1) == run.machine(event) {
        readings[event - 1] + reading - run.stamps[event - 1]
      } else {
        rng.below(25) * 200 - 3000
      }
    )
  }

  near_leap = readings.map(ms => stamp_near_leap(ms, zone: rng.below(3) * 345))
  is_shown = readings.any(ms => 0 <= ms < 1000)
  ordinary = readings.map(ms => stamp(if is_shown or ms < 0 { ms } else { ms - 1000 }, zone: 0))
  zero = rng.below(readings.size)
  expect unstamped_report(run.trace, near_leap, zero) == unstamped_report(run.trace, ordinary, zero)
}
