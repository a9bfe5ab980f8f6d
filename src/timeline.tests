import ./model { Faults }
import ./schedule { Schedule }
import ./timing_model { Spread, TimedRun, random_run, sorted_plainly }

// Tries a batch of random runs, each with one of its events as zero.
fn each_run<E>(batch: u32, faults: Faults, check: fn(TimedRun, Size) fails E) {
  for index, seed in model.seeds(batch) {
    run = random_run(seed, faults, jumps: index % 2 == 1) else continue
    check(run, (Int(batch) + index) % run.stamps.size)
  }
}

fn modeled(run: TimedRun, zero: Size) -> (List<ClockUse>, Spread) {
  is_forward = List.filled_by(run.trace.machines.size, machine => not run.went_back(machine))
  do_all_fit = run.spread(is_forward) is not none
  clocks = List.filled_by(is_forward.size, machine => {
    if not is_forward[machine] { return ClockUse.went_back }
    if do_all_fit or machine == run.machine(zero) { ClockUse.used } else { ClockUse.left_out }
  })

  (clocks, run.spread(clocks.map(clock => clock is :used)) else panic("one clock fits"))
}

test "the clocks that are used, and each event's time, are the model's" (
  batch: u32,
  faults: Faults,
) {
  each_run(batch, faults, (run, zero) => {
    (clocks, spread) = modeled(run, zero)
    timeline = Timeline.of(run.history(), zero)
    expect timeline.clocks == clocks
    expect timeline.times == List.filled_by(run.stamps.size, event => spread.range(zero, event))
    if clocks.has(:left_out) { expect timeline.clocks.count(clock => clock is :used) <= 1 }
  })
}

fn display_by_time(run: TimedRun, zero: Size) -> Schedule {
  history = run.history()
  history.sorted_by_time(Timeline.of(history, zero).times).display
}

test "moving one machine's stamps doesn't change the timeline, or move a row" (
  batch: u32,
  faults: Faults,
  shift: i32,
) {
  each_run(batch, faults, (run, zero) => {
    var moved = copy run
    for event, edit stamp in moved.stamps {
      if run.machine(event) == Int(batch) % run.trace.machines.size { stamp += shift }
    }

    expect Timeline.of(moved.history(), zero) == Timeline.of(run.history(), zero)
    expect display_by_time(moved, zero).events == display_by_time(run, zero).events
  })
}

test "each time in transit is the model's" (batch: u32, faults: Faults) {
  each_run(batch, faults, (run, zero) => {
    (_, spread) = modeled(run, zero)
    expected = List.filled_by(run.stamps.size, event => modeled_transit(run, spread, event))
    expect Timeline.of(run.history(), zero).transits == expected
  })
}

fn modeled_transit(run: TimedRun, spread: Spread, event: Size) -> Range? {
  if not run.world.sources.has(event) { return none }
  var sends = List<Int>()
  for world in run.worlds { sends.push(try world.sources[event]) }
  Range {
    low: max(spread.range(try sends.max(), event).low else 0, 0),
    high: spread.range(try sends.min(), event).high,
  }
}

fn is_in(value: Nanos, range: Range) -> Bool {
  (range.low else value) <= value <= (range.high else value)
}

test "with steady clocks, every range holds what really happened" (
  seed: u64,
  faults: Faults,
  pick: u8,
) {
  run = random_run(seed, faults, jumps: false) else return
  (history, zero) = (run.history(), Int(pick) % run.stamps.size)
  timeline = Timeline.of(history, zero)
  expect timeline.clocks.all(clock => clock is :used)
  for event, time in run.times {
    expect is_in(time - run.times[zero], timeline.times[event])
    lead = (run.stamps[event] - time) - (run.stamps[zero] - run.times[zero])
    expect is_in(lead, timeline.clock_lead(history.logs, event))
    if timeline.transits[event] is some(transit) {
      send = run.world.sources[event] else panic("only a logged send has a time in transit")
      expect is_in(time - run.times[send], transit)
    }
  }
}

test "rows by time are in the model's order" (batch: u32, faults: Faults) {
  each_run(batch, faults, (run, zero) => {
    (_, spread) = modeled(run, zero)
    times = List.filled_by(run.stamps.size, event => spread.range(zero, event))
    expect display_by_time(run, zero).events == run.after_causes(sorted_plainly(times))
  })
}

test "by time, no row is above one that surely happened before it" (batch: u32, faults: Faults) {
  each_run(batch, faults, (run, zero) => {
    (times, display) = (Timeline.of(run.history(), zero).times, display_by_time(run, zero))
    for first, early in times {
      for second, late in times {
        is_wholly_before = early.high is some(high) and late.low is some(low) and high < low
        if is_wholly_before or run.must_precede(first, second) {
          expect display.rows[first] < display.rows[second]
        }
      }
    }
  })
}
