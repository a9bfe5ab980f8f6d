// A slow and obvious model of timings, which compares every two events, and random runs whose true
// times are known. It shares no logic with the program.
import random
import time
import ./history { History }
import ./model { Faults, World }
import ./ranges { Range }
import ./samples { stamped }
import ./trace { Trace }

// `most[a][b]` is the greatest that b's time less a's is in any timing.
pub data Spread { most: List<List<Int?>> }

pub fn Spread.range(self, from: Size, to: Size) -> Range {
  Range {
    low: @most[to][from].map(most => i128(-most)),
    high: @most[from][to].map(most => i128(most)),
  }
}

// What really happened: `world` is one of `worlds`, and `times` and `stamps` are in nanoseconds.
pub data TimedRun {
  trace: Trace,
  worlds: List<World>,
  world: World,
  times: List<Int>,
  stamps: List<Int>,
}

// Each clock is off by its own amount, and with `jumps`, about half of them don't run steadily.
// Delays are short, so that ties are common. Returns none for an empty or contradictory trace.
pub fn random_run(seed: u64, faults: Faults, jumps: Bool) -> TimedRun? {
  var rng = random.new(seed)
  trace = model.random_trace(seed, 14, faults)
  if trace.steps.is_empty() { return none }
  worlds = model.simplest_worlds(trace)
  world = try rng.choice(worlds)

  count = trace.steps.size
  delays = List.filled_by(count, _ => rng.below(4) * 400)
  var times = List.filled(count, 0)
  for _ in 0..count {
    for later in 0..count {
      for earlier in 0..count {
        if earlier != later and world.leads(earlier, later) {
          times[later] = max(times[later], times[earlier] + delays[later])
        }
      }
    }
  }

  offsets = trace.machines.map(_ => rng.below(1 << 60) - (1 << 59))
  is_jumpy = trace.machines.map(_ => jumps and rng.below(2) == 0)
  var stamps = List<Int>(), drift = 0
  for event, step in trace.steps {
    if is_jumpy[step.machine] { drift += rng.below(4000) - 800 }
    stamps.push(times[event] + offsets[step.machine] + drift)
  }

  TimedRun { trace, worlds, world, times, stamps }
}

pub fn TimedRun.machine(self, event: Size) -> Size { @trace.steps[event].machine }

pub fn TimedRun.history(self) -> History {
  logs = stamped(@trace, @stamps.map(stamp => "{time.Timestamp.from_nanos(stamp)}"))
  History.of(logs, :at_most_once)
}

pub fn TimedRun.went_back(self, machine: Size) -> Bool {
  for later in 0..@stamps.size {
    for earlier in 0..later {
      is_own = @machine(earlier) == machine and @machine(later) == machine
      if is_own and @stamps[later] < @stamps[earlier] { return true }
    }
  }

  false
}

// Returns none if no timing fits these machines' clocks (Floyd-Warshall).
pub fn TimedRun.spread(self, is_used: [Bool]) -> Spread? {
  count = @stamps.size
  var most: List<List<Int?>> = List.filled(count, List<Int?>.filled(count, none))
  for from in 0..count {
    for to in 0..count {
      if @machine(from) == @machine(to) and is_used[@machine(to)] {
        most[from][to] = @stamps[to] - @stamps[from]
      }

      if @worlds.all(world => world.leads(to, from)) {
        most[from][to] = min(most[from][to] else 0, 0)
      }
    }
  }

  for middle in 0..count {
    for from in 0..count {
      for to in 0..count {
        (some(first), some(second)) = (most[from][middle], most[middle][to]) else continue
        if from == to and first + second < 0 { return none }
        most[from][to] = min(most[from][to] else Int.max_value(), first + second)
      }
    }
  }

  Spread { most }
}

// The events in the order of their times alone, whatever caused what.
pub fn sorted_plainly(times: [Range]) -> List<Size> {
  events = List.filled_by(times.size, event => Size(event))
  events
      .filter_map(event => (try middle(times[event]), event))
      .sorted_by(pair => pair.0)
      .map(pair => pair.1)
    + events.filter(event => middle(times[event]) is none)
}

// A random run is short enough for this to be exact.
fn middle(time: Range) -> F64? {
  ends = [time.low, time.high].filter_map(end => F64(Int(try end)))
  if ends.is_empty() { none } else { ends.sum() / F64(ends.size) }
}

// Keeps taking the first of `wanted` that needn't follow any of the rest.
pub fn TimedRun.after_causes(self, wanted: [Size]) -> List<Size> {
  var left = copy wanted, shown = List<Size>()
  while left.find_where(event => not left.any(other => @must_precede(other, event))) is some(at) {
    shown.push(left.remove(at))
  }

  shown
}

pub fn TimedRun.must_precede(self, first: Size, second: Size) -> Bool {
  first != second and @worlds.all(world => world.leads(first, second))
}
