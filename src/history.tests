import time
import ./model { Faults }
import ./samples { history_of }

test "setting the clocks at random changes no cause" (seed: u64, faults: Faults, times: [u32; 20]) {
  history = history_of(model.random_trace(seed, 20, faults)) else return
  var logs = copy history.logs
  for index in 0..logs.events.size {
    logs.events[index].entry.time = time.Timestamp.of(Moment.from_seconds(times[index]))
  }

  expect History.of(logs, :at_most_once).causes == history.causes
}
