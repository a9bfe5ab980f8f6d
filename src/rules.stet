// Most of the numbered rules of NOTES.md, as claims on the answers that the user is shown.
// runs.stet defines what it means for a run to explain the logs.
//
// These have their claims beside the code that they're about:
// - Rule 1, for the arrows that are drawn: arrows.all and diagram.arrow.
// - Rule 2, for joining the logs: logs.combine.
// - Rule 5: history.clocks_change_nothing.
// - Rule 8: main.run.
// - Rule 10: timeline.settings_change_nothing.
import ./arrows
import ./history { History }
import ./influence
import ./logs { Logs }
import ./pairing
import ./pools { Delivery }
import ./precedence
import ./ranges { Nanos, Range, sorts_before }
import ./runs { Run, can_be_explained, has_stray, is_incomplete, must_precede }
import ./timeline { Timeline }
import ./trace { Message, Trace }
import ./wording { Line }

// Logs are refused if nothing explains them, even with repeated deliveries, and only then.
pub proof fn refuses_just_contradictions(logs: Logs, assumed: Delivery) {
  require logs.trace().is_well_formed()
  claim if History.of(logs, assumed) fails _ { not can_be_explained(logs.trace(), :repeatable) }
  claim if History.of(logs, assumed) returns history {
    can_be_explained(logs.trace(), history.causes.pairing.delivery)
  }

  if History.of(logs, assumed) returns history {
    pairing.has_explanation(history.causes.pairing, logs.trace())
  }
}

// Rules 1 and 2. The rows keep each log's order, and put each event below all that must precede it.
pub proof fn rows_follow_causes(history: History, trace: Trace, first: Size, second: Size) {
  spec causes = history.causes

  require history.is_of(trace), first < trace.steps.size, second < trace.steps.size, first != second

  claim history.display.rows.size == trace.steps.size
  claim if first < second and trace.steps[first].machine == trace.steps[second].machine {
    history.display.rows[first] < history.display.rows[second]
  }

  claim if must_precede(trace, causes.pairing.delivery, first, second) {
    history.display.rows[first] < history.display.rows[second]
  }

  // The rows are one of the timings that the causes allow.
  pairing.precedence_is_exact(causes.pairing, trace, first, second)
  if must_precede(trace, causes.pairing.delivery, first, second) {
    precedence.leads_forward_in_time(
      causes.pairing.precedence.order, history.display.rows, first, second,
    )
  }
}

spec fn explains(run: Run, history: History, trace: Trace) -> Bool {
  history.is_of(trace) and run.explains(trace, history.causes.pairing.delivery)
}

spec fn says_ambiguous(line: Line) -> Bool {
  line.verdict is some(verdict) and verdict.text.starts_with("ambiguous: ")
}

// Rule 3. If two runs give a receipt different sends, its line says so, and its arrows are dashed.
pub proof fn ambiguity_is_marked(
  history: History,
  trace: Trace,
  run: Run,
  other: Run,
  receipt: Size,
) {
  require explains(run, history, trace), explains(other, history, trace)
  require trace.is_receipt(receipt), run.sources[receipt] != other.sources[receipt]
  claim history.causes.pairing.is_ambiguous(receipt)
  claim if wording.line(history, receipt) returns line { says_ambiguous(line) }
  claim every arrow in arrows.all(history) { arrow.receipt != receipt or arrow.is_ambiguous }

  // Both sends are candidates, so there's more than one.
  pairing.source_is_a_candidate(history.causes.pairing, trace, run, receipt)
  pairing.source_is_a_candidate(history.causes.pairing, trace, other, receipt)
}

// Rule 3. Words or a solid arrow pin a receipt on a send only if it came from that one.
pub proof fn pins_are_true(history: History, trace: Trace, run: Run, receipt: Size) {
  require explains(run, history, trace), trace.is_receipt(receipt)
  claim if wording.line(history, receipt) returns line {
    says_ambiguous(line)
      or (line.verdict is some(verdict) and match run.sources[receipt] {
        some(send) => verdict.text == "sent at {history.logs.label(send)}"
        none => verdict.text == "send isn't logged"
      })
  }

  claim every arrow in arrows.all(history) {
    if arrow.receipt == receipt and not arrow.is_ambiguous { run.sources[receipt] == arrow.send }
  }

  pairing.source_is_a_candidate(history.causes.pairing, trace, run, receipt)
}

// Rule 4. A send that arrived in some run isn't called lost, in its line or by a stub.
pub proof fn arrivals_are_not_lost(
  history: History,
  trace: Trace,
  run: Run,
  receipt: Size,
  send: Size,
) {
  require explains(run, history, trace), trace.is_receipt(receipt), run.sources[receipt] == send
  claim history.causes.pairing.fate(send) is :delivered | :uncertain
  claim if wording.line(history, send) returns line and line.verdict is some(verdict) {
    verdict.text == "maybe lost"
  }

  claim not arrows.stubs(history, arrows.all(history)).has((send, :lost))

  pairing.source_is_a_candidate(history.causes.pairing, trace, run, receipt)
}

// Rule 4. No run delivers a send whose receiver has no log, but that doesn't make it lost. Nor is a
// loss put down to a missing log when the log is there.
pub proof fn losses_need_a_log(history: History, trace: Trace, send: Size, message: Message) {
  require history.is_of(trace),
    send < trace.steps.size,
    trace.steps[send].action.is_send_of(message)

  spec has_log = trace.machines.has(message.to)
  claim if wording.line(history, send) returns line and line.verdict is some(verdict) {
    verdict.text != if has_log { "receiver has no log" } else { "lost" }
  }

  claim has_log or not arrows.stubs(history, arrows.all(history)).has((send, :lost))
}

// Rule 4. A log that lacks a send may lack a receipt too, so nothing is called lost on its word. No
// other log is doubted, unless the send has a stray.
pub proof fn losses_need_a_whole_log(history: History, trace: Trace, send: Size, message: Message) {
  require history.is_of(trace),
    send < trace.steps.size,
    trace.steps[send].action.is_send_of(message)

  spec is_broken = trace.machines.has(message.to) and is_incomplete(trace, message.to)
  claim if wording.line(history, send) returns line and line.verdict is some(verdict) {
    if is_broken {
      (verdict.tone is :doubt and verdict.text == "maybe lost")
        or (verdict.tone is :unknown and verdict.text == "no receipt logged")
    } else {
      verdict.text != "no receipt logged" or has_stray(trace, message)
    }
  }

  claim if is_broken {
    not arrows.stubs(history, arrows.all(history)).has((send, :lost))
  }
}

// Rule 4. A send whose receipt may be logged under other machines' names isn't called lost.
pub proof fn strays_are_not_lost(history: History, trace: Trace, send: Size, message: Message) {
  require history.is_of(trace), send < trace.steps.size
  require trace.steps[send].action.is_send_of(message), has_stray(trace, message)

  claim if wording.line(history, send) returns line and line.verdict is some(verdict) {
    verdict.tone is not :loss and verdict.text != "lost"
  }

  claim not arrows.stubs(history, arrows.all(history)).has((send, :lost))
}

// No loss is hidden either: a send whose line has no remark on its fate arrived in every run.
pub proof fn losses_are_not_hidden(history: History, trace: Trace, run: Run, send: Size) {
  require explains(run, history, trace),
    send < trace.steps.size,
    trace.steps[send].action is :send(_, _)
  claim if wording.line(history, send) returns line and line.verdict is none { run.delivers(send) }
}

// Every receipt has an arrow or a stub that comes to it.
pub proof fn receipts_are_drawn(history: History, trace: Trace, receipt: Size) {
  require history.is_of(trace), trace.is_receipt(receipt)
  claim if arrows.all(history) returns drawn and arrows.stubs(history, drawn) returns stubs {
    (any arrow in drawn { arrow.receipt == receipt }) or stubs.has((receipt, :from_unknown))
  }

  pairing.cause_is_a_candidate(history.causes.pairing, trace, receipt)
  spec display = history.display
  prove display.events[display.rows[receipt]] == receipt
}

// Rule 6. Whatever influenced the selected event in some run is shaded.
pub proof fn influences_are_shaded(
  history: History,
  trace: Trace,
  run: Run,
  event: Size,
  selected: Size,
) {
  require explains(run, history, trace), event < trace.steps.size, selected < trace.steps.size
  require run.influences(trace, event, selected)
  claim history.causes.influence.bearing(event, selected) is not :unrelated

  influence.influences_have_bearing(
    history.causes.influence, trace, history.causes.pairing, run, event, selected,
  )
}

// Rules 6 and 7. Blue is just what must have come before the selected event. Nothing is shaded that
// must have come after it, or that has no chain of possible messages to it.
pub proof fn shades_are_true(history: History, trace: Trace, event: Size, selected: Size) {
  spec causes = history.causes
  spec delivery = causes.pairing.delivery

  require history.is_of(trace),
    event < trace.steps.size,
    selected < trace.steps.size,
    event != selected

  claim (causes.influence.bearing(event, selected) is :certain)
    == must_precede(trace, delivery, event, selected)
  claim if causes.influence.bearing(event, selected) returns bearing and bearing is not :unrelated {
    not must_precede(trace, delivery, selected, event)
      and influence.is_chained(trace, causes.pairing, event, selected)
  }

  // Once for what must come before, and once for what must come after.
  pairing.precedence_is_exact(causes.pairing, trace, event, selected)
  pairing.precedence_is_exact(causes.pairing, trace, selected, event)
}

// Whether the run could have happened at these times, which may tie, with every clock that the
// timeline uses running steadily and stamping exactly.
spec fn are_true_times(times: [Nanos], run: Run, logs: Logs, timeline: Timeline) -> Bool {
  times.size == run.times.size == logs.events.size
    and (every first in 0..times.size {
      every second in 0..times.size {
        if run.times[first] < run.times[second] { times[first] <= times[second] }
      }
    })
    and every first, event in logs.events {
      every second, other in logs.events {
        if event.machine == other.machine and timeline.clocks.get(event.machine) == :used {
          times[second] - times[first] == logs.nanos(second) - logs.nanos(first)
        }
      }
    }
}

// Rule 9. An event's time, its time in transit and its clock's lead are all within their ranges.
pub proof fn ranges_hold_the_truth(
  history: History,
  run: Run,
  timeline: Timeline,
  times: List<Nanos>,
  event: Size,
) {
  spec logs = history.logs
  spec trace = logs.trace()
  spec zero = timeline.zero

  require explains(run, history, trace), event < trace.steps.size, zero < trace.steps.size
  require timeline == Timeline.of(history, zero)
  require are_true_times(times, run, logs, timeline)

  claim timeline.times[event].holds(times[event] - times[zero])
  claim if timeline.transits[event] is some(transit) {
    run.sources[event] is some(send) and transit.holds(times[event] - times[send])
  }

  claim if timeline.clock_lead(logs, event) returns lead {
    lead.holds((logs.nanos(event) - times[event]) - (logs.nanos(zero) - times[zero]))
  }

  pairing.runs_keep_precedence(history.causes.pairing, trace, run)

  // The true times are one of the timings that the ranges cover.
  prove timeline.is_timing(history, times)
  prove timeline.holds(trace, history.causes.pairing, times)
  if trace.is_receipt(event) {
    // The true send is between the first and last candidates.
    pairing.source_is_a_candidate(history.causes.pairing, trace, run, event)
    pairing.candidates_are_in_order(history.causes.pairing, trace, event)
  }
}

// Rule 11. A timeline adds to a line and changes nothing in it, so the claims above still apply.
pub proof fn timelines_only_add(history: History, timeline: Timeline, event: Size) {
  claim if wording.line(history, event, timeline) returns timed {
    wording.line(history, event) == Line { ..timed, time: none, transit: "" }
  }
}

// Rule 11. Sorting by time moves the rows and nothing else, so the claims above still apply.
pub proof fn sorting_only_moves_rows(history: History, zero: Size, event: Size, selected: Size) {
  spec trace = history.logs.trace()

  require history.is_of(trace)

  claim if Timeline.of(history, zero) returns timeline
      and history.sorted_by_time(timeline.times) returns sorted {
    sorted.is_of(trace)
      and Timeline.of(sorted, zero) == timeline
      and wording.line(sorted, event, timeline) == wording.line(history, event, timeline)
      and sorted.causes.influence.bearing(event, selected)
        == history.causes.influence.bearing(event, selected)
  }
}

// A row is below one that sorts after it only if it has to follow that one, or one between them.
// With rows_follow_causes, that leaves just one order.
pub proof fn rows_follow_times(
  history: History,
  trace: Trace,
  times: List<Range>,
  upper: Size,
  lower: Size,
) {
  require history.is_of(trace),
    times.size == trace.steps.size,
    upper < times.size,
    lower < times.size
  require sorts_before(times, lower, upper)

  claim if history.sorted_by_time(times) returns sorted
      and sorted.display.rows[upper] < sorted.display.rows[lower] {
    any cause, row in sorted.display.rows {
      sorted.display.rows[upper] <= row
        and must_precede(trace, history.causes.pairing.delivery, cause, lower)
    }
  }

  // It waited for the event before it on its machine, or for a send.
  if lower > 0 {
    pairing.precedence_is_exact(history.causes.pairing, trace, lower - 1, lower)
  }

  if history.causes.nodes()[lower].cause is some(send) {
    pairing.precedence_is_exact(history.causes.pairing, trace, send, lower)
  }
}
