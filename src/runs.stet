// What could really have happened, given the logs. The claims about the program's answers are
// stated in these terms, which use none of the code that finds those answers.
import ./pools { Delivery }
import ./trace { Attempt, Message, Trace }

// One way that things could have gone. `times` has each event's true time, which no log tells us.
// `sources` has the send that each receipt came from, or none if that send isn't logged.
pub spec data Run { times: List<Size>, sources: List<Size?> }

pub spec fn Run.explains(self, trace: Trace, delivery: Delivery) -> Bool {
  @times.size == trace.steps.size
    and @sources.size == trace.steps.size
    and @keeps_log_order(trace)
    and @has_real_sources(trace)
    and @keeps_attempt_order(trace)
    and (delivery is :repeatable or @has_no_repeats(trace))
}

pub spec fn can_be_explained(trace: Trace, delivery: Delivery) -> Bool {
  any run: Run { run.explains(trace, delivery) }
}

// Whether `first` happened before `second`, however the receipts are paired.
pub spec fn must_precede(trace: Trace, delivery: Delivery, first: Int, second: Int) -> Bool {
  0 <= first < trace.steps.size and 0 <= second < trace.steps.size and every run: Run {
    if run.explains(trace, delivery) { run.times[first] < run.times[second] }
  }
}

pub spec fn Run.delivers(self, send: Size) -> Bool {
  any source in @sources { source == send }
}

pub spec fn must_arrive(trace: Trace, delivery: Delivery, send: Size) -> Bool {
  every run: Run {
    if run.explains(trace, delivery) { run.delivers(send) }
  }
}

// Whether a chain of messages and of steps on one machine leads from one event to the other. A
// message whose send isn't logged may bring news of anything that happened before it arrived.
pub spec fn Run.influences(self, trace: Trace, from: Size, to: Size) -> Bool {
  require @times.size == trace.steps.size, @sources.size == trace.steps.size
  require from < @times.size, to < @times.size
  decreases @times[to]

  from == to
    or (to > 0
      and trace.steps[to - 1].machine == trace.steps[to].machine
      and @times[to - 1] < @times[to]
      and @influences(trace, from, to - 1))
    or match @sources[to] {
      some(send) =>
        send < @times.size and @times[send] < @times[to] and @influences(trace, from, send)
      none => trace.is_receipt(to) and @times[from] < @times[to]
    }
}

pub spec fn Run.keeps_log_order(self, trace: Trace) -> Bool {
  require @times.size == trace.steps.size

  every later in 0..@times.size {
    every earlier in 0..later {
      if trace.steps[earlier].machine == trace.steps[later].machine {
        @times[earlier] < @times[later]
      }
    }
  }
}

// Each receipt comes from an earlier send that matches it, or from one that the logs show they
// lack.
pub spec fn Run.has_real_sources(self, trace: Trace) -> Bool {
  require @times.size == trace.steps.size, @sources.size == trace.steps.size

  every event, source in @sources {
    match source {
      some(send) => matches(trace, send, event) and @times[send] < @times[event]
      none => not trace.is_receipt(event) or lacks_send(trace, event)
    }
  }
}

// A send that isn't logged still took its turn among its message's attempts.
pub spec fn Run.keeps_attempt_order(self, trace: Trace) -> Bool {
  require @times.size == trace.steps.size, @sources.size == trace.steps.size

  every receipt, source in @sources {
    every send in 0..@times.size {
      if source is none and is_no_later_attempt(trace, send, receipt) {
        @times[send] < @times[receipt]
      }
    }
  }
}

// Whether the send is of the receipt's message, and its number is at most the receipt's. A receipt
// that names no attempt is of the first or a later one.
pub spec fn is_no_later_attempt(trace: Trace, send: Int, receipt: Int) -> Bool {
  0 <= send < trace.steps.size
    and 0 <= receipt < trace.steps.size
    and trace.steps[send].action is :send(sent, attempt)
    and trace.steps[receipt].action is :receive(received, named)
    and sent == received
    and attempt <= (named else 1)
}

// No two receipts come from one send, or name one attempt.
pub spec fn Run.has_no_repeats(self, trace: Trace) -> Bool {
  require @sources.size == trace.steps.size

  every later in 0..@sources.size {
    every earlier in 0..later {
      (@sources[later] is none or @sources[earlier] != @sources[later])
        and not (names_attempt(trace, later) and reads_alike(trace, earlier, later))
    }
  }
}

// Whether two receipts are of one message, and name the same attempt or none.
pub spec fn reads_alike(trace: Trace, first: Int, second: Int) -> Bool {
  trace.is_receipt(first)
    and trace.is_receipt(second)
    and trace.steps[first].action == trace.steps[second].action
}

pub spec fn names_attempt(trace: Trace, receipt: Int) -> Bool {
  0 <= receipt < trace.steps.size and trace.steps[receipt].action is :receive(_, some(_))
}

// Whether the send is of the receipt's message, and is the attempt that it names, if it names one.
pub spec fn matches(trace: Trace, send: Int, receipt: Int) -> Bool {
  0 <= send < trace.steps.size
    and 0 <= receipt < trace.steps.size
    and trace.steps[send].action is :send(sent, attempt)
    and trace.steps[receipt].action is :receive(received, named)
    and sent == received
    and (named is none or named == attempt)
}

// Whether the logs show that a send is missing which could be this receipt's. Either none matches
// it, or it names no attempt and some line has an attempt's number that's above the count of sends.
pub spec fn lacks_send(trace: Trace, receipt: Int) -> Bool {
  require trace.is_receipt(receipt)

  (every send in 0..trace.steps.size { not matches(trace, send, receipt) })
    or (trace.steps[receipt].action is :receive(message, none) and skips_attempts(trace, message))
}

pub spec fn skips_attempts(trace: Trace, message: Message) -> Bool {
  count = count_sends(trace, message)
  any step in trace.steps {
    match step.action {
      :send(other, attempt) | :receive(other, some(attempt)) => other == message and attempt > count
      else => false
    }
  }
}

// Whether the logs show that the machine made an attempt which it didn't log.
pub spec fn is_incomplete(trace: Trace, machine: Str) -> Bool {
  any step in trace.steps {
    match step.action {
      :send(message, attempt) => message.from == machine and attempt > count_sends(trace, message)
      :receive(message, attempt) =>
        message.from == machine and (attempt else 1) > count_sends(trace, message)
      :note => false
    }
  }
}

// Whether the receipt may be the message's own, if a machine goes by two names. It's outside the
// sender's log, has the message's name but another sender or receiver, and may have no logged send.
pub spec fn is_stray(trace: Trace, receipt: Int, message: Message) -> Bool {
  trace.is_receipt(receipt)
    and trace.steps[receipt].action is :receive(received, _)
    and received.name == message.name
    and (received.from != message.from or received.to != message.to)
    and received.to != message.from
    and lacks_send(trace, receipt)
}

pub spec fn has_stray(trace: Trace, message: Message) -> Bool {
  any receipt in 0..trace.steps.size { is_stray(trace, receipt, message) }
}

// Events are numbered by lane, and then by line.
pub spec fn is_first_stray(trace: Trace, receipt: Int, message: Message) -> Bool {
  is_stray(trace, receipt, message)
    and every earlier in 0..receipt { not is_stray(trace, earlier, message) }
}

pub spec fn count_sends(trace: Trace, message: Message) -> Int {
  trace.steps.count(step => step.action.is_send_of(message))
}
