// Finds receipts that may be a message's own, though they name another sender or receiver. They're
// never paired with it, but they keep it from being called lost.
import ./pools { are_open }
import ./runs { has_stray, is_first_stray }
import ./trace { Message, Trace }

// The first stray, if any, of each message that was sent to a machine with a log. `open` has the
// receipts whose sends may not be logged.
pub fn of(trace: Trace, open: Set<Size>) -> Map<Message, Size?> {
  spec is_sound = are_open(open, trace)
  claim if is_sound { are_first(result, trace) }
  claim every step in trace.steps {
    if step.action is :send(message, _) and trace.machines.has(message.to) { result.has(message) }
  }

  by_name = group_by_name(trace, open)
  var strays = Map<Message, Size?>()
  for step in trace.steps {
    invariant if is_sound { are_first(strays, trace) }

    :send(sent, _) = step.action else continue
    if strays.has(sent) or not trace.machines.has(sent.to) { continue }
    receipts = by_name.get(sent.name) else []
    stray = receipts.first_where(each => each.message != sent and each.message.to != sent.from)
    strays[sent] = stray?.event
  }

  strays
}

spec fn are_first(strays: Map<Message, Size?>, trace: Trace) -> Bool {
  every message, stray in strays {
    match stray {
      some(receipt) => is_first_stray(trace, receipt, message)
      none => not has_stray(trace, message)
    }
  }
}

data Receipt { event: Size, message: Message }

fn group_by_name(trace: Trace, open: Set<Size>) -> Map<Text, List<Receipt>> {
  claim are_grouped(result, trace, open, trace.steps.size)

  var by_name = Map<Text, List<Receipt>>()
  for event, step in trace.steps {
    invariant are_grouped(by_name, trace, open, event)

    if open.has(event) and step.action is :receive(message, _) {
      by_name.get_or_insert(message.name, []).push(Receipt { event, message })
    }
  }

  by_name
}

// Whether each name has just its open receipts from before `end`, in order.
spec fn are_grouped(
  by_name: Map<Text, List<Receipt>>,
  trace: Trace,
  open: Set<Size>,
  end: Int,
) -> Bool {
  (every name, receipts in by_name {
    every later, receipt in receipts {
      receipt.event < end
        and open.has(receipt.event)
        and trace.steps.get(receipt.event)?.action is some(:receive(message, _))
        and message == receipt.message
        and message.name == name
        and every earlier in 0..later { receipts[earlier].event < receipt.event }
    }
  })
    and every event, step in trace.steps {
      if event < end and open.has(event) and step.action is :receive(message, _) {
        by_name.get(message.name) is some(receipts)
          and any receipt in receipts { receipt.event == event }
      }
    }
}
