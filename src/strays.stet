// Finds receipts that may be a message's own, though they name another sender or receiver. They're
// never paired with it, but they keep it from being called lost.
import ./pools { are_open }
import ./runs { has_stray, is_first_stray }
import ./trace { Message, Trace }

data Receipt { event: Size, message: Message }

// The receipts that could be some message's strays, by their messages' names.
pub type Strays { by_name: Map<Text, List<Receipt>> }

// `open` has the receipts whose sends may not be logged.
pub fn Strays.of(trace: Trace, open: Set<Size>) -> Strays {
  claim every message: Message {
    if are_open(open, trace) {
      match result.first(message) {
        some(receipt) => is_first_stray(trace, receipt, message)
        none => not has_stray(trace, message)
      }
    }
  }

  Strays { by_name: group_by_name(trace, open) }
}

pub fn Strays.first(self, sent: Message) -> Size? {
  receipts = try @by_name.get(sent.name)
  receipts.first_where(each => each.message != sent and each.message.to != sent.from)?.event
}

fn group_by_name(trace: Trace, open: Set<Size>) -> Map<Text, List<Receipt>> {
  claim are_grouped(result, trace, open, trace.steps.size)

  var by_name = Map<Text, List<Receipt>>()
  for event, step in trace.steps {
    invariant are_grouped(by_name, trace, open, event)

    if open.has(event) and step.action is :receive(message, _) {
      by_name.get_or_insert(message.name, []).push(Receipt { event, message })
    }
  }

  by_name
}

// Whether each name has just its open receipts from before `end`, in order.
spec fn are_grouped(
  by_name: Map<Text, List<Receipt>>,
  trace: Trace,
  open: Set<Size>,
  end: Int,
) -> Bool {
  (every name, receipts in by_name {
    every later, receipt in receipts {
      receipt.event < end
        and open.has(receipt.event)
        and trace.steps.get(receipt.event)?.action is some(:receive(message, _))
        and message == receipt.message
        and message.name == name
        and every earlier in 0..later { receipts[earlier].event < receipt.event }
    }
  })
    and every event, step in trace.steps {
      if event < end and open.has(event) and step.action is :receive(message, _) {
        by_name.get(message.name) is some(receipts)
          and any receipt in receipts { receipt.event == event }
      }
    }
}
