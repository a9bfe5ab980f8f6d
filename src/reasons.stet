// Says why a send has no receipt. That's the same for all of a message's attempts that have none.
import ./pairing { Pairing }
import ./pools
import ./runs { has_stray, is_first_stray, is_incomplete }
import ./strays { Strays }
import ./trace { Message, Trace }

// The first of these that applies is the reason.
pub type Reason =
  | no_log              // The receiver's log wasn't given.
  | incomplete_log      // The receiver's log lacks a send, so it may lack a receipt too.
  | stray(first: Size)  // This receipt may be the message's own, if a machine is misnamed.
  | lost

spec fn Reason.is_true_of(self, trace: Trace, message: Message) -> Bool {
  spec has_log = trace.machines.has(message.to)
  spec has_whole_log = has_log and not is_incomplete(trace, message.to)
  match self {
    :no_log => not has_log
    :incomplete_log => has_log and is_incomplete(trace, message.to)
    :stray(receipt) => has_whole_log and is_first_stray(trace, receipt, message)
    :lost => has_whole_log and not has_stray(trace, message)
  }
}

pub spec fn are_true(reasons: Map<Message, Reason>, trace: Trace) -> Bool {
  every message, reason in reasons { reason.is_true_of(trace, message) }
}

// The reason for each message that has an unreceived attempt.
pub fn of(trace: Trace, pairing: Pairing) -> Map<Message, Reason> {
  claim if pairing.is_of(trace) { are_true(result, trace) }
  claim every send, step in trace.steps {
    if step.action is :send(message, _) and pairing.fate(send) is :unreceived {
      result.has(message)
    }
  }

  incomplete = pools.incomplete_senders(trace)
  strays = Strays.of(trace, pairing.open_receipts())
  var reasons = Map<Message, Reason>()
  for send, step in trace.steps {
    invariant if pairing.is_of(trace) { are_true(reasons, trace) }

    :send(message, _) = step.action else continue
    if pairing.fate(send) is not :unreceived or reasons.has(message) { continue }
    reasons[message] = if not trace.machines.has(message.to) {
      :no_log
    } else if incomplete.has(message.to) {
      :incomplete_log
    } else if strays.first(message) is some(receipt) {
      :stray(receipt)
    } else {
      :lost
    }
  }

  reasons
}
