// What the machines did, with no timestamps. Causes are worked out from this alone, so no clock can
// affect them.

// Sends with the same name, sender and receiver are attempts to deliver one message.
pub data Message { name: Text, from: Text, to: Text }

pub type Attempt = Int where it >= 1

pub type Action =
  | send(message: Message, attempt: Attempt)
  | receive(message: Message, attempt: Attempt?)  // Only some receivers log the attempt's number.
  | note

// The machine at the message's other end.
pub fn Action.peer(self) -> Str? {
  match self {
    :send(message, _) => message.to
    :receive(message, _) => message.from
    :note => none
  }
}

// `machine` is an index into the trace's machines.
pub data Step { machine: Size, action: Action }

// The steps are grouped by machine, each machine's in the order of its log. Throughout the program,
// an event is identified by its index in this list.
pub data Trace { machines: List<Text>, steps: List<Step> }

pub spec fn Action.is_send_of(self, message: Message) -> Bool {
  self is :send(other, _) and other == message
}

pub spec fn Action.is_by(self, machine: Str) -> Bool {
  match self {
    :send(message, _) => message.from == machine
    :receive(message, _) => message.to == machine
    :note => true
  }
}

pub spec fn Trace.is_receipt(self, event: Int) -> Bool {
  0 <= event < @steps.size and @steps[event].action is :receive(_, _)
}

// A message is sent by just one machine, with rising attempts' numbers, and received by just one.
pub spec fn Trace.is_well_formed(self) -> Bool {
  every later in 0..@steps.size {
    every earlier in 0..later { can_follow(@steps[earlier], @steps[later]) }
  }
}

pub spec fn can_follow(earlier: Step, later: Step) -> Bool {
  match (earlier.action, later.action) {
    (:send(first, low), :send(second, high)) if first == second =>
      earlier.machine == later.machine and low < high
    (:receive(first, _), :receive(second, _)) if first == second => earlier.machine == later.machine
    else => true
  }
}
