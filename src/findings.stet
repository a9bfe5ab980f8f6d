// Sums up what's unusual in a payment's history.
import ./history { History }
import ./pools { Exchange }
import ./reasons { Reason }
import ./schedule
import ./timeline { Timeline }
import ./trace { Message }
import ./wording { Tone }

pub data Finding { tone: Tone, text: Text }

pub fn of(history: History, timeline: Timeline? = none) -> List<Finding> {
  var found = List<Finding>()
  for message, exchange in pools.exchanges(history.logs.trace()) {
    if about_message(history, message, exchange) is some(finding) { found.push(finding) }
  }

  if history.causes.pairing.delivery is :repeatable {
    text = "This allows that the network delivered one attempt more than once."
    found.push(Finding { tone: :doubt, text })
  }

  for machine in history.logs.absent_machines() {
    text = "There's no log for {machine}, so nothing that it did is known."
    found.push(Finding { tone: :unknown, text })
  }

  found.append(about_clocks(history))
  if timeline is some(shown) { found.append(about_timeline(history, shown)) }
  if history.display.ordering is :by_time {
    text = "Rows are sorted by time from T, which doesn't show what caused what."
    found.push(Finding { tone: :plain, text })
  }

  found
}

// Returns none for a message that was sent once and received once, as far as the logs can tell.
fn about_message(history: History, message: Message, exchange: Exchange) -> Finding? {
  var unreceived = List<Size>(), uncertain = List<Size>()
  for (send, _) in exchange.sends {
    match history.causes.pairing.fate(send) {
      :delivered => {}
      :uncertain => uncertain.push(send)
      :unreceived => unreceived.push(send)
    }
  }

  reason = history.causes.reasons.get(message)
  var details = ""
  if reason is some(why) and about_unreceived(history, message, unreceived, why) is some(sentence) {
    details.add(" {sentence}")
  }

  if not uncertain.is_empty() {
    details.add(" Maybe lost: {wording.attempts(history, uncertain, "or")}.")
  }

  highest = exchange.highest_attempt()
  if history.logs.machines.has(message.from) and exchange.lacks_sends() {
    subject = if highest - exchange.sends.size == 1 { "An attempt is" } else { "Some attempts are" }
    details.add(" {subject} missing from the log of {message.from}.")
  }

  if highest == 1 and exchange.receipts.size <= 1 and details.is_empty() { return none }

  is_lost = reason == :lost
  counts = tally(exchange, is_lost)
  text = "{message.name} from {message.from} to {message.to} was {counts}.{details}"
  Finding { tone: if is_lost { :loss } else { :doubt }, text }
}

// Returns none if the receiver has no log, since that gets a finding of its own.
fn about_unreceived(history: History, message: Message, sends: [Size], reason: Reason) -> Text? {
  attempts = wording.attempts(history, sends, "and")
  match reason {
    :no_log => none
    :incomplete_log => "The log of {message.to} is incomplete, and shows no receipt of {attempts}."
    :stray(receipt) => {
      sender = history.action(receipt).peer() else panic("a stray is a receipt")
      stray = "{history.logs.label(receipt)} receives {message.name} from {sender}"
      "The log of {message.to} shows no receipt of {attempts}, "
        + "but {stray}, so check the machines' names."
    }
    :lost => "Lost: {attempts}."
  }
}

// As in "sent twice and received once".
fn tally(exchange: Exchange, is_lost: Bool) -> Text {
  highest = exchange.highest_attempt()
  var counts = List<Text>()
  if highest == exchange.sends.size {
    counts.push("sent {times(highest)}")
  } else if highest > 1 {
    counts.push("sent at least {times(highest)}")
  }

  if not exchange.receipts.is_empty() {
    counts.push("received {times(exchange.receipts.size)}")
  } else if is_lost {
    counts.push("never received")
  }

  counts.join(" and ")
}

fn times(count: Int) -> Text {
  match count {
    1 => "once"
    2 => "twice"
    else => "{count} times"
  }
}

// An event whose timestamp is earlier than that of one which must have come before it.
data Inversion { cause: Size, effect: Size, amount: Duration }

// Reports the worst inversion from each machine to each other, and within each machine.
fn about_clocks(history: History) -> List<Finding> {
  (logs, nodes) = (history.logs, history.causes.nodes())
  var worst = Map<(Size, Size), Inversion>()
  for effect, node in nodes {
    for direct in [schedule.previous(nodes, effect), node.cause] {
      cause = direct else continue
      amount = logs.gap_between(effect, cause).whole_micros()
      machines = (nodes[cause].machine, node.machine)
      if amount > (worst.get(machines)?.amount else 0s) {
        worst[machines] = Inversion { cause, effect, amount }
      }
    }
  }

  worst.map(((from, to), inversion) => {
    lead = if from == to { "A clock went back" } else { "Clocks disagree" }
    (cause, effect) = (logs.label(inversion.cause), logs.label(inversion.effect))
    text = "{lead}: {effect} happened after {cause}, but is stamped {inversion.amount} earlier."
    Finding { tone: :plain, text }
  })
}

// Says what T is, and then what became of each clock that stamped an event.
fn about_timeline(history: History, timeline: Timeline) -> List<Finding> {
  (logs, nodes) = (history.logs, history.causes.nodes())
  home = nodes[timeline.zero].machine
  var texts: List<Text> = [
    "T is the time of {logs.label(timeline.zero)}. Ranges assume that the clocks ran steadily.",
  ]

  for event, node in nodes {
    if schedule.previous(nodes, event) is not none { continue }
    clock = "The clock of {logs.machines[node.machine]}"
    match timeline.clocks[node.machine] {
      :went_back => texts.push("{clock} isn't used, since it went back.")
      :left_out => texts.push("{clock} isn't used, since no steady clocks fit the logs.")
      :used => if node.machine != home and timeline.clocks[home] is :used {
        lead = timeline.clock_lead(logs, event).as_duration()
        texts.push("{clock} minus that of {logs.machines[home]} is {lead}.")
      }
    }
  }

  texts.map(text => Finding { tone: :plain, text })
}
