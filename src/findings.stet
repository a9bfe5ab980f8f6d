// Sums up what's unusual in a payment's history.
import ./history { History }
import ./pools { Exchange }
import ./schedule
import ./timeline { Timeline }
import ./trace { Message }
import ./wording { Tone }

pub data Finding { tone: Tone, text: Text }

pub fn of(history: History, timeline: Timeline? = none) -> List<Finding> {
  var found = List<Finding>()
  for message, exchange in pools.exchanges(history.logs.trace()) {
    if about_message(history, message, exchange) is some(finding) { found.push(finding) }
  }

  if history.causes.pairing.delivery is :repeatable {
    text = "This allows that the network delivered one attempt more than once."
    found.push(Finding { tone: :doubt, text })
  }

  for machine in history.logs.absent_machines() {
    text = "There's no log for {machine}, so nothing that it did is known."
    found.push(Finding { tone: :unknown, text })
  }

  found.append(about_clocks(history))
  if timeline is some(shown) { found.append(about_timeline(history, shown)) }
  if history.is_by_time {
    text = "Rows are sorted by time from T, which doesn't show what caused what."
    found.push(Finding { tone: :plain, text })
  }

  found
}

// Returns none for a message that was sent once and received once.
fn about_message(history: History, message: Message, exchange: Exchange) -> Finding? {
  lacks_sends = history.logs.machines.has(message.from) and exchange.lacks_sends()
  highest = exchange.highest_attempt()
  sends = exchange.sends.map(((send, _)) => send)
  lost = sends.filter(send => history.causes.pairing.fate(send) is :lost)
  unconfirmed = sends.filter(send => history.causes.pairing.fate(send) is :unconfirmed)
  uncertain = sends.filter(send => history.causes.pairing.fate(send) is :uncertain)
  strayed = sends.filter(send => history.causes.pairing.fate(send) is :strayed(_))
  lacks_receipts = not lost.is_empty() or not unconfirmed.is_empty() or not strayed.is_empty()
  if highest == 1 and exchange.receipts.size <= 1 and not lacks_receipts and not lacks_sends {
    return none
  }

  var counts = List<Text>()
  if highest == sends.size {
    counts.push("sent {times(highest)}")
  } else if highest > 1 {
    counts.push("sent at least {times(highest)}")
  }

  if not exchange.receipts.is_empty() {
    counts.push("received {times(exchange.receipts.size)}")
  } else if not lost.is_empty() {
    counts.push("never received")
  }

  var text = "{message.name} from {message.from} to {message.to} was {counts.join(" and ")}."
  if not lost.is_empty() { text.add(" Lost: {wording.attempts(history, lost, "and")}.") }
  if not unconfirmed.is_empty() {
    attempts = wording.attempts(history, unconfirmed, "and")
    text.add(" The log of {message.to} is incomplete, and shows no receipt of {attempts}.")
  }

  if strayed.first() is some(send) and history.causes.pairing.fate(send) is :strayed(receipt) {
    attempts = wording.attempts(history, strayed, "and")
    sender = history.action(receipt).peer() else panic("a stray is a receipt")
    stray = "{history.logs.label(receipt)} receives {message.name} from {sender}"
    text.add(" The log of {message.to} shows no receipt of {attempts},")
    text.add(" but {stray}, so check the machines' names.")
  }

  if not uncertain.is_empty() {
    text.add(" Maybe lost: {wording.attempts(history, uncertain, "or")}.")
  }

  if lacks_sends {
    subject = if highest - sends.size == 1 { "An attempt is" } else { "Some attempts are" }
    text.add(" {subject} missing from the log of {message.from}.")
  }

  Finding { tone: if lost.is_empty() { :doubt } else { :loss }, text }
}

fn times(count: Int) -> Text {
  match count {
    1 => "once"
    2 => "twice"
    else => "{count} times"
  }
}

// An event whose timestamp is earlier than that of one which must have come before it.
data Inversion { cause: Size, effect: Size, amount: Duration }

// Reports the worst inversion from each machine to each other, and within each machine.
fn about_clocks(history: History) -> List<Finding> {
  (logs, nodes) = (history.logs, history.causes.order.nodes)
  var worst = Map<(Size, Size), Inversion>()
  for effect, node in nodes {
    for direct in [schedule.previous(nodes, effect), node.cause] {
      cause = direct else continue
      amount = logs.time(cause) - logs.time(effect)
      machines = (nodes[cause].machine, node.machine)
      if amount > (worst.get(machines)?.amount else 0s) {
        worst[machines] = Inversion { cause, effect, amount }
      }
    }
  }

  worst.map(((from, to), inversion) => {
    lead = if from == to { "A clock went back" } else { "Clocks disagree" }
    (cause, effect) = (logs.label(inversion.cause), logs.label(inversion.effect))
    text = "{lead}: {effect} happened after {cause}, but is stamped {inversion.amount} earlier."
    Finding { tone: :plain, text }
  })
}

// Says what T is, and then what became of each clock that stamped an event.
fn about_timeline(history: History, timeline: Timeline) -> List<Finding> {
  (logs, nodes) = (history.logs, history.causes.order.nodes)
  home = nodes[timeline.zero].machine
  var texts: List<Text> = [
    "T is the time of {logs.label(timeline.zero)}. Ranges assume that the clocks ran steadily.",
  ]

  for event, node in nodes {
    if schedule.previous(nodes, event) is not none { continue }
    clock = "The clock of {logs.machines[node.machine]}"
    match timeline.clocks[node.machine] {
      :went_back => texts.push("{clock} isn't used, since it went back.")
      :left_out => texts.push("{clock} isn't used, since no steady clocks fit the logs.")
      :used => if node.machine != home and timeline.clocks[home] is :used {
        lead = timeline.clock_lead(logs, event).as_duration()
        texts.push("{clock} minus that of {logs.machines[home]} is {lead}.")
      }
    }
  }

  texts.map(text => Finding { tone: :plain, text })
}
