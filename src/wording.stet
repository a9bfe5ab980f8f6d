// Describes events in words, for both the chart and the text report.
import ./history { History }
import ./logs { Logs }
import ./ranges { Range }
import ./schedule { Deadlock }
import ./timeline { Timeline }
import ./trace { Message }

pub type Tone = plain | doubt | loss | unknown

// What became of a send, or where a receipt came from.
pub data Verdict { tone: Tone, text: Text }

// `clock` is the time of day as the log wrote it, and `time` is its place on the timeline.
pub data Line {
  label: Text,
  clock: Text,
  gap: Text,
  time: Text?,
  deed: Text,
  verdict: Verdict?,
  transit: Text,
  remark: Text,
}

pub fn line(history: History, event: Size, timeline: Timeline? = none) -> Line {
  entry = history.logs.events[event].entry
  (deed, verdict): (Text, Verdict?) = match entry.action {
    :send(message, 1) => ("send {message.name} to {message.to}", fate(history, event, message))
    :send(message, attempt) =>
      ("retry {message.name} to {message.to}, attempt {attempt}", fate(history, event, message))
    // With no logged send, this is the only line that can give the retry's number.
    :receive(message, some(attempt))
      if attempt > 1 and history.causes.pairing.may_be_unlogged(event) =>
        ("receive {message.name} from {message.from}, attempt {attempt}", origin(history, event))
    :receive(message, _) => ("receive {message.name} from {message.from}", origin(history, event))
    :note => ("", none)
  }

  gap = match history.logs.gap_before(event)?.whole_micros() {
    some(time) => if time < 0s { "{time}" } else { "+{time}" }
    none => ""
  }

  time = timeline?.times[event].as_time()
  transit = took(timeline?.transits[event])
  Line {
    label: history.logs.label(event),
    clock: entry.stamp.time_of_day(),
    gap,
    time,
    deed,
    verdict,
    transit,
    remark: entry.remark,
  }
}

// It goes without saying that a message took at least 0s.
fn took(transit: Range?) -> Text {
  range = transit else return ""
  if range.low == 0 and range.high is none { "" } else { "(took {range.as_duration()})" }
}

fn fate(history: History, send: Size, message: Message) -> Verdict? {
  match history.causes.pairing.fate(send) {
    :delivered => none
    :uncertain => Verdict { tone: :doubt, text: "maybe lost" }
    :unreceived => match history.causes.reasons[message] {
      :no_log => Verdict { tone: :unknown, text: "receiver has no log" }
      :incomplete_log | :stray(_) => Verdict { tone: :unknown, text: "no receipt logged" }
      :lost => Verdict { tone: :loss, text: "lost" }
    }
  }
}

fn origin(history: History, receipt: Size) -> Verdict {
  pairing = history.causes.pairing
  sends = pairing.candidates(receipt)
  if pairing.is_ambiguous(receipt) {
    unlogged = if pairing.may_be_unlogged(receipt) { ", or one that isn't logged" } else { "" }
    return Verdict { tone: :doubt, text: "ambiguous: {attempts(history, sends, "or")}{unlogged}" }
  }

  send = sends.first() else return Verdict { tone: :unknown, text: "send isn't logged" }
  Verdict { tone: :plain, text: "sent at {history.logs.label(send)}" }
}

const most_listed = 6

// Names the attempts that these sends made, as in "attempt 1, 2 or 4". There has to be one.
pub fn attempts(history: History, sends: [Size], conjunction: Str) -> Text {
  last = history.attempt(sends[sends.size - 1])
  if sends.size == 1 { return "attempt {last}" }
  if sends.size > most_listed {
    return "{sends.size} attempts, from {history.attempt(sends[0])} to {last}"
  }

  others = sends[..sends.size - 1].map(send => "{history.attempt(send)}").join(", ")
  "attempt {others} {conjunction} {last}"
}

pub fn contradiction(logs: Logs, deadlock: Deadlock) -> Text {
  labels = deadlock.receipts.map(receipt => logs.label(receipt))
  links = List.filled_by(labels.size, index => {
    "{labels[index]} receives what is only sent after {labels[(index + 1) % labels.size]}"
  })

  "the logs contradict each other: {links.join(", and ")}"
}
