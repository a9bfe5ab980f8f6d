// Reads the machines' logs, keeping the lines about one payment. README.md describes the format.
import scan
import time
import ./ranges { Nanos }
import ./trace { Action, Attempt, Message, Step, Trace, can_follow }

// `stamp` is `time` as the log spelled it.
pub data Entry { line: Int, time: time.Timestamp, stamp: Text, action: Action, remark: Text }

// A Timestamp can't say, since it reads a leap second as the second that follows it.
fn Entry.is_in_leap_second(self) -> Bool {
  @stamp.slice("2016-12-31T23:59:".size, "2016-12-31T23:59:60".size) == "60"
}

pub type Log { pub readonly machine: Text, pub readonly entries: List<Entry> }
  claim every entry in @entries { entry.action.is_by(@machine) }
  claim every later in 0..@entries.size {
    every earlier in 0..later {
      attempts_rise(@entries[earlier].action, @entries[later].action)
    }
  }

spec fn attempts_rise(earlier: Action, later: Action) -> Bool {
  if earlier is :send(first, low) and later is :send(second, high) and first == second {
    low < high
  } else {
    true
  }
}

pub data Event { machine: Size, entry: Entry }

// The events are numbered as the trace's steps are. `leap_seconds` has those that any of their
// stamps fall in, in order, each as the Unix time at which it ends.
pub data Logs { payment: Text, machines: List<Text>, events: List<Event>, leap_seconds: List<Int> }

// Which payment to keep. If the user named none, the logs have to be about just one.
pub type Payment = named(Text) | found(Text) | unknown

pub table Mistake   | message: Str {
  not_utf8          | "the line isn't UTF-8"
  carriage_return   | "a carriage return is inside this line, so convert the log's line endings"
  bad_time          | "expected a time such as 2027-01-08T09:14:02.120Z"
  bad_verb          | "expected a payment's id after the time, and then send, recv or note"
  bad_send          | "expected: send MESSAGE to MACHINE"
  bad_receive       | "expected: recv MESSAGE from MACHINE"
  bad_attempt       | "an attempt's number is a whole number, from 1 up"
  misplaced_attempt | "put attempt=N straight after the machine's name"
  attempt_not_later | "each attempt needs a higher number than the one before it"
  own_machine       | "a machine can't exchange a message with itself, so log this as a note"
  bad_name          | "expected `machine NAME` at most once, before the first event"
}

pub type Problem =
  | bad_line(line: Int, mistake: Mistake)
  | second_payment(line: Int, first: Text, second: Text)

pub type Mismatch = repeated_machine(Text) | no_such_payment(Text) | no_events

// Reads one machine's log, a line at a time.
pub type Reader {
  log: Log,
  line: Int = 0,
  has_begun: Bool = false,
  last_attempts: Map<Message, Attempt> = Map(),
}
  claim @has_begun or @log.entries.is_empty()
  claim every entry in @log.entries {
    if entry.action is :send(message, attempt) {
      @last_attempts.get(message) is some(last) and attempt <= last
    }
  }

// The machine is named after the file, unless the log names it.
pub fn Reader.new(path: Str) -> Reader {
  file_name = path.cut_last('/').1 else path
  (stem, _) = file_name.cut_last('.')
  Reader { log: Log { machine: if stem.is_empty() { file_name } else { stem }, entries: [] } }
}

pub fn Reader.add_line(edit self, bytes: [u8], edit payment: Payment) {
  @line += 1
  @parse(bytes, edit payment) catch Mistake(mistake) { fail Problem.bad_line(@line, mistake) }
}

pub fn Reader.finish(take self) -> Log { take @log }

fn Reader.parse(edit self, bytes: [u8], edit payment: Payment) {
  text = bytes.utf8() else fail Mistake.not_utf8
  var words = Words { rest: text.trim() }

  // Events that follow a bare carriage return would otherwise pass for a remark or a comment.
  if words.rest.has('\r') { fail Mistake.carriage_return }

  stamp = words.opening() else return
  had_begun = replace(edit @has_begun, true)
  if stamp == "machine" {
    name = words.next() else fail Mistake.bad_name
    if had_begun or not words.rest.is_empty() { fail Mistake.bad_name }
    @log.machine = name
    return
  }

  time = time.Timestamp.parse(stamp) catch _ { fail Mistake.bad_time }
  id = words.next() else fail Mistake.bad_verb
  written = parse_action(edit words, @log.machine)
  if not payment.admits(id, @line) { return }

  action: Action = match written {
    :send(message, number) => :send(message, @count_attempt(message, number))
    :receive(message, number) => :receive(message, number)
    :note => :note
  }

  @log.entries.push(Entry { line: @line, time, stamp, action, remark: words.rest })
}

// Whether a file that begins with this line begins like a log, even a damaged one. Returns none for
// a blank line or a comment, which leaves that to the next line.
pub fn begins_log(line: [u8]) -> Bool? {
  text = line.utf8_lossy()
  var words = Words { rest: text.trim() }
  word = try words.opening()
  word == "machine" or time.parse(word) is not none
}

// A send that gives no number is the attempt after the last one.
fn Reader.count_attempt(edit self, message: Message, written: Attempt?) -> Attempt {
  last: Int = @last_attempts.get(message) else 0
  attempt = written else last.checked_add(1) else fail Mistake.attempt_not_later
  if attempt <= last { fail Mistake.attempt_not_later }
  @last_attempts[message] = attempt
  attempt
}

fn Payment.admits(edit self, id: Str, line: Int) -> Bool {
  match self {
    :named(wanted) => return id == wanted
    :found(first) => if id != first { fail Problem.second_payment(line, first, id) }
    :unknown => self = :found(id)
  }

  true
}

// An action as it's written, where a send may leave out its attempt's number.
type WrittenAction = send(Message, Attempt?) | receive(Message, Attempt?) | note

fn parse_action(edit words: Words, machine: Str) -> WrittenAction {
  claim if succeeds and result is :send(message, _) { message.from == machine }
  claim if succeeds and result is :receive(message, _) { message.to == machine }

  match words.next() else "" {
    "send" => {
      (name, peer) = parse_route(edit words, "to") else fail Mistake.bad_send
      if peer == machine { fail Mistake.own_machine }
      :send(Message { name, from: machine, to: peer }, parse_attempt(edit words))
    }
    "recv" => {
      (name, peer) = parse_route(edit words, "from") else fail Mistake.bad_receive
      if peer == machine { fail Mistake.own_machine }
      :receive(Message { name, from: peer, to: machine }, parse_attempt(edit words))
    }
    "note" => :note
    else => fail Mistake.bad_verb
  }
}

// Returns the message's name and the other machine's.
fn parse_route(edit words: Words, preposition: Str) -> (Text, Text)? {
  name: Text = try words.next()
  if (try words.next()) != preposition { return none }
  (name, try words.next())
}

fn parse_attempt(edit words: Words) -> Attempt? {
  words.rest = words.rest.strip_prefix("attempt=") else {
    // Ignoring a number in the remark could mistake one attempt for another.
    if words.rest.contains(" attempt=") or words.rest.contains("\tattempt=") {
      fail Mistake.misplaced_attempt
    }

    return none
  }

  digits = words.next() else fail Mistake.bad_attempt
  number = digits.parse_digits(10) else fail Mistake.bad_attempt
  Attempt.of(number) else fail Mistake.bad_attempt
}

const blanks = ascii_set(" \t")

// Takes words from the front of a line, so that the rest can be kept as it was written.
type Words { rest: Str }

fn Words.next(edit self) -> Str? {
  var scanner = scan.new(@rest)
  word = scanner.eat_until_one_of(blanks)
  @rest = @rest[word.size..].trim_start()
  if word.is_empty() { none } else { word }
}

// Takes the line's first word. A blank line or a comment has none.
fn Words.opening(edit self) -> Str? {
  word = try @next()
  if word.starts_with("#") { none } else { word }
}

spec fn events_of(logs: [Log]) -> [Event] {
  last = logs.last() else return []
  machine = Size.of(logs.size - 1) else return []
  events_of(logs[..machine]) + last.entries.map(entry => Event { machine, entry })
}

pub spec fn are_well_formed(events: [Event]) -> Bool {
  every later in 0..events.size {
    every earlier in 0..later { can_follow(events[earlier].step(), events[later].step()) }
  }
}

spec fn Event.step(self) -> Step { Step { machine: @machine, action: @entry.action } }

pub fn combine(logs: [Log], payment: Payment) -> Logs {
  claim if succeeds { are_well_formed(result.events) }

  // Every line that was kept is there once, in the order of its log.
  claim if succeeds {
    result.machines == logs.map(log => log.machine) and result.events == events_of(logs)
  }

  var machines = List<Text>(), events = List<Event>()
  for machine, log in logs {
    // No two logs have one name, so a later log has none of the same sends or receipts.
    invariant are_well_formed(events)
    invariant every event in events {
      event.machine < machine and event.entry.action.is_by(machines[event.machine])
    }

    if machines.has(log.machine) { fail Mismatch.repeated_machine(log.machine) }
    machines.push(log.machine)
    spec before = events
    for entry in log.entries { events.push(Event { machine, entry }) }
    prove events == before + log.entries.map(entry => Event { machine, entry })
  }

  match payment {
    :named(id) if events.is_empty() => fail Mismatch.no_such_payment(id)
    :named(id) | :found(id) => Logs {
      payment: id,
      machines,
      leap_seconds: leap_seconds_of(events),
      events,
    }
    :unknown => fail Mismatch.no_events
  }
}

fn leap_seconds_of(events: [Event]) -> List<Int> {
  var ends = Set<Int>()
  for event in events {
    if event.entry.is_in_leap_second() { ends.add(event.entry.time.to_parts().0) }
  }

  ends.keys().sorted()
}

pub spec fn Logs.has_trace(self, trace: Trace) -> Bool {
  trace.machines == @machines
    and trace.steps.size == @events.size
    and every index, event in @events {
      trace.steps[index].machine == event.machine
        and trace.steps[index].action == event.entry.action
    }
}

pub fn Logs.trace(self) -> Trace {
  claim @has_trace(result)
  claim if are_well_formed(@events) { result.is_well_formed() }

  steps = @events.map(event => Step { machine: event.machine, action: event.entry.action })
  Trace { machines: @machines, steps }
}

// Names an event by its machine and its line in that machine's log, as in switch:12.
pub fn Logs.label(self, event: Size) -> Text {
  "{@machines[@events[event].machine]}:{@events[event].entry.line}"
}

// The event's stamp, plus the leap seconds before it, so that two can be subtracted.
pub fn Logs.time(self, event: Size) -> Moment {
  @events[event].entry.time.moment() + 1s * @leap_seconds_before(event)
}

// The same to the stamp's last digit, counted from 1970.
pub fn Logs.nanos(self, event: Size) -> Nanos {
  (seconds, nanos) = @events[event].entry.time.to_parts()
  (i128(seconds) + @leap_seconds_before(event)) * ranges.second + nanos
}

fn Logs.leap_seconds_before(self, event: Size) -> Size {
  entry = @events[event].entry
  (seconds, _) = entry.time.to_parts()
  @leap_seconds.partition_point(
    end => end < seconds or (end == seconds and not entry.is_in_leap_second())
  )
}

// Finds an event by its label.
pub fn Logs.find(self, label: Str) -> Size? {
  for event in 0..@events.size {
    if @label(event) == label { return event }
  }

  none
}

// The machines that the logs mention, but whose own logs weren't given.
pub fn Logs.absent_machines(self) -> List<Text> {
  var absent = Set<Text>()
  for event in @events {
    peer = event.entry.action.peer() else continue
    if not @machines.has(peer) { absent.add(peer) }
  }

  absent.keys()
}
