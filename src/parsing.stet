// Reads one machine's log, keeping the lines about one payment. README.md describes the format.
import scan
import ./stamps { Stamp }
import ./trace { Action, Attempt, Message }

pub data Entry { line: Int, stamp: Stamp, action: Action, remark: Text }

pub type Log { pub readonly machine: Text, pub readonly entries: List<Entry> }
  claim every entry in @entries { entry.action.is_by(@machine) }
  claim every later in 0..@entries.size {
    every earlier in 0..later {
      attempts_rise(@entries[earlier].action, @entries[later].action)
    }
  }

spec fn attempts_rise(earlier: Action, later: Action) -> Bool {
  if earlier is :send(first, low) and later is :send(second, high) and first == second {
    low < high
  } else {
    true
  }
}

// Which payment to keep. If the user named none, the logs have to be about just one.
pub type Payment = named(Text) | found(Text) | unknown

pub table Mistake   | message: Str {
  not_utf8          | "the line isn't UTF-8"
  carriage_return   | "a carriage return is inside this line, so convert the log's line endings"
  bad_time          | "expected a time such as 2027-01-08T09:14:02.120Z"
  bad_verb          | "expected a payment's id after the time, and then send, recv or note"
  bad_send          | "expected: send MESSAGE to MACHINE"
  bad_receive       | "expected: recv MESSAGE from MACHINE"
  bad_attempt       | "an attempt's number is a whole number, from 1 up"
  misplaced_attempt | "put attempt=N straight after the machine's name"
  attempt_not_later | "each attempt needs a higher number than the one before it"
  own_machine       | "a machine can't exchange a message with itself, so log this as a note"
  bad_name          | "expected `machine NAME` at most once, before the first event"
}

pub type Problem =
  | bad_line(line: Int, mistake: Mistake)
  | second_payment(line: Int, first: Text, second: Text)

// Reads one machine's log, a line at a time.
pub type Reader {
  log: Log,
  line: Int = 0,
  has_begun: Bool = false,
  last_attempts: Map<Message, Attempt> = Map(),
}
  claim @has_begun or @log.entries.is_empty()
  claim every entry in @log.entries {
    if entry.action is :send(message, attempt) {
      @last_attempts.get(message) is some(last) and attempt <= last
    }
  }

// The machine is named after the file, unless the log names it.
pub fn Reader.new(path: Str) -> Reader {
  file_name = path.cut_last('/').1 else path
  (stem, _) = file_name.cut_last('.')
  Reader { log: Log { machine: if stem.is_empty() { file_name } else { stem }, entries: [] } }
}

pub fn Reader.add_line(edit self, bytes: [u8], edit payment: Payment) {
  @line += 1
  @parse(bytes, edit payment) catch Mistake(mistake) { fail Problem.bad_line(@line, mistake) }
}

pub fn Reader.finish(take self) -> Log { take @log }

fn Reader.parse(edit self, bytes: [u8], edit payment: Payment) {
  text = bytes.utf8() else fail Mistake.not_utf8
  var words = Words { rest: text.trim() }

  // Events that follow a bare carriage return would otherwise pass for a remark or a comment.
  if words.rest.has('\r') { fail Mistake.carriage_return }

  first_word = words.opening() else return
  had_begun = replace(edit @has_begun, true)
  if first_word == "machine" {
    name = words.next() else fail Mistake.bad_name
    if had_begun or not words.rest.is_empty() { fail Mistake.bad_name }
    @log.machine = name
    return
  }

  stamp = stamps.parse(first_word) else fail Mistake.bad_time
  id = words.next() else fail Mistake.bad_verb
  written = parse_action(edit words, @log.machine)
  if not payment.admits(id, @line) { return }

  action: Action = match written {
    :send(message, number) => :send(message, @count_attempt(message, number))
    :receive(message, number) => :receive(message, number)
    :note => :note
  }

  @log.entries.push(Entry { line: @line, stamp: stamp.to_owned(), action, remark: words.rest })
}

// Whether a file that begins with this line begins like a log, even a damaged one. Returns none for
// a blank line or a comment, which leaves that to the next line.
pub fn begins_log(line: [u8]) -> Bool? {
  text = line.utf8_lossy()
  var words = Words { rest: text.trim() }
  word = try words.opening()
  word == "machine" or stamps.parse(word) is not none
}

// A send that gives no number is the attempt after the last one.
fn Reader.count_attempt(edit self, message: Message, written: Attempt?) -> Attempt {
  last: Int = @last_attempts.get(message) else 0
  attempt = written else last.checked_add(1) else fail Mistake.attempt_not_later
  if attempt <= last { fail Mistake.attempt_not_later }
  @last_attempts[message] = attempt
  attempt
}

fn Payment.admits(edit self, id: Str, line: Int) -> Bool {
  match self {
    :named(wanted) => return id == wanted
    :found(first) => if id != first { fail Problem.second_payment(line, first, id) }
    :unknown => self = :found(id)
  }

  true
}

// An action as it's written, where a send may leave out its attempt's number.
type WrittenAction = send(Message, Attempt?) | receive(Message, Attempt?) | note

fn parse_action(edit words: Words, machine: Str) -> WrittenAction {
  claim if succeeds and result is :send(message, _) { message.from == machine }
  claim if succeeds and result is :receive(message, _) { message.to == machine }

  match words.next() else "" {
    "send" => {
      (name, peer) = parse_route(edit words, "to") else fail Mistake.bad_send
      if peer == machine { fail Mistake.own_machine }
      :send(Message { name, from: machine, to: peer }, parse_attempt(edit words))
    }
    "recv" => {
      (name, peer) = parse_route(edit words, "from") else fail Mistake.bad_receive
      if peer == machine { fail Mistake.own_machine }
      :receive(Message { name, from: peer, to: machine }, parse_attempt(edit words))
    }
    "note" => :note
    else => fail Mistake.bad_verb
  }
}

// Returns the message's name and the other machine's.
fn parse_route(edit words: Words, preposition: Str) -> (Text, Text)? {
  name: Text = try words.next()
  if (try words.next()) != preposition { return none }
  (name, try words.next())
}

fn parse_attempt(edit words: Words) -> Attempt? {
  words.rest = words.rest.strip_prefix("attempt=") else {
    // Ignoring a number in the remark could mistake one attempt for another.
    if words.rest.contains(" attempt=") or words.rest.contains("\tattempt=") {
      fail Mistake.misplaced_attempt
    }

    return none
  }

  digits = words.next() else fail Mistake.bad_attempt
  number = digits.parse_digits(10) else fail Mistake.bad_attempt
  Attempt.of(number) else fail Mistake.bad_attempt
}

const blanks = ascii_set(" \t")

// Takes words from the front of a line, so that the rest can be kept as it was written.
type Words { rest: Str }

fn Words.next(edit self) -> Str? {
  var scanner = scan.new(@rest)
  word = scanner.eat_until_one_of(blanks)
  @rest = @rest[word.size..].trim_start()
  if word.is_empty() { none } else { word }
}

// Takes the line's first word. A blank line or a comment has none.
fn Words.opening(edit self) -> Str? {
  word = try @next()
  if word.starts_with("#") { none } else { word }
}
