// Groups the sends and receipts by message, and then by which receipts could share which sends.
part proofs/pools

import ./runs {
  Run, is_incomplete, is_no_later_attempt, lacks_send, matches, names_attempt, reads_alike,
}
import ./trace { Attempt, Message, Step, Trace }

// How often the network may deliver a single attempt.
pub type Delivery = at_most_once | repeatable

// All that the logs have about one message, each event with its attempt's number.
pub data Exchange { sends: List<(Size, Attempt)>, receipts: List<(Size, Attempt?)> }

pub type Sharing =
  | exclusive  // Each receipt comes from a different one of the sends.
  | common     // Each receipt comes from one of the sends, and several may come from the same one.
  // A receipt may also come from a send that's missing from the logs. Attempts leave in the order
  // of their numbers, and `after` is the last logged one that has to have left by then.
  | open(after: Size?)

// Receipts that choose among the same sends. Both lists are in the order of their logs.
pub data Pool { sends: List<Size>, receipts: List<Size>, sharing: Sharing }

// Whether the pool has all the receipts that read alike, and just the sends that they could be
// from.
pub spec fn Pool.is_right(self, trace: Trace, delivery: Delivery) -> Bool {
  is_rising(@sends)
    and is_rising(@receipts)
    and (every receipt in @receipts { @is_right_for(trace, delivery, receipt) })
    and match @sharing {
      :exclusive => delivery is :at_most_once and @receipts.size <= @sends.size
      :common => delivery is :repeatable
      :open(_) => true
    }
}

pub spec fn Pool.is_right_for(self, trace: Trace, delivery: Delivery, receipt: Size) -> Bool {
  trace.is_receipt(receipt)
    and (@sharing is :open(_)) == lacks_send(trace, receipt)
    and (if @sharing is :open(after) { is_last_to_leave(trace, after, receipt) })
    and (every other in @receipts { reads_alike(trace, receipt, other) })
    and (every other in 0..trace.steps.size {
      if reads_alike(trace, receipt, other) { @receipts.has(other) }
    })
    and (every send in @sends { is_available(trace, delivery, send, receipt) })
    and (every send in 0..trace.steps.size {
      if is_available(trace, delivery, send, receipt) { @sends.has(send) }
    })
    and (delivery is :repeatable or not names_attempt(trace, receipt) or @receipts.size == 1)
}

pub spec fn is_last_to_leave(trace: Trace, after: Size?, receipt: Int) -> Bool {
  (if after is some(last) { is_no_later_attempt(trace, last, receipt) })
    and every send in 0..trace.steps.size {
      if is_no_later_attempt(trace, send, receipt) { after is some(last) and send <= last }
    }
}

// If an attempt arrives at most once, a receipt that names it leaves none for one that doesn't.
pub spec fn is_available(trace: Trace, delivery: Delivery, send: Int, receipt: Int) -> Bool {
  matches(trace, send, receipt)
    and (delivery is :repeatable
      or names_attempt(trace, receipt)
      or every other in 0..trace.steps.size {
        not (names_attempt(trace, other) and matches(trace, send, other))
      })
}

pub spec fn is_rising(events: [Size]) -> Bool {
  every later in 0..events.size {
    every earlier in 0..later { events[earlier] < events[later] }
  }
}

pub fn exchanges(trace: Trace) -> Map<Message, Exchange> {
  claim every message, exchange in result { exchange.is_of(trace.steps, trace.steps.size, message) }
  claim every _, exchange in result { exchange.sends.size + exchange.receipts.size > 0 }
  claim every step in trace.steps {
    if step.action is :send(message, _) | :receive(message, _) { result.has(message) }
  }

  empty = Exchange { sends: [], receipts: [] }
  var found = Map<Message, Exchange>()
  for event, step in trace.steps {
    invariant every message, exchange in found { exchange.is_of(trace.steps, event, message) }
    invariant every done in 0..event {
      if trace.steps[done].action is :send(message, _) | :receive(message, _) { found.has(message) }
    }

    match step.action {
      :send(message, attempt) => found.get_or_insert(message, empty).sends.push((event, attempt))
      :receive(message, attempt) =>
        found.get_or_insert(message, empty).receipts.push((event, attempt))
      :note => {}
    }
  }

  found
}

// The machines that made an attempt which isn't logged.
pub fn incomplete_senders(trace: Trace) -> Set<Text> {
  claim every machine: Text { result.has(machine) == is_incomplete(trace, machine) }

  var senders = Set<Text>()
  by_message = exchanges(trace)
  for message, exchange in by_message {
    invariant every machine in senders { is_incomplete(trace, machine) }
    invariant every done, its_exchange in by_message {
      if not _rest.has(done) and its_exchange.lacks_sends() { senders.has(done.from) }
    }

    if exchange.lacks_sends() { senders.add(message.from) }
  }

  senders
}

pub spec fn are_right(pools: [Pool], trace: Trace, delivery: Delivery) -> Bool {
  (every pool in pools { pool.is_right(trace, delivery) }) and every event in 0..trace.steps.size {
    if trace.is_receipt(event) { is_pooled(pools, event) }
  }
}

pub spec fn is_pooled(pools: [Pool], receipt: Int) -> Bool {
  any pool in pools { pool.receipts.has(receipt) }
}

// Returns none if there are more receipts than `delivery` allows.
pub fn of(trace: Trace, delivery: Delivery) -> List<Pool>? {
  claim if trace.is_well_formed() and result is some(found) { are_right(found, trace, delivery) }

  var pools = List<Pool>()
  by_message = exchanges(trace)
  for message, exchange in by_message {
    invariant if trace.is_well_formed() {
      every pool in pools { pool.is_right(trace, delivery) }
    }

    invariant every event, step in trace.steps {
      if step.action is :receive(its_message, _) and not _rest.has(its_message) {
        is_pooled(pools, event)
      }
    }

    more = try exchange.pools(delivery)
    prove if trace.is_well_formed() {
      every pool in more { pool.is_right(trace, delivery) }
    } by {
      pools_are_right(trace, delivery, message, exchange, more)
    }

    pools.append(more)
  }

  pools
}

// Whether these are just the receipts whose sends may not be logged.
pub spec fn are_open(receipts: Set<Size>, trace: Trace) -> Bool {
  every event in 0..trace.steps.size {
    if trace.is_receipt(event) { receipts.has(event) == lacks_send(trace, event) }
  }
}

pub fn open_receipts(pools: [Pool]) -> Set<Size> {
  claim every receipt: Size {
    result.has(receipt)
      == any pool in pools { pool.sharing is :open(_) and pool.receipts.has(receipt) }
  }

  var receipts = Set<Size>()
  for pool in pools {
    if pool.sharing is :open(_) { receipts.extend(pool.receipts) }
  }

  receipts
}

// Makes a pool for each attempt that a receipt names, and one for the receipts that name none.
fn Exchange.pools(self, delivery: Delivery) -> List<Pool>? {
  claim if result is some(found) {
    every pool in found {
      any attempt: Attempt? { @has_pool(pool, attempt, delivery) }
    }
  }

  claim if result is some(found) {
    every receipt in @receipts { is_pooled(found, receipt.0) }
  }

  var named = Map<Attempt, List<Size>>(), unnamed = List<Size>()
  for done, (receipt, attempt) in @receipts {
    invariant unnamed == naming(@receipts[..done], none)
    invariant every number, receipts in named {
      receipts == naming(@receipts[..done], number) and receipts.size > 0
    }

    invariant every each in @receipts[..done] {
      if each.1 is some(number) { named.has(number) }
    }

    if attempt is some(number) {
      named.get_or_insert(number, []).push(receipt)
    } else {
      unnamed.push(receipt)
    }
  }

  sharing: Sharing = if delivery is :at_most_once { :exclusive } else { :common }
  logged = Map.of(@sends, ((send, attempt)) => (attempt, send))
  var pools = List<Pool>()
  for attempt, receipts in named {
    invariant every pool in pools {
      any number: Attempt? { @has_pool(pool, number, delivery) }
    }

    invariant every each in @receipts {
      if each.1 is some(number) and not _rest.has(number) { is_pooled(pools, each.0) }
    }

    if sharing is :exclusive and receipts.size > 1 { return none }
    pools.push(match logged.get(attempt) {
      some(send) => Pool { sends: [send], receipts, sharing }
      none => Pool { sends: [], receipts, sharing: :open(@last_send_up_to(attempt)) }
    })

    prove @has_pool(pools[pools.size - 1], attempt, delivery)
  }

  sends = @sends
    .filter(((_, attempt)) => sharing is :common or not named.has(attempt))
    .map(((send, _)) => send)

  rest = Pool {
    sends,
    receipts: unnamed,
    sharing: if @lacks_sends() { :open(@last_send_up_to(1)) } else { sharing },
  }

  if rest.sharing is :exclusive and rest.receipts.size > rest.sends.size { return none }
  prove @has_pool(rest, none, delivery)
  pools.push(rest)
  pools
}

fn Exchange.last_send_up_to(self, attempt: Attempt) -> Size? {
  (send, _) = try @sends.last_where(((_, number)) => number <= attempt)
  send
}

// Whether the logs show that an attempt was made which the sender's log doesn't have. Attempts'
// numbers rise from 1, so one that's above the count of sends means that some were skipped.
pub fn Exchange.lacks_sends(self) -> Bool { @highest_attempt() > @sends.size }

pub fn Exchange.highest_attempt(self) -> Attempt {
  claim every send in @sends { send.1 <= result }
  claim every receipt in @receipts { (receipt.1 else 1) <= result }
  claim result == 1
    or (any send in @sends { send.1 == result })
    or any receipt in @receipts { receipt.1 == result }

  var highest: Attempt = 1
  for (_, attempt) in @sends { highest = max(highest, attempt) }
  for (_, attempt) in @receipts { highest = max(highest, attempt else 1) }
  highest
}

// The send that has to have left before this receipt, whichever send it came from. The first three
// receipts of an exclusive pool need three sends between them, so the third follows the third send.
pub fn Pool.cause(self, index: Size) -> Size? {
  match @sharing {
    :exclusive => @sends[index]
    :common => @sends[0]
    :open(after) => after
  }
}
