// Groups the sends and receipts by message, and then by which receipts could share which sends.
import ./trace { Attempt, Message, Trace }

// How often the network may deliver a single attempt.
pub type Delivery = at_most_once | repeatable

// All that the logs have about one message, each event with its attempt's number.
pub data Exchange { sends: List<(Size, Attempt)>, receipts: List<(Size, Attempt?)> }

pub type Sharing =
  | exclusive  // Each receipt comes from a different one of the sends.
  | common     // Each receipt comes from one of the sends, and several may come from the same one.
  | open       // A receipt may also come from a send that's missing from the logs.

// Receipts that choose among the same sends. Both lists are in the order of their logs.
pub data Pool { sends: List<Size>, receipts: List<Size>, sharing: Sharing }

pub fn exchanges(trace: Trace) -> Map<Message, Exchange> {
  empty = Exchange { sends: [], receipts: [] }
  var found = Map<Message, Exchange>()
  for event, step in trace.steps {
    match step.action {
      :send(message, attempt) => found.get_or_insert(message, empty).sends.push((event, attempt))
      :receive(message, attempt) =>
        found.get_or_insert(message, empty).receipts.push((event, attempt))
      :note => {}
    }
  }

  found
}

// Returns none if there are more receipts than `delivery` allows.
pub fn of(trace: Trace, delivery: Delivery) -> List<Pool>? {
  var pools = List<Pool>()
  for _, exchange in exchanges(trace) { pools.append(try exchange.pools(delivery)) }
  pools
}

// Makes a pool for each attempt that a receipt names, and one for the receipts that name none.
fn Exchange.pools(self, delivery: Delivery) -> List<Pool>? {
  var named = Map<Attempt, List<Size>>(), unnamed = List<Size>()
  for (receipt, attempt) in @receipts {
    if attempt is some(number) {
      named.get_or_insert(number, []).push(receipt)
    } else {
      unnamed.push(receipt)
    }
  }

  sharing: Sharing = if delivery is :at_most_once { :exclusive } else { :common }
  logged = Map.of(@sends, ((send, attempt)) => (attempt, send))
  var pools = List<Pool>()
  for attempt, receipts in named {
    if sharing is :exclusive and receipts.size > 1 { return none }
    pools.push(match logged.get(attempt) {
      some(send) => Pool { sends: [send], receipts, sharing }
      none => Pool { sends: [], receipts, sharing: :open }
    })
  }

  sends = @sends
    .filter(((_, attempt)) => sharing is :common or not named.has(attempt))
    .map(((send, _)) => send)

  rest = Pool { sends, receipts: unnamed, sharing: if @lacks_sends() { :open } else { sharing } }
  if rest.sharing is :exclusive and rest.receipts.size > rest.sends.size { return none }
  pools.push(rest)
  pools
}

// Whether the logs show that an attempt was made which the sender's log doesn't have. Attempts'
// numbers rise from 1, so one that's above the count of sends means that some were skipped.
pub fn Exchange.lacks_sends(self) -> Bool {
  @sends.is_empty()
    or @sends.any(((_, attempt)) => attempt > @sends.size)
    or @receipts.any(((_, attempt)) => attempt is some(number) and number > @sends.size)
}

// The send that has to have left before this receipt, whichever send it came from. The first three
// receipts of an exclusive pool need three sends between them, so the third follows the third send.
pub fn Pool.cause(self, index: Size) -> Size? {
  match @sharing {
    :exclusive => @sends[index]
    :common => @sends[0]
    :open => none
  }
}
