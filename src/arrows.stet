// Chooses the arrows that the chart draws.
import ./history { History }
import ./pairing { Pairing }
import ./schedule { Schedule }

pub data Arrow { send: Size, receipt: Size, is_ambiguous: Bool }

// Half an arrow, for a message whose other end can't be drawn.
pub type Stub = lost | to_unknown | from_unknown

// A receipt with more candidates than this gets arrows from just the first and the last. Otherwise
// a storm of retries would need an arrow for every send and receipt.
const most_per_receipt = 6

// When retries cross, two receipts may each be explained by a send that follows the other. No order
// has both of those sends first, so the one that's lower than its receipt gets no arrow to it.
pub fn into(receipt: Size, pairing: Pairing, display: Schedule) -> List<Arrow> {
  // No arrow arrives before it leaves.
  claim every arrow in result { display.rows[arrow.send] < display.rows[arrow.receipt] }

  claim every arrow in result {
    arrow.receipt == receipt
      and pairing.sends_for(receipt).has(arrow.send)
      and arrow.is_ambiguous == pairing.is_ambiguous(receipt)
  }

  // Every candidate that's above the receipt has an arrow, or in a storm, the first and the last.
  spec above = pairing.sends_for(receipt).filter(send => is_above(display, send, receipt))
  claim result.map(arrow => arrow.send)
    == if above.size <= 6 { above } else { [above[0], above[above.size - 1]] }

  var sends = pairing.candidates(receipt).filter(send => display.rows[send] < display.rows[receipt])
  if sends.size > most_per_receipt { sends = [sends[0], sends[sends.size - 1]] }
  is_ambiguous = pairing.is_ambiguous(receipt)
  sends.map(send => Arrow { send, receipt, is_ambiguous })
}

// Whether it goes down the page from a candidate, and is solid only if there's no other.
pub spec fn is_fair(arrow: Arrow, pairing: Pairing, display: Schedule) -> Bool {
  spec sends = pairing.sends_for(arrow.receipt)
  is_above(display, arrow.send, arrow.receipt)
    and sends.has(arrow.send)
    and arrow.is_ambiguous == (sends.size > 1 or pairing.is_open(arrow.receipt))
}

pub spec fn has_candidate_above(receipt: Size, pairing: Pairing, display: Schedule) -> Bool {
  any send in pairing.sends_for(receipt) { is_above(display, send, receipt) }
}

spec fn is_above(display: Schedule, send: Size, receipt: Size) -> Bool {
  send < display.rows.size
    and receipt < display.rows.size
    and display.rows[send] < display.rows[receipt]
}

pub fn all(history: History) -> List<Arrow> {
  spec display = history.display
  spec pairing = history.causes.pairing
  claim every arrow in result { is_fair(arrow, pairing, display) }

  // No receipt's arrows are left out.
  claim every receipt in display.events {
    if history.action(receipt) is :receive(_, _)
        and into(receipt, pairing, display) returns its_arrows {
      every arrow in its_arrows { result.has(arrow) }
    }
  }

  // A receipt has an arrow if any of its candidates is above it.
  claim every receipt in display.events {
    if history.action(receipt) is :receive(_, _)
        and has_candidate_above(receipt, pairing, display) {
      any arrow in result { arrow.receipt == receipt }
    }
  }

  var arrows = List<Arrow>()
  for event in history.display.events {
    if history.action(event) is :receive(_, _) {
      arrows.append(into(event, history.causes.pairing, history.display))
    }
  }

  arrows
}

pub fn stubs(history: History, arrows: [Arrow]) -> List<(Size, Stub)> {
  claim every event in history.display.events {
    if history.action(event) is :receive(_, _) and history.causes.pairing.is_open(event) {
      result.has((event, :from_unknown))
    }
  }

  // A stub says that a message is lost if that's why it has no receipt, and only then.
  claim every event in history.display.events {
    result.has((event, :lost))
      == (history.action(event) is :send(message, _)
        and history.causes.pairing.fate(event) is :unreceived
        and history.causes.reasons.get(message) == :lost)
  }

  pairing = history.causes.pairing
  reasons = history.causes.reasons
  joined = Set.of(arrows.map(arrow => arrow.send))
  history.display.events.filter_map(event => match history.action(event) {
    :send(message, _) if pairing.fate(event) is :unreceived and reasons[message] is :lost =>
      (event, :lost)
    :send(_, _) if not joined.has(event) => (event, :to_unknown)
    :receive(_, _) if pairing.may_be_unlogged(event) => (event, :from_unknown)
    else => none
  })
}
