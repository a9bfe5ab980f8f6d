// Chooses the arrows that the chart draws.
import ./history { History }
import ./pairing { Pairing }
import ./schedule { Schedule }

pub data Arrow { send: Size, receipt: Size, is_ambiguous: Bool }

// Half an arrow, for a message whose other end can't be drawn.
pub type Stub = lost | to_unknown | from_unknown

// A receipt with more candidates than this gets arrows from just the first and the last. Otherwise
// a storm of retries would need an arrow for every send and receipt.
const most_per_receipt = 6

// When retries cross, two receipts may each be explained by a send that follows the other. No order
// has both of those sends first, so the one that's lower than its receipt gets no arrow to it.
pub fn into(receipt: Size, pairing: Pairing, order: Schedule) -> List<Arrow> {
  // No arrow arrives before it leaves.
  claim every arrow in result { order.rows[arrow.send] < order.rows[arrow.receipt] }

  var sends = pairing.candidates(receipt).filter(send => order.rows[send] < order.rows[receipt])
  if sends.size > most_per_receipt { sends = [sends[0], sends[sends.size - 1]] }
  is_ambiguous = pairing.is_ambiguous(receipt)
  sends.map(send => Arrow { send, receipt, is_ambiguous })
}

pub fn all(history: History) -> List<Arrow> {
  var arrows = List<Arrow>()
  for event in history.causes.order.events {
    if history.action(event) is :receive(_, _) {
      arrows.append(into(event, history.causes.pairing, history.causes.order))
    }
  }

  arrows
}

pub fn stubs(history: History, arrows: [Arrow]) -> List<(Size, Stub)> {
  pairing = history.causes.pairing
  joined = Set.of(arrows.map(arrow => arrow.send))
  history.causes.order.events.filter_map(event => match history.action(event) {
    :send(_, _) if pairing.fate(event) is :lost => (event, :lost)
    :send(_, _) if not joined.has(event) => (event, :to_unknown)
    :receive(_, _) if pairing.may_be_unlogged(event) => (event, :from_unknown)
    else => none
  })
}
