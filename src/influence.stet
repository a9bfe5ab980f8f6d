// Works out what could have influenced each event: all that leads to it in some explanation.
import ./pairing { Pairing }
import ./precedence { Frontier, Precedence, no_event, union }
import ./schedule { previous }
import ./trace { Trace }

// How one event bears on another.
pub type Bearing = itself | certain | possible | unrelated

pub type Influence {
  pub readonly certain: List<Frontier>,
  pub readonly possible: List<Frontier>,
  machines: List<Size>,
}

// Each ambiguous receipt is followed to the latest send that it could come from. A chain through
// several of them may rely on choices that exclude each other, so this can include too much. Ruling
// those chains out would need a search that's exponential in the number of machines.
pub fn Influence.of(trace: Trace, pairing: Pairing) -> Influence {
  order = pairing.precedence.order
  horizons = horizons(trace, pairing.precedence)
  var possible = copy pairing.precedence.pasts, has_grown = true

  // A receipt can be scheduled before a send that it could come from, so one pass isn't enough.
  while has_grown {
    has_grown = false
    for event in order.events {
      var past = copy possible[event]
      if previous(order.nodes, event) is some(before) { past = union(past, possible[before]) }
      if horizons.get(event) is some(horizon) {
        past = union(past, carried(pairing, possible, event, horizon))
      }

      if past != possible[event] {
        possible[event] = past
        has_grown = true
      }
    }
  }

  machines = trace.steps.map(step => step.machine)
  Influence { certain: pairing.precedence.pasts, possible, machines }
}

// What the message could have brought to the receipt. We know nothing about a send that isn't
// logged, so that could have followed anything short of the receipt's own consequences.
fn carried(pairing: Pairing, possible: [Frontier], receipt: Size, horizon: Frontier) -> Frontier {
  if pairing.may_be_unlogged(receipt) { return horizon }
  send = pairing.candidates(receipt).last() else panic("a receipt comes from some send")
  List.filled_by(horizon.size, machine => min(possible[send][machine], horizon[machine]))
}

// For each receipt, all the events that don't have to follow it.
fn horizons(trace: Trace, precedence: Precedence) -> Map<Size, Frontier> {
  var lanes = List.filled(trace.machines.size, List<Size>())
  for event, step in trace.steps { lanes[step.machine].push(event) }

  var found = Map<Size, Frontier>()
  for receipt, step in trace.steps {
    if step.action is not :receive(_, _) { continue }
    found[receipt] = lanes.map(lane => {
      count = precedence.count_not_after(lane, receipt)
      if count == 0 { no_event } else { Int(lane[count - 1]) }
    })
  }

  found
}

pub fn Influence.bearing(self, event: Size, on: Size) -> Bearing {
  machine = @machines[event]
  if event == on { return :itself }
  if event <= @certain[on][machine] { return :certain }
  if event <= @possible[on][machine] { :possible } else { :unrelated }
}
