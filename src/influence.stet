// Works out what could have influenced each event: all that leads to it in some explanation.
part proofs/influence

import ./pairing {
  Pairing, candidates_are_in_order, cause_is_a_candidate, has_machines, runs_keep_precedence,
  source_is_a_candidate,
}
import ./pools
import ./precedence { Frontier, Precedence, is_one_machine_in_order, leads_to, no_event, union }
import ./runs { Run }
import ./schedule { Schedule, previous }
import ./trace { Trace }

// How one event bears on another.
pub type Bearing = itself | certain | possible | unrelated

pub type Influence {
  pub readonly certain: List<Frontier>,
  pub readonly possible: List<Frontier>,
  machines: List<Size>,
}

// What an influence holds, for the proofs in rules.stet to build on.
pub spec fn Influence.is_of(self, trace: Trace, pairing: Pairing) -> Bool {
  spec order = pairing.precedence.order
  pairing.is_of(trace)
    and @certain == pairing.precedence.pasts
    and @machines.size == order.nodes.size
    and (every event, node in order.nodes { @machines[event] == node.machine })
    and is_bounded(trace, pairing, @possible)
    and every event in 0..order.nodes.size { is_complete(trace, pairing, @possible, event) }
}

// Whether messages that could have been received, and steps on one machine, lead from one event to
// the other. That's so if there's no way to fence `to` off from `from`.
pub spec fn is_chained(trace: Trace, pairing: Pairing, from: Int, to: Int) -> Bool {
  every group: List<Size> {
    if is_fenced(trace, pairing, group) and group.has(to) { group.has(from) }
  }
}

// Whether nothing can get into the group of events from outside it.
pub spec fn is_fenced(trace: Trace, pairing: Pairing, group: [Size]) -> Bool {
  every to in group {
    every from in 0..trace.steps.size {
      if is_link(trace, pairing, from, to) { group.has(from) }
    }
  }
}

pub spec fn is_link(trace: Trace, pairing: Pairing, from: Int, to: Int) -> Bool {
  (0 < to < trace.steps.size
      and from == to - 1
      and trace.steps[from].machine == trace.steps[to].machine)
    or (trace.is_receipt(to)
      and (pairing.sends_for(to).has(from)
        or (pairing.is_open(to) and not leads_to(pairing.precedence.order, to, from))))
}

// Each ambiguous receipt is followed to the latest send that it could come from. A chain through
// several of them may rely on choices that exclude each other, so this can include too much. Ruling
// those chains out would need a search that's exponential in the number of machines.
pub fn Influence.of(trace: Trace, pairing: Pairing) -> Influence {
  claim if pairing.is_of(trace) { result.is_of(trace, pairing) }

  order = pairing.precedence.order
  horizons = horizons(trace, pairing.precedence)
  var possible = copy pairing.precedence.pasts, has_grown = true
  spec is_sound = pairing.is_of(trace)
  proof if is_sound { pasts_are_bounded(trace, pairing) }

  // A receipt can be scheduled before a send that it could come from, so one pass isn't enough.
  while has_grown {
    invariant if is_sound { is_bounded(trace, pairing, possible) }
    invariant if is_sound and not has_grown {
      every event in order.events { is_complete(trace, pairing, possible, event) }
    }

    has_grown = false
    for row, event in order.events {
      invariant if is_sound { is_bounded(trace, pairing, possible) }
      invariant if is_sound and not has_grown {
        every done in order.events[..row] { is_complete(trace, pairing, possible, done) }
      }

      var past = copy possible[event]
      if previous(order.nodes, event) is some(before) { past = union(past, possible[before]) }
      if horizons.get(event) is some(horizon) {
        past = union(past, carried(pairing, possible, event, horizon))
      }

      prove if is_sound {
        every from in 0..order.nodes.size {
          holds(order, past, from)
            == (holds(order, possible[event], from)
              or inherits(trace, pairing, possible, from, event))
        }
      }

      proof if is_sound { growth_is_bounded(trace, pairing, possible, event, past) }
      if past != possible[event] {
        possible[event] = past
        has_grown = true
      }
    }
  }

  machines = trace.steps.map(step => step.machine)
  Influence { certain: pairing.precedence.pasts, possible, machines }
}

// What the message could have brought to the receipt. We know nothing about a send that isn't
// logged, so that could have followed anything short of the receipt's own consequences.
fn carried(pairing: Pairing, possible: [Frontier], receipt: Size, horizon: Frontier) -> Frontier {
  if pairing.may_be_unlogged(receipt) { return horizon }
  send = pairing.candidates(receipt).last() else panic("a receipt comes from some send")
  List.filled_by(horizon.size, machine => min(possible[send][machine], horizon[machine]))
}

// For each receipt, all the events that don't have to follow it.
fn horizons(trace: Trace, precedence: Precedence) -> Map<Size, Frontier> {
  spec order = precedence.order
  spec is_sound = has_machines(order.nodes, trace)
  claim every event in 0..trace.steps.size { result.has(event) == trace.is_receipt(event) }
  claim if is_sound {
    every receipt, horizon in result { is_horizon(order, horizon, receipt) }
  }

  var lanes = List.filled(trace.machines.size, List<Size>())
  for event, step in trace.steps {
    invariant every machine, lane in lanes {
      pools.is_rising(lane)
        and every other in lane { other < event and trace.steps[other].machine == machine }
    }

    invariant every done in 0..event {
      trace.steps[done].machine < lanes.size and lanes[trace.steps[done].machine].has(done)
    }

    lanes[step.machine].push(event)
  }

  prove if is_sound {
    every lane in lanes { is_one_machine_in_order(order, lane) }
  }

  var found = Map<Size, Frontier>()
  for receipt, step in trace.steps {
    invariant every event in 0..trace.steps.size {
      found.has(event) == (event < receipt and trace.is_receipt(event))
    }

    invariant if is_sound {
      every done, horizon in found { is_horizon(order, horizon, done) }
    }

    if step.action is not :receive(_, _) { continue }
    found[receipt] = lanes.map(lane => {
      count = precedence.count_not_after(lane, receipt)
      if count == 0 { no_event } else { Int(lane[count - 1]) }
    })
  }

  found
}

pub fn Influence.bearing(self, event: Size, on: Size) -> Bearing {
  machine = @machines[event]
  if event == on { return :itself }
  if event <= @certain[on][machine] { return :certain }
  if event <= @possible[on][machine] { :possible } else { :unrelated }
}
