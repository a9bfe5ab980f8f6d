// Works out what could have influenced each event: all that leads to it in some explanation.
part proofs/influence

import ./pairing {
  Pairing, candidates_are_in_order, cause_is_a_candidate, has_machines, runs_keep_precedence,
  source_is_a_candidate,
}
import ./pools
import ./precedence { Frontier, Precedence, is_one_machine_in_order, leads_to, no_event }
import ./runs { Run }
import ./schedule { Schedule, previous }
import ./spreading
import ./trace { Trace }

// How one event bears on another.
pub type Bearing = itself | certain | possible | unrelated

pub type Influence {
  pub readonly certain: List<Frontier>,
  pub readonly possible: List<Frontier>,
  machines: List<Size>,
}

// What an influence holds, for the proofs in rules.stet to build on.
pub spec fn Influence.is_of(self, trace: Trace, pairing: Pairing) -> Bool {
  spec order = pairing.precedence.order
  pairing.is_of(trace)
    and @certain == pairing.precedence.pasts
    and @machines.size == order.nodes.size
    and (every event, node in order.nodes { @machines[event] == node.machine })
    and is_bounded(trace, pairing, @possible)
    and every event in 0..order.nodes.size { is_complete(trace, pairing, @possible, event) }
}

// Whether messages that could have been received, and steps on one machine, lead from one event to
// the other. That's so if there's no way to fence `to` off from `from`.
pub spec fn is_chained(trace: Trace, pairing: Pairing, from: Int, to: Int) -> Bool {
  every group: List<Size> {
    if is_fenced(trace, pairing, group) and group.has(to) { group.has(from) }
  }
}

// Whether nothing can get into the group of events from outside it.
pub spec fn is_fenced(trace: Trace, pairing: Pairing, group: [Size]) -> Bool {
  every to in group {
    every from in 0..trace.steps.size {
      if is_link(trace, pairing, from, to) { group.has(from) }
    }
  }
}

pub spec fn is_link(trace: Trace, pairing: Pairing, from: Int, to: Int) -> Bool {
  (0 < to < trace.steps.size
      and from == to - 1
      and trace.steps[from].machine == trace.steps[to].machine)
    or (trace.is_receipt(to)
      and (pairing.sends_for(to).has(from)
        or (pairing.is_open(to) and not leads_to(pairing.precedence.order, to, from))))
}

// Each ambiguous receipt is followed to the latest send that it could come from. A chain through
// several of them may rely on choices that exclude each other, so this can include too much. Ruling
// those chains out would need a search that's exponential in the number of machines.
pub fn Influence.of(trace: Trace, pairing: Pairing) -> Influence {
  claim if pairing.is_of(trace) { result.is_of(trace, pairing) }

  (lanes, routes) = (lanes_of(trace), Routes.of(trace, pairing))
  by_machine =
    List.filled_by(lanes.size, machine => news_of(machine, lanes[machine], trace, pairing, routes))
  possible = List.filled_by(trace.steps.size, event => by_machine.map(news => news[event]))
  proof if pairing.is_of(trace) { news_makes_frontiers(trace, pairing, by_machine, possible) }
  machines = trace.steps.map(step => step.machine)
  Influence { certain: pairing.precedence.pasts, possible, machines }
}

// How news can travel. An event's `followers` are the next one on its machine, and each receipt
// whose last candidate it is. The `open` receipts are those whose sends may not be logged.
data Routes { followers: List<List<Size>>, receipts: List<Size> = [], open: List<Size> = [] }

fn Routes.of(trace: Trace, pairing: Pairing) -> Routes {
  claim if pairing.is_of(trace) { result.are_of(trace, pairing, trace.steps.size) }

  var routes = Routes { followers: List.filled(trace.steps.size, List<Size>()) }
  for event, step in trace.steps {
    invariant if pairing.is_of(trace) { routes.are_of(trace, pairing, event) }

    if previous(pairing.precedence.order.nodes, event) is some(before) {
      routes.followers[before].push(event)
    }

    if step.action is not :receive(_, _) { continue }
    routes.receipts.push(event)
    if pairing.may_be_unlogged(event) { routes.open.push(event) }
    if pairing.candidates(event).last() is some(send) { routes.followers[send].push(event) }
  }

  routes
}

// Each event's *news* of the machine: the latest event in its lane that could have influenced that
// one. spreading.stet passes news along the routes, with events as its nodes and news as its
// levels.
fn news_of(
  machine: Size,
  lane: [Size],
  trace: Trace,
  pairing: Pairing,
  routes: Routes,
) -> List<Int> {
  spec is_sound = pairing.is_of(trace)
    and routes.are_of(trace, pairing, trace.steps.size)
    and is_lane(trace, machine, lane)
  claim if is_sound {
    result.size == trace.steps.size and every from in lane {
      every to in 0..result.size { is_sound_news(trace, pairing, result, from, to) }
    }
  }

  precedence = pairing.precedence
  var first_news = precedence.pasts.map(past => past[machine])
  var limits = List.filled(trace.steps.size, Int.max_value())
  prove if is_sound { is_one_machine_in_order(precedence.order, lane) }
  for done, receipt in routes.receipts {
    invariant if is_sound {
      every from in lane {
        every to, limit in limits {
          (from > limit)
            == (routes.receipts[..done].has(to) and leads_to(precedence.order, to, from))
        }
      }
    }

    limits[receipt] = limit_at(precedence, lane, receipt)
  }

  // We know nothing about a send that isn't logged, so that could have followed anything short of
  // the receipt's own consequences.
  for done, receipt in routes.open {
    invariant every to, past in precedence.pasts {
      first_news[to]
        == if routes.open[..done].has(to) { max(past[machine], limits[to]) } else { past[machine] }
    }

    first_news[receipt] = max(first_news[receipt], limits[receipt])
  }

  // A receipt can be scheduled before a send that it could come from, so one pass isn't enough.
  news = spreading.spread(first_news, routes.followers, limits, precedence.order.events)
  prove every event, row in precedence.order.rows { precedence.order.events[row] == event }
  prove every from in lane {
    every to in 0..news.size {
      if is_sound { is_sound_news(trace, pairing, news, from, to) }
    }
  } by {
    spread_news_is_sound(trace, pairing, routes, first_news, limits, news, from, to)
  }

  news
}

// The latest news that the receipt can let in, which is the last event in the lane that doesn't
// have to follow it.
fn limit_at(precedence: Precedence, lane: [Size], receipt: Size) -> Int {
  count = precedence.count_not_after(lane, receipt)
  if count == 0 { no_event } else { lane[count - 1] }
}

// Each machine's events, in order.
fn lanes_of(trace: Trace) -> List<List<Size>> {
  claim every machine, lane in result { is_lane(trace, machine, lane) }
  claim every step in trace.steps { step.machine < result.size }

  var lanes = List.filled(trace.machines.size, List<Size>())
  for event, step in trace.steps { lanes[step.machine].push(event) }

  lanes
}

pub fn Influence.bearing(self, event: Size, on: Size) -> Bearing {
  machine = @machines[event]
  if event == on { return :itself }
  if event <= @certain[on][machine] { return :certain }
  if event <= @possible[on][machine] { :possible } else { :unrelated }
}
