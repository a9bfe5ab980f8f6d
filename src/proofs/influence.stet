// The frontiers cover every run's influences, and only events that have a chain and needn't follow.
part of influence

spec fn holds(order: Schedule, frontier: [Int], event: Int) -> Bool {
  0 <= event < order.nodes.size
    and order.nodes[event].machine < frontier.size
    and event <= frontier[order.nodes[event].machine]
}

spec fn is_horizon(order: Schedule, horizon: [Int], receipt: Int) -> Bool {
  every event in 0..order.nodes.size {
    holds(order, horizon, event) == not leads_to(order, receipt, event)
  }
}

// Whether one step of the search adds `from` to the frontier of `to`.
spec fn inherits(trace: Trace, pairing: Pairing, possible: [Frontier], from: Int, to: Int) -> Bool {
  require 0 <= to < possible.size, possible.size == trace.steps.size

  spec order = pairing.precedence.order

  (to > 0
      and trace.steps[to - 1].machine == trace.steps[to].machine
      and holds(order, possible[to - 1], from))
    or (trace.is_receipt(to)
      and not leads_to(order, to, from)
      and (pairing.is_open(to)
        or (pairing.sends_for(to).last() is some(send)
          and send < possible.size
          and holds(order, possible[send], from))))
}

spec fn is_complete(trace: Trace, pairing: Pairing, possible: [Frontier], to: Int) -> Bool {
  0 <= to < possible.size and possible.size == trace.steps.size and every from in 0..possible.size {
    if inherits(trace, pairing, possible, from, to) {
      holds(pairing.precedence.order, possible[to], from)
    }
  }
}

spec fn is_bounded(trace: Trace, pairing: Pairing, possible: [Frontier]) -> Bool {
  possible.size == trace.steps.size
    and every to, frontier in possible { is_fair(trace, pairing, frontier, to) }
}

spec fn is_fair(trace: Trace, pairing: Pairing, frontier: [Int], to: Int) -> Bool {
  spec order = pairing.precedence.order
  every from in 0..trace.steps.size {
    if holds(order, frontier, from) {
      is_chained(trace, pairing, from, to) and (from == to or not leads_to(order, to, from))
    } else {
      not leads_to(order, from, to)
    }
  }
}

proof fn link_extends_chain(trace: Trace, pairing: Pairing, from: Int, through: Int, to: Int) {
  require 0 <= through < trace.steps.size, is_link(trace, pairing, through, to)
  require from == through or is_chained(trace, pairing, from, through)
  claim is_chained(trace, pairing, from, to)
}

proof fn causes_are_chained(trace: Trace, pairing: Pairing, from: Int, to: Int) {
  spec order = pairing.precedence.order

  require pairing.is_of(trace), leads_to(order, from, to)

  claim is_chained(trace, pairing, from, to)

  decreases order.rows[to]

  if from != to {
    if order.nodes[to].cause is some(send) and leads_to(order, from, send) {
      cause_is_a_candidate(pairing, trace, Size(to))
      causes_are_chained(trace, pairing, from, send)
    } else {
      causes_are_chained(trace, pairing, from, to - 1)
    }
  }
}

proof fn pasts_are_bounded(trace: Trace, pairing: Pairing) {
  require pairing.is_of(trace)
  claim is_bounded(trace, pairing, pairing.precedence.pasts)

  spec order = pairing.precedence.order
  prove every to in 0..trace.steps.size {
    every from in 0..trace.steps.size {
      if leads_to(order, from, to) {
        is_chained(trace, pairing, from, to) and (from == to or not leads_to(order, to, from))
      }
    }
  } by {
    causes_are_chained(trace, pairing, from, to)
    precedence.only_earlier_rows_lead_to(order, to)
    precedence.only_earlier_rows_lead_to(order, from)
  }
}

proof fn growth_is_bounded(
  trace: Trace,
  pairing: Pairing,
  possible: [Frontier],
  to: Int,
  past: [Int],
) {
  spec order = pairing.precedence.order

  require pairing.is_of(trace), is_bounded(trace, pairing, possible), 0 <= to < possible.size
  require every from in 0..possible.size {
    holds(order, past, from)
      == (holds(order, possible[to], from) or inherits(trace, pairing, possible, from, to))
  }

  claim is_fair(trace, pairing, past, to)

  prove every from in 0..possible.size {
    if inherits(trace, pairing, possible, from, to) {
      is_chained(trace, pairing, from, to) and not leads_to(order, to, from)
    }
  } by {
    if to > 0
        and trace.steps[to - 1].machine == trace.steps[to].machine
        and holds(order, possible[to - 1], from) {
      precedence.leads_through(order, to - 1, to, from)
    } else {
      if not pairing.is_open(to) {
        if pairing.sends_for(to).last() is some(send) {
          link_extends_chain(trace, pairing, from, send, to)
        }
      }
    }
  }
}

proof fn frontiers_rise(
  influence: Influence,
  trace: Trace,
  pairing: Pairing,
  from: Int,
  earlier: Int,
  later: Int,
) {
  spec order = pairing.precedence.order

  require influence.is_of(trace, pairing), 0 <= earlier <= later < trace.steps.size
  require order.nodes[earlier].machine == order.nodes[later].machine,
    holds(order, influence.possible[earlier], from)

  claim holds(order, influence.possible[later], from)

  decreases later

  if earlier < later {
    frontiers_rise(influence, trace, pairing, from, earlier, later - 1)
  }
}

proof fn influences_are_held(
  influence: Influence,
  trace: Trace,
  pairing: Pairing,
  run: Run,
  from: Size,
  to: Size,
) {
  spec order = pairing.precedence.order

  require influence.is_of(trace, pairing), run.explains(trace, pairing.delivery)
  require from < trace.steps.size, to < trace.steps.size, run.influences(trace, from, to)

  claim holds(order, influence.possible[to], from), run.times[from] <= run.times[to]

  decreases run.times[to]

  if from == to { return }

  if to > 0
      and trace.steps[to - 1].machine == trace.steps[to].machine
      and run.influences(trace, from, to - 1) {
    influences_are_held(influence, trace, pairing, run, from, to - 1)
  } else {
    source_is_a_candidate(pairing, trace, run, to)
    runs_keep_precedence(pairing, trace, run)
    if leads_to(order, to, from) { precedence.leads_forward_in_time(order, run.times, to, from) }
    if run.sources[to] is some(send) and pairing.sends_for(to).last() is some(last) {
      influences_are_held(influence, trace, pairing, run, from, send)
      candidates_are_in_order(pairing, trace, to)
      frontiers_rise(influence, trace, pairing, from, send, last)
    }
  }
}

pub proof fn influences_have_bearing(
  influence: Influence,
  trace: Trace,
  pairing: Pairing,
  run: Run,
  event: Size,
  on: Size,
) {
  require influence.is_of(trace, pairing), run.explains(trace, pairing.delivery)
  require event < trace.steps.size, on < trace.steps.size, run.influences(trace, event, on)
  claim influence.bearing(event, on) is not :unrelated

  influences_are_held(influence, trace, pairing, run, event, on)
}
