// The frontiers cover every run's influences, and only events that have a chain and needn't follow.
part of influence

spec fn holds(order: Schedule, frontier: [Int], event: Int) -> Bool {
  0 <= event < order.nodes.size
    and order.nodes[event].machine < frontier.size
    and event <= frontier[order.nodes[event].machine]
}

// Whether the frontier of `to` has to hold `from`, since the event before it on its machine has
// news of `from`, or a message that it may have received could bring that.
spec fn inherits(trace: Trace, pairing: Pairing, possible: [Frontier], from: Int, to: Int) -> Bool {
  require 0 <= to < possible.size, possible.size == trace.steps.size

  spec order = pairing.precedence.order

  (to > 0
      and trace.steps[to - 1].machine == trace.steps[to].machine
      and holds(order, possible[to - 1], from))
    or (trace.is_receipt(to)
      and not leads_to(order, to, from)
      and (pairing.is_open(to)
        or (pairing.sends_for(to).last() is some(send)
          and send < possible.size
          and holds(order, possible[send], from))))
}

spec fn is_complete(trace: Trace, pairing: Pairing, possible: [Frontier], to: Int) -> Bool {
  0 <= to < possible.size and possible.size == trace.steps.size and every from in 0..possible.size {
    if inherits(trace, pairing, possible, from, to) {
      holds(pairing.precedence.order, possible[to], from)
    }
  }
}

spec fn is_bounded(trace: Trace, pairing: Pairing, possible: [Frontier]) -> Bool {
  possible.size == trace.steps.size
    and every to, frontier in possible { is_bounded_frontier(trace, pairing, frontier, to) }
}

spec fn is_bounded_frontier(trace: Trace, pairing: Pairing, frontier: [Int], to: Int) -> Bool {
  spec order = pairing.precedence.order
  every from in 0..trace.steps.size {
    if holds(order, frontier, from) {
      is_chained(trace, pairing, from, to) and (from == to or not leads_to(order, to, from))
    } else {
      not leads_to(order, from, to)
    }
  }
}

proof fn causes_are_chained(trace: Trace, pairing: Pairing, from: Int, to: Int) {
  spec order = pairing.precedence.order

  require pairing.is_of(trace), leads_to(order, from, to)

  claim is_chained(trace, pairing, from, to)

  decreases order.rows[to]

  if from != to {
    if order.nodes[to].cause is some(send) and leads_to(order, from, send) {
      cause_is_a_candidate(pairing, trace, Size(to))
      causes_are_chained(trace, pairing, from, send)
    } else {
      causes_are_chained(trace, pairing, from, to - 1)
    }
  }
}

spec fn is_route(trace: Trace, pairing: Pairing, from: Int, to: Int) -> Bool {
  (0 < to < trace.steps.size
      and from == to - 1
      and trace.steps[from].machine == trace.steps[to].machine)
    or (trace.is_receipt(to) and pairing.sends_for(to).last() is some(send) and send == from)
}

// Whether these are the routes into the events before `end`.
spec fn Routes.are_of(self, trace: Trace, pairing: Pairing, end: Int) -> Bool {
  @followers.size == trace.steps.size
    and (every from, targets in @followers {
      (every to in targets { is_route(trace, pairing, from, to) }) and every to in 0..end {
        if is_route(trace, pairing, from, to) { targets.has(to) }
      }
    })
    and every event in 0..trace.steps.size {
      @receipts.has(event) == (event < end and trace.is_receipt(event))
        and @open.has(event) == (event < end and trace.is_receipt(event) and pairing.is_open(event))
    }
}

spec fn is_lane(trace: Trace, machine: Int, lane: [Size]) -> Bool {
  pools.is_rising(lane)
    and (every event in lane {
      event < trace.steps.size and trace.steps[event].machine == machine
    })
    and every event, step in trace.steps {
      if step.machine == machine { lane.has(event) }
    }
}

// Whether news of `from` is shut out by just the receipts that it has to follow.
spec fn are_limits(trace: Trace, pairing: Pairing, limits: [Int], from: Int) -> Bool {
  limits.size == trace.steps.size and every to, limit in limits {
    (from > limit) == (trace.is_receipt(to) and leads_to(pairing.precedence.order, to, from))
  }
}

// Whether `to` has news of `from` before any is passed on.
spec fn starts_with(trace: Trace, pairing: Pairing, from: Int, to: Int) -> Bool {
  spec order = pairing.precedence.order
  leads_to(order, from, to)
    or (trace.is_receipt(to) and pairing.is_open(to) and not leads_to(order, to, from))
}

// What is_bounded_frontier and is_complete ask about two events, of the news from the first one's
// machine.
spec fn is_sound_news(trace: Trace, pairing: Pairing, news: [Int], from: Int, to: Int) -> Bool {
  spec order = pairing.precedence.order
  0 <= to < news.size
    and if from <= news[to] {
      is_chained(trace, pairing, from, to) and (from == to or not leads_to(order, to, from))
    } else {
      not starts_with(trace, pairing, from, to) and every through, latest in news {
        if is_route(trace, pairing, through, to) and from <= latest {
          leads_to(order, to, from)
            and not (through == to - 1 and trace.steps[through].machine == trace.steps[to].machine)
        }
      }
    }
}

proof fn spread_news_is_sound(
  trace: Trace,
  pairing: Pairing,
  routes: Routes,
  first_news: [Int],
  limits: [Int],
  news: [Int],
  from: Int,
  to: Int,
) {
  spec order = pairing.precedence.order
  spec count = trace.steps.size

  require pairing.is_of(trace),
    routes.are_of(trace, pairing, count),
    first_news.size == news.size == count
  require 0 <= from < count, 0 <= to < count, are_limits(trace, pairing, limits, from)
  require every event, latest in first_news {
    (from <= latest) == starts_with(trace, pairing, from, event) and latest <= news[event]
  }

  require every event, latest in news {
    spreading.is_passed(latest, routes.followers[event], limits, news)
  }

  require spreading.keeps_seals(first_news, routes.followers, limits, news)

  claim is_sound_news(trace, pairing, news, from, to)

  // The news can't get into a fenced group that lacks `from`.
  prove every event in 0..count {
    if starts_with(trace, pairing, from, event) { is_chained(trace, pairing, from, event) }
  } by {
    if leads_to(order, from, event) { causes_are_chained(trace, pairing, from, event) }
  }

  prove every group: List<Size> {
    if is_fenced(trace, pairing, group) and not group.has(from) {
      spreading.is_below(group, from, news)
    }
  } by {
    prove spreading.is_sealed(group, from, routes.followers, limits)
  }

  // Nor can it get into the past of `from`, whose receipts all shut it out.
  spec past = order.events.filter(event => event != from and leads_to(order, event, from))
  prove every event in 0..count {
    past.has(event) == (event != from and leads_to(order, event, from))
  } by {
    prove order.events[order.rows[event]] == event
  }

  prove every event in 0..count {
    if leads_to(order, event, from) {
      (event == from or not leads_to(order, from, event))
        and (if event > 0 and trace.steps[event - 1].machine == trace.steps[event].machine {
          past.has(event - 1)
        })
    }
  } by {
    precedence.only_earlier_rows_lead_to(order, event)
    precedence.only_earlier_rows_lead_to(order, from)
  }

  prove spreading.is_sealed(past, from, routes.followers, limits)
  prove spreading.is_below(past, from, first_news)
  prove spreading.is_below(past, from, news)
}

proof fn news_makes_frontiers(
  trace: Trace,
  pairing: Pairing,
  by_machine: [List<Int>],
  possible: [Frontier],
) {
  require pairing.is_of(trace), possible.size == trace.steps.size
  require every news in by_machine { news.size == possible.size }
  require every to, frontier in possible {
    frontier.size == by_machine.size
      and every machine, news in by_machine { frontier[machine] == news[to] }
  }

  require every from, step in trace.steps {
    step.machine < by_machine.size and every to in 0..possible.size {
      is_sound_news(trace, pairing, by_machine[step.machine], from, to)
    }
  }

  claim is_bounded(trace, pairing, possible)
  claim every to in 0..possible.size { is_complete(trace, pairing, possible, to) }
}

proof fn frontiers_rise(
  influence: Influence,
  trace: Trace,
  pairing: Pairing,
  from: Int,
  earlier: Int,
  later: Int,
) {
  spec order = pairing.precedence.order

  require influence.is_of(trace, pairing), 0 <= earlier <= later < trace.steps.size
  require order.nodes[earlier].machine == order.nodes[later].machine,
    holds(order, influence.possible[earlier], from)

  claim holds(order, influence.possible[later], from)

  decreases later

  if earlier < later {
    frontiers_rise(influence, trace, pairing, from, earlier, later - 1)
  }
}

proof fn influences_are_held(
  influence: Influence,
  trace: Trace,
  pairing: Pairing,
  run: Run,
  from: Size,
  to: Size,
) {
  spec order = pairing.precedence.order

  require influence.is_of(trace, pairing), run.explains(trace, pairing.delivery)
  require from < trace.steps.size, to < trace.steps.size, run.influences(trace, from, to)

  claim holds(order, influence.possible[to], from), run.times[from] <= run.times[to]

  decreases run.times[to]

  if from == to { return }

  if to > 0
      and trace.steps[to - 1].machine == trace.steps[to].machine
      and run.influences(trace, from, to - 1) {
    influences_are_held(influence, trace, pairing, run, from, to - 1)
  } else {
    source_is_a_candidate(pairing, trace, run, to)
    runs_keep_precedence(pairing, trace, run)
    if leads_to(order, to, from) { precedence.leads_forward_in_time(order, run.times, to, from) }
    if run.sources[to] is some(send) and pairing.sends_for(to).last() is some(last) {
      influences_are_held(influence, trace, pairing, run, from, send)
      candidates_are_in_order(pairing, trace, to)
      frontiers_rise(influence, trace, pairing, from, send, last)
    }
  }
}

pub proof fn influences_have_bearing(
  influence: Influence,
  trace: Trace,
  pairing: Pairing,
  run: Run,
  event: Size,
  on: Size,
) {
  require influence.is_of(trace, pairing), run.explains(trace, pairing.delivery)
  require event < trace.steps.size, on < trace.steps.size, run.influences(trace, event, on)
  claim influence.bearing(event, on) is not :unrelated

  influences_are_held(influence, trace, pairing, run, event, on)
}
