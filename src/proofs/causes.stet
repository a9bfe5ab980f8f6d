// The causes that the pools give hold in every explanation, and are an explanation themselves.
part of pairing

spec fn are_nodes_of(nodes: [Node], trace: Trace, found: [Pool]) -> Bool {
  nodes.size == trace.steps.size and every event, node in nodes {
    node.machine == trace.steps[event].machine
      and (has_cause(found, event, node.cause)
        or (node.cause is none and not is_pooled(found, event)))
  }
}

pub spec fn has_machines(nodes: [Node], trace: Trace) -> Bool {
  nodes.size == trace.steps.size
    and every event, node in nodes { node.machine == trace.steps[event].machine }
}

spec fn has_cause(found: [Pool], event: Int, cause: Size?) -> Bool {
  any pool in found {
    any index, receipt in pool.receipts { receipt == event and is_cause_at(pool, index, cause) }
  }
}

spec fn is_cause_at(pool: Pool, index: Int, cause: Size?) -> Bool {
  match pool.sharing {
    :exclusive => 0 <= index < pool.sends.size and cause == pool.sends[index]
    :common => pool.sends.size > 0 and cause == pool.sends[0]
    :open(after) => cause == after
  }
}

// Where each receipt's send is in the pool.
spec fn choices(pool: Pool, run: Run) -> [Size] {
  pool.receipts.map(receipt => choice(pool, run, receipt))
}

spec fn choice(pool: Pool, run: Run, receipt: Size) -> Size {
  if receipt < run.sources.size
      and run.sources[receipt] is some(send)
      and pool.sends.find_where(other => other == send) is some(index) {
    Size(index)
  } else {
    0
  }
}

// All that the proofs need to know of a pool in one run.
spec fn is_used_by(pool: Pool, run: Run) -> Bool {
  run.times.size == run.sources.size
    and is_in_time_order(pool.sends, run.times)
    and is_in_time_order(pool.receipts, run.times)
    and (every receipt in pool.receipts { has_source_in(pool, run, receipt) })
    and (if pool.sharing is :open(some(after)) {
      after < run.times.size
        and every receipt in pool.receipts { run.times[after] < run.times[receipt] }
    })
    and (pool.sharing is not :exclusive
      or pool.receipts.all_distinct(receipt => run.sources.get(receipt)))
}

spec fn has_source_in(pool: Pool, run: Run, receipt: Size) -> Bool {
  receipt < run.sources.size and receipt < run.times.size and match run.sources[receipt] {
    some(send) =>
      pool.sends.has(send) and send < run.times.size and run.times[send] < run.times[receipt]
    none => pool.sharing is :open(_)
  }
}

spec fn is_in_time_order(events: [Size], times: [Size]) -> Bool {
  (every event in events { event < times.size }) and every later in 0..events.size {
    every earlier in 0..later { times[events[earlier]] < times[events[later]] }
  }
}

proof fn runs_use_pools(trace: Trace, delivery: Delivery, pool: Pool, run: Run) {
  require trace.is_well_formed(), pool.is_right(trace, delivery), run.explains(trace, delivery)
  require pool.receipts.size > 0
  claim is_used_by(pool, run)

  prove pool.is_right_for(trace, delivery, pool.receipts[0])
  prove every receipt in pool.receipts { has_source_in(pool, run, receipt) } by {
    if run.sources[receipt] is some(send) {
      source_is_available(trace, delivery, run, send, receipt)
    }
  }
}

proof fn source_is_available(
  trace: Trace,
  delivery: Delivery,
  run: Run,
  send: Size,
  receipt: Size,
) {
  require trace.is_well_formed(), run.explains(trace, delivery)
  require receipt < trace.steps.size, run.sources[receipt] == send
  claim pools.is_available(trace, delivery, send, receipt)
}

// If the third send hadn't left before the third receipt, three receipts would share two sends.
proof fn cause_comes_first(pool: Pool, run: Run, index: Int, send: Size) {
  require is_used_by(pool, run), 0 <= index < pool.receipts.size, is_cause_at(pool, index, send)
  claim send < run.times.size, run.times[send] < run.times[pool.receipts[index]]

  if pool.sharing is :exclusive and run.times[send] >= run.times[pool.receipts[index]] {
    pigeonhole_in_range(choices(pool, run)[..index + 1], chosen => chosen, 0, index)
  }
}

proof fn runs_keep_causes(
  trace: Trace,
  delivery: Delivery,
  found: [Pool],
  nodes: [Node],
  run: Run,
) {
  require trace.is_well_formed(),
    are_right(found, trace, delivery),
    are_nodes_of(nodes, trace, found)
  require run.explains(trace, delivery)
  claim is_timing(nodes, run.times)

  prove every pool in found {
    every index, receipt in pool.receipts {
      if receipt < nodes.size
          and nodes[receipt].cause is some(send)
          and is_cause_at(pool, index, send) {
        send < nodes.size and run.times[send] < run.times[receipt]
      }
    }
  } by {
    runs_use_pools(trace, delivery, pool, run)
    if nodes[receipt].cause is some(send) { cause_comes_first(pool, run, index, send) }
  }
}

// The run in which the events happen at these times, and each receipt comes from its cause, or
// from a missing send if it may.
spec fn run_of(trace: Trace, nodes: [Node], times: [Size]) -> Run {
  Run { times, sources: range_list(0, nodes.size).map(event => source_of(trace, nodes, event)) }
}

spec fn source_of(trace: Trace, nodes: [Node], event: Int) -> Size? {
  if trace.is_receipt(event) and runs.lacks_send(trace, event) { return none }
  (try nodes.get(event)).cause
}

proof fn causes_explain(
  trace: Trace,
  delivery: Delivery,
  found: [Pool],
  nodes: [Node],
  times: [Size],
) {
  require trace.is_well_formed(),
    are_right(found, trace, delivery),
    are_nodes_of(nodes, trace, found)
  require is_timing(nodes, times)
  claim run_of(trace, nodes, times).explains(trace, delivery)

  spec run = run_of(trace, nodes, times)
  prove run.keeps_log_order(trace)
  prove run.has_real_sources(trace)
  if delivery is :at_most_once {
    prove every later in 0..trace.steps.size {
      every earlier in 0..later {
        not (runs.names_attempt(trace, later) and runs.reads_alike(trace, earlier, later))
      }
    }

    prove every later in 0..trace.steps.size {
      every earlier in 0..later {
        run.sources[later] is none or run.sources[earlier] != run.sources[later]
      }
    } by {
      if run.sources[later] is some(send) and run.sources[earlier] == send {
        causes_differ(trace, found, earlier, later, send)
      }
    }
  }
}

proof fn causes_differ(trace: Trace, found: [Pool], first: Int, second: Int, send: Size) {
  require are_right(found, trace, :at_most_once),
    has_cause(found, first, send),
    has_cause(found, second, send)
  require not runs.lacks_send(trace, first), not runs.lacks_send(trace, second)
  claim first == second

  prove every pool in found {
    every other in found {
      if pool.receipts.has(first)
          and other.receipts.has(second)
          and pool.sends.has(send)
          and other.sends.has(send) {
        pool.sends == other.sends and pool.receipts == other.receipts
      }
    }
  } by {
    pools_share_no_send(trace, pool, other, first, second, send)
  }
}

proof fn pools_share_no_send(
  trace: Trace,
  pool: Pool,
  other: Pool,
  first: Int,
  second: Int,
  send: Size,
) {
  require pool.is_right(trace, :at_most_once), other.is_right(trace, :at_most_once)
  require pool.receipts.has(first),
    other.receipts.has(second),
    pool.sends.has(send),
    other.sends.has(send)
  claim pool.sends == other.sends, pool.receipts == other.receipts

  prove runs.reads_alike(trace, first, second)

  same_members_sorted(pool.sends, other.sends, (a, b) => a < b)
  same_members_sorted(pool.receipts, other.receipts, (a, b) => a < b)
}

// The schedule's own times, but with all that follows from `event` put off until after the rest.
spec fn delaying(order: Schedule, event: Int) -> [Size] {
  claim is_timing(order.nodes, result)
  claim every late in 0..order.nodes.size {
    every early in 0..order.nodes.size {
      if leads_to(order, event, late) and not leads_to(order, event, early) {
        result[early] < result[late]
      }
    }
  }

  range_list(0, order.nodes.size).map(
    other => Size(
      order.rows[other] + if leads_to(order, event, other) { order.nodes.size } else { 0 }
    )
  )
}

proof fn circle_has_no_run(
  trace: Trace,
  delivery: Delivery,
  found: [Pool],
  nodes: [Node],
  deadlock: Deadlock,
) {
  require trace.is_well_formed(),
    are_right(found, trace, delivery),
    are_nodes_of(nodes, trace, found)
  require deadlock.is_circle_of(nodes)
  claim not can_be_explained(trace, delivery)

  prove every run: Run { not run.explains(trace, delivery) } by {
    runs_keep_causes(trace, delivery, found, nodes, run)

    // The run's times would be a timing of the nodes, and a circle has none.
    schedule.circle_has_no_timing(deadlock, nodes, run.times)
  }
}

pub proof fn has_explanation(pairing: Pairing, trace: Trace) {
  require pairing.is_of(trace)
  claim can_be_explained(trace, pairing.delivery)

  spec order = pairing.precedence.order
  causes_explain(trace, pairing.delivery, pairing.pools, order.nodes, order.rows)
}

pub proof fn runs_keep_precedence(pairing: Pairing, trace: Trace, run: Run) {
  require pairing.is_of(trace), run.explains(trace, pairing.delivery)
  claim is_timing(pairing.precedence.order.nodes, run.times)

  runs_keep_causes(trace, pairing.delivery, pairing.pools, pairing.precedence.order.nodes, run)
}

pub proof fn precedence_is_exact(pairing: Pairing, trace: Trace, first: Size, second: Size) {
  require pairing.is_of(trace), first < trace.steps.size, second < trace.steps.size, first != second
  claim leads_to(pairing.precedence.order, first, second)
    == must_precede(trace, pairing.delivery, first, second)

  spec order = pairing.precedence.order
  if leads_to(order, first, second) {
    prove every run: Run {
      if run.explains(trace, pairing.delivery) { run.times[first] < run.times[second] }
    } by {
      runs_keep_precedence(pairing, trace, run)

      // Each link of the chain goes forward in the run's time.
      precedence.leads_forward_in_time(order, run.times, first, second)
    }
  } else {
    causes_explain(trace, pairing.delivery, pairing.pools, order.nodes, delaying(order, first))
  }
}
