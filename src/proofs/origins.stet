// A receipt's candidates have its send in every explanation, and a send's fate is true of them all.
part of pairing

// A send that some receipt can reach isn't called unreceived.
spec fn Pairing.is_paired(self, receipt: Int) -> Bool {
  @origins.get(receipt) is some(origin)
    and @pools.get(origin.pool) is some(pool)
    and is_origin(@precedence.order, pool, receipt, origin)
    and every index in 0..origin.end { may_arrive(@fates, pool.sends[index]) }
}

spec fn may_arrive(fates: Map<Size, Fate>, send: Size) -> Bool {
  fates.get(send) is some(:delivered | :uncertain)
}

spec fn is_origin(order: Schedule, pool: Pool, receipt: Int, origin: Origin) -> Bool {
  is_reach(order, pool, receipt, origin.end) and any index, other in pool.receipts {
    other == receipt and origin.first <= index and is_used_up(order, pool, origin.first)
  }
}

// Whether just the pool's first `count` sends could have left before the receipt.
spec fn is_reach(order: Schedule, pool: Pool, receipt: Int, count: Int) -> Bool {
  0 <= count <= pool.sends.size
    and every index, send in pool.sends { (index < count) == not leads_to(order, receipt, send) }
}

spec fn are_reaches(order: Schedule, pool: Pool, reaches: [Size]) -> Bool {
  reaches.size == pool.receipts.size
    and every index, receipt in pool.receipts { is_reach(order, pool, receipt, reaches[index]) }
}

// Whether the first `count` receipts need a send each, and can reach only that many.
spec fn is_used_up(order: Schedule, pool: Pool, count: Int) -> Bool {
  count == 0
    or (pool.sharing is :exclusive
      and 0 < count <= pool.receipts.size
      and is_reach(order, pool, pool.receipts[count - 1], count))
}

spec fn is_sure_to_arrive(order: Schedule, pool: Pool, send: Size) -> Bool {
  any index, other in pool.sends {
    other == send and match pool.sharing {
      :exclusive => any count: Size { index < count and is_used_up(order, pool, count) }
      :common =>
        index == 0 and pool.receipts.size > 0 and is_reach(order, pool, pool.receipts[0], 1)
      :open(_) => false
    }
  }
}

spec fn Pairing.has_real_deliveries(self, trace: Trace) -> Bool {
  every send, fate in @fates {
    if fate is :delivered { must_arrive(trace, @delivery, send) }
  }
}

spec fn is_in_order(pool: Pool, order: Schedule) -> Bool {
  pool.receipts.size == 0
    or (is_one_machine_in_order(order, pool.sends)
      and is_one_machine_in_order(order, pool.receipts))
}

proof fn pool_is_in_order(trace: Trace, delivery: Delivery, pool: Pool, order: Schedule) {
  require trace.is_well_formed(), pool.is_right(trace, delivery), has_machines(order.nodes, trace)
  claim is_in_order(pool, order)
}

// What follows from a later receipt follows from an earlier one too.
proof fn reaches_rise(order: Schedule, pool: Pool, reaches: [Size]) {
  require is_in_order(pool, order), are_reaches(order, pool, reaches)
  claim every later in 0..reaches.size {
    every earlier in 0..later { reaches[earlier] <= reaches[later] }
  }

  prove every later in 0..reaches.size {
    every earlier in 0..later { reaches[earlier] <= reaches[later] }
  } by {
    if reaches[later] < pool.sends.size {
      precedence.leads_on(
        order,
        pool.receipts[earlier],
        pool.receipts[earlier],
        pool.receipts[later],
      )
      precedence.leads_through(
        order,
        pool.receipts[earlier],
        pool.receipts[later],
        pool.sends[reaches[later]],
      )
    }
  }
}

// A receipt, and each one before it, comes from a send within its reach.
proof fn choices_are_in_reach(order: Schedule, pool: Pool, run: Run, index: Int, count: Int) {
  require is_used_by(pool, run), is_timing(order.nodes, run.times)
  require 0 <= index < pool.receipts.size, is_reach(order, pool, pool.receipts[index], count)
  claim every earlier in 0..=index {
    every at, send in pool.sends {
      if run.sources[pool.receipts[earlier]] == send { at < count }
    }
  }

  prove every at, send in pool.sends {
    if at >= count { run.times[pool.receipts[index]] <= run.times[send] }
  } by {
    precedence.leads_forward_in_time(order, run.times, pool.receipts[index], send)
  }
}

proof fn used_up_sends_are_taken(order: Schedule, pool: Pool, run: Run, count: Int) {
  require is_used_by(pool, run), is_timing(order.nodes, run.times)
  require is_used_up(order, pool, count), count > 0
  claim every at in 0..count {
    any index in 0..count { run.sources[pool.receipts[index]] == pool.sends[at] }
  }

  choices_are_in_reach(order, pool, run, count - 1, count)
  pigeonhole_in_range(choices(pool, run)[..count], chosen => chosen, 0, count)
}

proof fn sure_sends_arrive(order: Schedule, pool: Pool, run: Run, send: Size) {
  require is_used_by(pool, run),
    is_timing(order.nodes, run.times),
    is_sure_to_arrive(order, pool, send)
  claim run.delivers(send)

  if pool.sharing is :common { choices_are_in_reach(order, pool, run, 0, 1) }
  prove every count: Size {
    if count > 0 and is_used_up(order, pool, count) {
      every at in 0..count { run.delivers(pool.sends[at]) }
    }
  } by {
    used_up_sends_are_taken(order, pool, run, count)
  }
}

proof fn deliveries_stay_real(trace: Trace, before: Pairing, after: Pairing, pool: Pool) {
  spec order = after.precedence.order

  require trace.is_well_formed(),
    are_right(after.pools, trace, after.delivery),
    after.pools.has(pool)
  require are_nodes_of(order.nodes, trace, after.pools),
    before.delivery == after.delivery,
    before.has_real_deliveries(trace)
  require every send, fate in after.fates {
    if fate is :delivered {
      before.fates.get(send) == :delivered or is_sure_to_arrive(order, pool, send)
    }
  }

  claim after.has_real_deliveries(trace)

  prove every send, _ in after.fates {
    every run: Run {
      if is_sure_to_arrive(order, pool, send) and run.explains(trace, after.delivery) {
        run.delivers(send)
      }
    }
  } by {
    runs_use_pools(trace, after.delivery, pool, run)
    runs_keep_causes(trace, after.delivery, after.pools, order.nodes, run)
    sure_sends_arrive(order, pool, run, send)
  }
}

pub proof fn source_is_a_candidate(pairing: Pairing, trace: Trace, run: Run, receipt: Size) {
  require pairing.is_of(trace), run.explains(trace, pairing.delivery), trace.is_receipt(receipt)
  claim match run.sources[receipt] {
    some(send) => pairing.sends_for(receipt).has(send)
      and pairing.fates.get(send) is some(:delivered | :uncertain)
    none => pairing.is_open(receipt)
  }

  spec origin = pairing.origins[receipt]
  spec pool = pairing.pools[origin.pool]
  spec order = pairing.precedence.order
  runs_use_pools(trace, pairing.delivery, pool, run)
  runs_keep_precedence(pairing, trace, run)
  prove every index, other in pool.receipts {
    if other == receipt and origin.first <= index {
      every at, send in pool.sends {
        if run.sources[receipt] == send { origin.first <= at < origin.end }
      }
    }
  } by {
    choices_are_in_reach(order, pool, run, index, origin.end)
    if origin.first > 0 { used_up_sends_are_taken(order, pool, run, origin.first) }
  }
}

pub proof fn cause_is_a_candidate(pairing: Pairing, trace: Trace, receipt: Size) {
  require pairing.is_of(trace), trace.is_receipt(receipt)

  spec order = pairing.precedence.order
  claim pairing.is_open(receipt)
    or (order.nodes[receipt].cause is some(send) and pairing.sends_for(receipt).has(send))

  causes_explain(trace, pairing.delivery, pairing.pools, order.nodes, order.rows)
  source_is_a_candidate(pairing, trace, run_of(trace, order.nodes, order.rows), receipt)
}

pub proof fn candidates_are_in_order(pairing: Pairing, trace: Trace, receipt: Size) {
  require pairing.is_of(trace), trace.is_receipt(receipt)
  claim is_one_machine_in_order(pairing.precedence.order, pairing.sends_for(receipt))

  pool_is_in_order(
    trace,
    pairing.delivery,
    pairing.pools[pairing.origins[receipt].pool],
    pairing.precedence.order,
  )
}
