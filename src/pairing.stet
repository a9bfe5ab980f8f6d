// Pairs receipts with sends. An *explanation* gives each receipt a send from its pool, such that no
// event causes itself. This module finds what's true in all explanations, and what's true in some.
part proofs/causes, proofs/origins

import ./pools { Delivery, Pool, are_right, is_pooled }
import ./precedence { Precedence, is_one_machine_in_order, leads_to }
import ./runs { Run, can_be_explained, must_arrive, must_precede }
import ./schedule { Deadlock, Node, Schedule, is_timing }
import ./trace { Trace }

// Whether a send has a logged receipt. If it has none, reasons.stet says why.
pub type Fate =
  | delivered   // in every explanation
  | uncertain   // in some
  | unreceived  // in none

// The sends that a receipt could come from are those at `first..end` in its pool. Many retries
// could each have many receipts, so they aren't copied out.
data Origin { pool: Size, first: Size, end: Size }

pub type Pairing {
  pub readonly delivery: Delivery,
  pub readonly precedence: Precedence,
  pools: List<Pool>,
  origins: Map<Size, Origin> = Map(),
  fates: Map<Size, Fate> = Map(),
}

// What a pairing holds, for the proofs in rules.stet to build on.
pub spec fn Pairing.is_of(self, trace: Trace) -> Bool {
  trace.is_well_formed()
    and are_right(@pools, trace, @delivery)
    and are_nodes_of(@precedence.order.nodes, trace, @pools)
    and (every receipt in 0..trace.steps.size {
      if trace.is_receipt(receipt) { @is_paired(receipt) }
    })
    and @has_real_deliveries(trace)
}

// The same as `candidates`, but with a value for any event.
pub spec fn Pairing.sends_for(self, receipt: Int) -> [Size] {
  origin = @origins.get(receipt) else return []
  pool = @pools.get(origin.pool) else return []
  if origin.first <= origin.end <= pool.sends.size {
    pool.sends[origin.first..origin.end]
  } else {
    []
  }
}

pub spec fn Pairing.is_open(self, receipt: Int) -> Bool {
  @origins.get(receipt) is some(origin)
    and @pools.get(origin.pool) is some(pool)
    and pool.sharing is :open(_)
}

// If the logs can't be explained by single deliveries, this allows repeated ones. It fails with a
// Deadlock if they can't be explained at all.
pub fn Pairing.of(trace: Trace, assumed: Delivery) -> Pairing {
  claim if succeeds and trace.is_well_formed() { result.is_of(trace) }
  claim if succeeds and assumed is :repeatable { result.delivery is :repeatable }

  // Logs are refused only if nothing explains them.
  claim if fails and trace.is_well_formed() { not can_be_explained(trace, :repeatable) }

  if assumed is :at_most_once and Pairing.without_repeats(trace) is some(pairing) { return pairing }

  found = pools.of(trace, :repeatable) else panic("any number of receipts can be repeats")
  Pairing.from_pools(trace, found, :repeatable)
}

fn Pairing.without_repeats(trace: Trace) -> Pairing? {
  claim if trace.is_well_formed() and result is some(pairing) { pairing.is_of(trace) }

  found = try pools.of(trace, :at_most_once)
  Pairing.from_pools(trace, found, :at_most_once) catch Deadlock { .. } { return none }
}

fn Pairing.from_pools(trace: Trace, found: [Pool], delivery: Delivery) -> Pairing {
  spec is_sound = trace.is_well_formed() and are_right(found, trace, delivery)
  claim if succeeds { result.delivery == delivery }
  claim if succeeds and is_sound { result.is_of(trace) }
  claim if fails and is_sound { not can_be_explained(trace, delivery) }

  nodes = nodes_of(trace, found)
  prove every deadlock: Deadlock {
    if is_sound and deadlock.is_circle_of(nodes) { not can_be_explained(trace, delivery) }
  } by {
    circle_has_no_run(trace, delivery, found, nodes, deadlock)
  }

  precedence = Precedence.of(Schedule.by_cause(nodes), trace.machines.size)
  var pairing = Pairing { delivery, precedence, pools: found }
  for event, step in trace.steps {
    if step.action is :send(_, _) { pairing.fates[event] = :unreceived }
  }

  for index, pool in found {
    invariant if is_sound {
      every done in found[..index] {
        every receipt in done.receipts { pairing.is_paired(receipt) }
      }
    }

    invariant if is_sound { pairing.has_real_deliveries(trace) }

    spec before = pairing
    proof if is_sound {
      pool_is_in_order(trace, delivery, pool, pairing.precedence.order)
    }

    pairing.pair(index, pool)
    proof if is_sound { deliveries_stay_real(trace, before, pairing, pool) }
  }

  pairing
}

fn nodes_of(trace: Trace, found: [Pool]) -> List<Node> {
  claim are_nodes_of(result, trace, found)

  var nodes = trace.steps.map(step => Node { machine: step.machine })
  for done, pool in found {
    for index, receipt in pool.receipts {
      invariant every event, node in nodes {
        node.machine == trace.steps[event].machine
          and (has_cause(found, event, node.cause)
            or (node.cause is none
              and not is_pooled(found[..done], event)
              and not pool.receipts[..index].has(event)))
      }

      nodes[receipt].cause = pool.cause(index)
    }
  }

  nodes
}

fn Pairing.pair(edit self, pool_index: Size, pool: Pool) {
  spec is_sound =
    (old @pools).get(pool_index) == pool and is_in_order(pool, (old @precedence).order)
  claim @delivery == old @delivery, @pools == old @pools, @precedence == old @precedence
  claim if is_sound {
    every receipt in pool.receipts { @is_paired(receipt) }
  }

  claim every receipt in 0..@precedence.order.nodes.size {
    if is_sound and (old self).is_paired(receipt) { @is_paired(receipt) }
  }

  claim if is_sound {
    every send, fate in @fates {
      if fate is :delivered {
        (old @fates).get(send) == :delivered or is_sure_to_arrive(@precedence.order, pool, send)
      }
    }
  }

  // How many of the sends could have left before each receipt. The rest are consequences of it.
  reaches = pool.receipts.map(receipt => @precedence.count_not_after(pool.sends, receipt))
  last_reach = reaches.last() else return
  prove if is_sound { are_reaches(@precedence.order, pool, reaches) }
  proof if is_sound { reaches_rise(@precedence.order, pool, reaches) }

  used = used_up(reaches)
  for index, receipt in pool.receipts {
    invariant every other, origin in old @origins {
      @origins.get(other) == origin or pool.receipts[..index].has(other)
    }

    invariant if is_sound {
      every done in pool.receipts[..index] {
        @origins.get(done) is some(origin)
          and origin.pool == pool_index
          and origin.end <= last_reach
          and is_origin(@precedence.order, pool, done, origin)
      }
    }

    first = if pool.sharing is :exclusive { used[index] } else { 0 }
    @origins[receipt] = Origin { pool: pool_index, first, end: reaches[index] }
  }

  // How many of the first sends are sure to have arrived.
  delivered = match pool.sharing {
    :exclusive => used[reaches.size]
    :common => if reaches[0] == 1 { 1 } else { 0 }
    :open(_) => 0
  }

  // When attempts can repeat, a send may be in a second pool, which mustn't undo its delivery.
  for index, send in pool.sends[..last_reach] {
    invariant every done in pool.sends[..index] { may_arrive(@fates, done) }
    invariant every other, _ in old @fates {
      if may_arrive(old @fates, other) { may_arrive(@fates, other) }
    }

    invariant if is_sound {
      every other, fate in @fates {
        if fate is :delivered {
          (old @fates).get(other) == :delivered or is_sure_to_arrive(@precedence.order, pool, other)
        }
      }
    }

    if @fate(send) is not :delivered {
      @fates[send] = if index < delivered { :delivered } else { :uncertain }
    }
  }
}

// For each count of receipts, from 0, how many of the first sends they're sure to have taken. If
// the first three receipts can only reach three sends, those are taken, whichever way round.
fn used_up(reaches: [Size]) -> List<Size> {
  claim result.size == reaches.size + 1
  claim every count, taken in result {
    taken <= count and (taken == 0 or reaches[taken - 1] == taken)
  }

  var used: List<Size> = [0]
  for index, count in reaches {
    used.push(if count == index + 1 { count } else { used[index] })
  }

  used
}

pub fn Pairing.fate(self, send: Size) -> Fate { @fates.get(send) else panic("only a send has one") }

fn Pairing.origin(self, receipt: Size) -> Origin {
  @origins.get(receipt) else panic("only a receipt has one")
}

// The logged sends that the receipt comes from in some explanation, in the order they were made.
pub fn Pairing.candidates(self, receipt: Size) -> [Size] {
  claim result == @sends_for(receipt)

  origin = @origin(receipt)
  @pools[origin.pool].sends[origin.first..origin.end]
}

// Whether the receipt could come from a send that's in none of the logs.
pub fn Pairing.may_be_unlogged(self, receipt: Size) -> Bool {
  claim result == @is_open(receipt)

  @pools[@origin(receipt).pool].sharing is :open(_)
}

// All the receipts that could come from a send that's in none of the logs.
pub fn Pairing.open_receipts(self) -> Set<Size> { pools.open_receipts(@pools) }

pub fn Pairing.is_ambiguous(self, receipt: Size) -> Bool {
  @candidates(receipt).size > if @may_be_unlogged(receipt) { 0 } else { 1 }
}
