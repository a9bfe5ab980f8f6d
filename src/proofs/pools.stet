// The steps from an exchange's pools to what they mean for the whole trace.
part of pools

// Whether it has just the sends and receipts of this message among the first `end` steps, in order.
spec fn Exchange.is_of(self, steps: [Step], end: Int, message: Message) -> Bool {
  require 0 <= end <= steps.size

  @is_in_order()
    and @sends.size == steps[..end].count(step => step.action.is_send_of(message))
    and (every send in @sends {
      send.0 < end and steps[send.0].action == :send(message, send.1)
    })
    and (every receipt in @receipts {
      receipt.0 < end and steps[receipt.0].action == :receive(message, receipt.1)
    })
    and every event in 0..end {
      match steps[event].action {
        :send(other, _) => other != message or any send in @sends { send.0 == event }
        :receive(other, _) => other != message or any receipt in @receipts { receipt.0 == event }
        :note => true
      }
    }
}

spec fn Exchange.is_in_order(self) -> Bool {
  (every later in 0..@sends.size {
    every earlier in 0..later { @sends[earlier].0 < @sends[later].0 }
  })
    and every later in 0..@receipts.size {
      every earlier in 0..later { @receipts[earlier].0 < @receipts[later].0 }
    }
}

spec fn naming(receipts: [(Size, Attempt?)], attempt: Attempt?) -> [Size] {
  receipts.filter(receipt => receipt.1 == attempt).map(receipt => receipt.0)
}

// Whether this is the pool of the receipts that name this attempt, or that name none.
spec fn Exchange.has_pool(self, pool: Pool, attempt: Attempt?, delivery: Delivery) -> Bool {
  pool.receipts == naming(@receipts, attempt)
    and match pool.sharing {
      :exclusive => delivery is :at_most_once and pool.receipts.size <= pool.sends.size
      :common => delivery is :repeatable
      :open(after) => after == @last_send_up_to(attempt else 1)
    }
    and match attempt {
      some(number) => (delivery is :repeatable or pool.receipts.size == 1)
        and if pool.sharing is :open(_) {
          pool.sends.size == 0 and every send in @sends { send.1 != number }
        } else {
          pool.sends.size == 1
            and any send in @sends { send.0 == pool.sends[0] and send.1 == number }
        }
      none => (pool.sharing is :open(_)) == @lacks_sends() and @has_free_sends(pool.sends, delivery)
    }
}

spec fn Exchange.has_free_sends(self, sends: [Size], delivery: Delivery) -> Bool {
  (not @is_in_order() or is_rising(sends))
    and (every event in sends {
      any send in @sends { send.0 == event and @is_free(send.1, delivery) }
    })
    and every send in @sends {
      if @is_free(send.1, delivery) { sends.has(send.0) }
    }
}

spec fn Exchange.is_free(self, attempt: Attempt, delivery: Delivery) -> Bool {
  delivery is :repeatable or every receipt in @receipts { receipt.1 != attempt }
}

proof fn pools_are_right(
  trace: Trace,
  delivery: Delivery,
  message: Message,
  exchange: Exchange,
  pools: [Pool],
) {
  require trace.is_well_formed(), exchange.is_of(trace.steps, trace.steps.size, message)
  require every pool in pools {
    any attempt: Attempt? { exchange.has_pool(pool, attempt, delivery) }
  }

  claim every pool in pools { pool.is_right(trace, delivery) }

  prove every pool in pools {
    every attempt: Attempt? {
      if exchange.has_pool(pool, attempt, delivery) { pool.is_right(trace, delivery) }
    }
  } by {
    pool_is_right(trace, delivery, message, exchange, pool, attempt)
  }
}

proof fn pool_is_right(
  trace: Trace,
  delivery: Delivery,
  message: Message,
  exchange: Exchange,
  pool: Pool,
  attempt: Attempt?,
) {
  require trace.is_well_formed(), exchange.is_of(trace.steps, trace.steps.size, message)
  require exchange.has_pool(pool, attempt, delivery)
  claim pool.is_right(trace, delivery)

  prove is_rising(pool.receipts)
  prove every receipt in pool.receipts {
    receipt < trace.steps.size and trace.steps[receipt].action == :receive(message, attempt)
  }

  prove every event, step in trace.steps {
    if step.action == :receive(message, attempt) { pool.receipts.has(event) }
  }

  prove every receipt in pool.receipts { (pool.sharing is :open(_)) == lacks_send(trace, receipt) }

  prove every receipt in pool.receipts {
    every send in 0..trace.steps.size {
      if is_available(trace, delivery, send, receipt) { pool.sends.has(send) }
    }
  }
}
