// Hands out each short part along the queue, to find the orders that have to wait for it.
part of demand

// How many of an order's own share of a part haven't come by its day.
pub data Lack { part: Text, quantity: Int }

pub data HeldUpOrder {
  id: Text,
  day: Day,
  lacking: List<Lack>,  // In order of name.
  ready_day: Day?,      // The first open day on which it has them all, if there is one.
}

// How many of a part an order needs, together with every order ahead of it.
spec fn Plant.needed_through(self, id: Text, order: Order, part: Text) -> Int {
  @orders.entry_list().sum(entry => if is_ahead(order.day, id, entry.value.day, entry.key) {
    0
  } else {
    @share(entry.value, part)
  })
}

// How many of an order's own share of a part haven't come by some day.
spec fn Plant.lack(self, id: Text, order: Order, part: Text, day: Day) -> Int {
  known = @supplies.get(part) else return 0
  max(0, min(@share(order, part), @needed_through(id, order, part) - known.delivered(day)))
}

spec fn Plant.has_all(self, id: Text, order: Order, day: Day) -> Bool {
  every part: Text { @lack(id, order, part, day) == 0 }
}

spec fn HeldUpOrder.is_ready_by(self, day: Day) -> Bool {
  @ready_day is some(ready) and ready <= day
}

// Says whether this has just the parts that an order lacks, and is ready by just those open days on
// which it has them all.
spec fn Plant.is_held_up(self, held: HeldUpOrder) -> Bool {
  order = @orders.get(held.id) else return false
  held.day == order.day
    and held.lacking.size > 0
    and (every lack in held.lacking {
      lack.quantity == @lack(held.id, order, lack.part, order.day) > 0
    })
    and (every part: Text {
      @lack(held.id, order, part, order.day) == 0 or any lack in held.lacking { lack.part == part }
    })
    and (every j, b in held.lacking {
      every i, a in held.lacking { i >= j or a.part < b.part }
    })
    and every day: Day {
      @closed.has(day) or held.is_ready_by(day) == @has_all(held.id, order, day)
    }
}

// Says whether these are just the held-up orders in the range, in the queue's order.
spec fn Plant.are_held_up(self, orders: [HeldUpOrder], first: Day, last: Day) -> Bool {
  (every held in orders { @is_held_up(held) and first <= held.day <= last })
    and (every id, order in @orders {
      if first <= order.day <= last and not @has_all(id, order, order.day) {
        any held in orders { held.id == id }
      }
    })
    and every j, b in orders {
      every i, a in orders { i >= j or is_ahead(a.day, a.id, b.day, b.id) }
    }
}

// Lists the orders from the first day to the last that need a part that comes too late, by day and
// then by id. Each keeps its place in the queue for all its parts, even if it's never ready.
pub fn Plant.held_up_orders(self, first: Day, last: Day) -> List<HeldUpOrder> {
  claim @are_held_up(result, first, last)
  claim every held in result {
    if held.ready_day is some(day) { not @closed.has(day) }
  }

  // A part can only hold an order up on a day when it's short.
  short = @shortages_by_part(first, last)
  spec parts = short.map(shortage => shortage.part)
  proof only_short_parts_are_lacking(self, parts, first, last)
  if short.is_empty() { return [] }

  queue = @queue(first, last)
  totals = @demand_between(Int.min_value(), last).parts
  var orders =
    queue.map(it => HeldUpOrder { id: it.id, day: it.day, lacking: [], ready_day: it.day })
  for next, shortage in short {
    invariant @have_waited(orders, queue, parts[..next])

    // No order lacks a part before its first short day, so the queue is only read from there on.
    part = shortage.part
    start = queue.partition_point(queued => queued.day < shortage.first_day)
    uses = @uses_of(part) else panic("a rule names each part that's short")
    quantities = @quantities(uses, queue[start..])
    prove @is_queue(queue[start..], shortage.first_day, last)
    prove @are_shares(quantities, queue[start..], part)
    prove every at in 0..quantities.size {
      quantities[at] >= 0 and @orders.has(queue[start + at].id)
    }

    spec earlier = orders
    hand_out(part, @supplies[part], totals[part], quantities, edit orders[start..])
    prove every at, held in orders { @has_waited(held, queue[at], parts[..next + 1]) } by {
      if at < start {
        has_part_before_shortage(self, held, queue[at], parts[..next + 1])
      } else {
        needed_up_to(self, queue[start..], quantities, part, shortage.first_day, last, at - start)
        waits_for_one_more(self, held, earlier[at], queue[at], parts[..next + 1])
      }
    }
  }

  prove every at, held in orders {
    @is_settled(held) and held.id == queue[at].id and held.day == queue[at].day
  } by {
    has_waited_for_all(self, held, queue[at], parts)
  }

  spec all = orders
  orders.retain(order => not order.lacking.is_empty())
  proof lists_the_held_up(self, orders, all, queue, first, last)
  spec unskipped = orders
  @skip_closed_days(edit orders)
  proof skipping_keeps_held_up(self, orders, unskipped, first, last)
  orders
}

// Parts can come on a closed day, but an order can't be moved there.
fn Plant.skip_closed_days(self, edit orders: [HeldUpOrder]) {
  claim every at, order in orders { has_skipped(order, (old orders)[at], @closed) }

  next_open = next_open_days(@closed)
  for edit order in orders {
    if order.ready_day is some(day) and @closed.has(day) { order.ready_day = next_open[day] }
  }
}

fn Plant.shortages_by_part(self, first: Day, last: Day) -> List<Shortage> {
  claim every shortage in result { @is_shortage(shortage, first, last) }
  claim every part: Text {
    @is_never_short(part, first, last) or any shortage in result { shortage.part == part }
  }

  claim every j in 0..result.size {
    every i in 0..j { result[i].part < result[j].part }
  }

  @shortages(first, last).sorted_by(shortage => shortage.part[..])
}

// `total` is what these orders need, together with all those ahead of them in the queue.
fn hand_out(part: Str, supply: Supply, total: Int, quantities: [Int], edit orders: [HeldUpOrder]) {
  require quantities.size == orders.size
  proved require every quantity in quantities { quantity >= 0 }
  claim every at, order in orders {
    is_served(
      order,
      (old orders)[at],
      part,
      supply,
      quantities[at],
      total - quantities[at + 1..].sum(),
    )
  }

  var needed = total - quantities.sum()
  for at, quantity in quantities {
    invariant needed == total - quantities[at..].sum()

    if quantity == 0 { continue }
    needed += quantity
    shortfall = needed - supply.total_by(orders[at].day)
    if shortfall > 0 {
      orders[at].wait_for(part, min(quantity, shortfall), supply.day_covering(needed))
    }
  }
}

fn HeldUpOrder.wait_for(edit self, part: Str, quantity: Int, arrival: Day?) {
  @lacking.push(Lack { part, quantity })
  @ready_day = if @ready_day is some(ready) and arrival is some(day) {
    max(ready, day)
  } else {
    none
  }
}
