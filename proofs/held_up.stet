part of demand

// Says whether an order has been told of one more part, of which it needs `quantity`. With the
// orders ahead of it, it needs `needed`.
spec fn is_served(
  now: HeldUpOrder,
  was: HeldUpOrder,
  part: Text,
  known: Supply,
  quantity: Int,
  needed: Int,
) -> Bool {
  lacking = min(quantity, needed - known.delivered(was.day))
  if lacking <= 0 { return now == was }
  now.id == was.id
    and now.day == was.day
    and now.lacking.size == was.lacking.size + 1
    and was.lacking.is_prefix_of(now.lacking)
    and now.lacking[was.lacking.size].part == part
    and now.lacking[was.lacking.size].quantity == lacking
    and every day: Day {
      now.is_ready_by(day) == (was.is_ready_by(day) and known.delivered(day) >= needed)
    }
}

// Says whether an order is described as if these were the only parts.
spec fn Plant.has_waited(self, held: HeldUpOrder, queued: Queued, parts: [Text]) -> Bool {
  order = @orders.get(held.id) else return false
  held.id == queued.id
    and held.day == order.day
    and (every lack in held.lacking {
      parts.has(lack.part) and lack.quantity == @lack(held.id, order, lack.part, order.day) > 0
    })
    and (every part in parts {
      @lack(held.id, order, part, order.day) == 0 or any lack in held.lacking { lack.part == part }
    })
    and (every j, b in held.lacking {
      every i, a in held.lacking { i >= j or a.part < b.part }
    })
    and every day: Day {
      held.is_ready_by(day)
        == (order.day <= day and every part in parts { @lack(held.id, order, part, day) == 0 })
    }
}

spec fn Plant.have_waited(self, orders: [HeldUpOrder], queue: [Queued], parts: [Text]) -> Bool {
  orders.size == queue.size and every at, held in orders { @has_waited(held, queue[at], parts) }
}

spec fn Plant.is_settled(self, held: HeldUpOrder) -> Bool {
  order = @orders.get(held.id) else return false
  if held.lacking.is_empty() { @has_all(held.id, order, order.day) } else { @is_held_up(held) }
}

proof fn lack_shrinks(plant: Plant, id: Text, order: Order, part: Text, day: Day, later: Day) {
  claim if day <= later {
    plant.lack(id, order, part, later) <= plant.lack(id, order, part, day)
  }
}

proof fn lack_is_shortfall(plant: Plant, id: Text, order: Order, part: Text) {
  claim plant.lack(id, order, part, order.day) == 0 or plant.shortfall(part, order.day) > 0

  prove plant.needed_through(id, order, part)
    <= plant.needed(:part(part), Int.min_value(), order.day)
}

proof fn only_short_parts_are_lacking(plant: Plant, parts: [Text], first: Day, last: Day) {
  require every part: Text { parts.has(part) or plant.is_never_short(part, first, last) }
  claim every id, order in plant.orders {
    every part: Text {
      if first <= order.day <= last and not parts.has(part) {
        plant.lack(id, order, part, order.day) == 0
      }
    }
  } by {
    lack_is_shortfall(plant, id, order, part)
  }
}

// Taking away what the later orders need leaves what an order and those ahead of it do.
proof fn needed_up_to(
  plant: Plant,
  queue: [Queued],
  quantities: [Int],
  part: Text,
  first: Day,
  last: Day,
  at: Int,
) {
  require plant.is_queue(queue, first, last),
    plant.are_shares(quantities, queue, part),
    0 <= at < queue.size
  claim plant.needed(:part(part), Int.min_value(), last) - quantities[at + 1..].sum()
    == plant.needed_through(queue[at].id, plant.orders[queue[at].id], part)

  own = queue[at]
  sum_of_queued(
    plant,
    queue[at + 1..],
    quantities[at + 1..],
    part,
    (day, id) => is_ahead(own.day, own.id, day, id) and day <= last,
  )
}

proof fn waits_for_one_more(
  plant: Plant,
  now: HeldUpOrder,
  was: HeldUpOrder,
  queued: Queued,
  parts: [Text],
) {
  require parts.size > 0 and plant.has_waited(was, queued, parts[..parts.size - 1])
  require every i in 0..parts.size - 1 { parts[i] < parts[parts.size - 1] }
  require parts.last() is some(part)
    and plant.supplies.get(part) is some(known)
    and plant.orders.get(queued.id) is some(order)
    and is_served(
      now,
      was,
      part,
      known,
      plant.share(order, part),
      plant.needed_through(queued.id, order, part),
    )
  claim plant.has_waited(now, queued, parts)

  added = parts[parts.size - 1]
  own = plant.orders[queued.id]
  prove every day: Day {
    now.is_ready_by(day) == (was.is_ready_by(day) and plant.lack(queued.id, own, added, day) == 0)
  }
}

// An order doesn't wait for a part that isn't short on its day.
proof fn has_part_before_shortage(plant: Plant, held: HeldUpOrder, queued: Queued, parts: [Text]) {
  require parts.size > 0 and plant.has_waited(held, queued, parts[..parts.size - 1])
  require plant.shortfall(parts[parts.size - 1], held.day) <= 0
  claim plant.has_waited(held, queued, parts)

  added = parts[parts.size - 1]
  own = plant.orders[held.id]
  lack_is_shortfall(plant, held.id, own, added)

  // It lacks none on its own day, and later days only bring more.
  prove every day: Day { day < own.day or plant.lack(held.id, own, added, day) == 0 } by {
    lack_shrinks(plant, held.id, own, added, own.day, day)
  }
}

proof fn has_waited_for_all(plant: Plant, held: HeldUpOrder, queued: Queued, parts: [Text]) {
  require plant.has_waited(held, queued, parts)
  require every part: Text {
    parts.has(part) or plant.lack(held.id, plant.orders[held.id], part, held.day) == 0
  }

  claim plant.is_settled(held)

  order = plant.orders[held.id]
  if held.lacking.first() is some(lack) {
    prove every day: Day { held.is_ready_by(day) == plant.has_all(held.id, order, day) } by {
      lack_shrinks(plant, held.id, order, lack.part, day, order.day)
      prove every part: Text {
        parts.has(part) or day < order.day or plant.lack(held.id, order, part, day) == 0
      }
    }
  }
}

proof fn lists_the_held_up(
  plant: Plant,
  orders: [HeldUpOrder],
  all: [HeldUpOrder],
  queue: [Queued],
  first: Day,
  last: Day,
) {
  require plant.is_queue(queue, first, last), all.size == queue.size
  require every at, held in all {
    plant.is_settled(held) and held.id == queue[at].id and held.day == queue[at].day
  }

  require identical(orders, all.filter(order => not order.lacking.is_empty()))
  claim plant.are_held_up(orders, first, last)

  prove every j, b in all {
    every i, a in all { i >= j or is_ahead(a.day, a.id, b.day, b.id) }
  }

  prove every j, b in orders {
    every i, a in orders { i >= j or is_ahead(a.day, a.id, b.day, b.id) }
  }
}

// Says whether the only change is that the ready day has become the first open one from then on.
spec fn has_skipped(now: HeldUpOrder, was: HeldUpOrder, closed: Set<Day>) -> Bool {
  now == HeldUpOrder { ..was, ready_day: now.ready_day }
    and if was.ready_day is some(day) {
      is_first_open(now.ready_day, day, closed)
    } else {
      now.ready_day is none
    }
}

proof fn skipping_keeps_held_up(
  plant: Plant,
  orders: [HeldUpOrder],
  unskipped: [HeldUpOrder],
  first: Day,
  last: Day,
) {
  require plant.are_held_up(unskipped, first, last), orders.size == unskipped.size
  require every at, held in orders { has_skipped(held, unskipped[at], plant.closed) }
  claim plant.are_held_up(orders, first, last)
}
