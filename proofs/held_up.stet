part of demand

// Says whether these are the range's shortages, in order of part.
spec fn Plant.are_short_parts(self, short: [Shortage], first: Day, last: Day) -> Bool {
  (every shortage in short { @is_shortage(shortage, first, last) })
    and (every part: Text { @is_never_short(part, first, last) or is_among(part, short) })
    and is_rising_by(short, it => it.part)
}

spec fn is_among(part: Text, short: [Shortage]) -> Bool {
  any shortage in short { shortage.part == part }
}

spec fn Wait.has_parts_by(self, day: Day) -> Bool { @parts_day is some(first) and first <= day }

// Says whether there's one Wait for each order in the queue.
spec fn are_for(waits: [Wait], queue: [Queued]) -> Bool {
  waits.size == queue.size
    and every at, wait in waits { wait.id == queue[at].id and wait.day == queue[at].day }
}

// Says whether the only change is that the order lacks this many of one more part.
spec fn Wait.also_lacks(self, was: Wait, part: Text, quantity: Int) -> Bool {
  @id == was.id
    and @day == was.day
    and @lacking.size == was.lacking.size + 1
    and was.lacking.is_prefix_of(@lacking)
    and @lacking[was.lacking.size].part == part
    and @lacking[was.lacking.size].quantity == quantity
}

// Says whether an order has been told of one more part, of which it needs `quantity`. With the
// orders ahead of it, it needs `needed`.
spec fn is_noted(
  now: Wait,
  was: Wait,
  part: Text,
  known: Supply,
  quantity: Int,
  needed: Int,
) -> Bool {
  lacking = min(quantity, needed - known.delivered(was.day))
  if lacking <= 0 { return now == was }
  now.also_lacks(was, part, lacking) and every day: Day {
    now.has_parts_by(day) == (was.has_parts_by(day) and known.delivered(day) >= needed)
  }
}

spec fn are_noted(
  waits: [Wait],
  earlier: [Wait],
  part: Text,
  known: Supply,
  total: Int,
  quantities: [Int],
) -> Bool {
  waits.size == earlier.size == quantities.size and every at, wait in waits {
    is_noted(wait, earlier[at], part, known, quantities[at], total - quantities[at + 1..].sum())
  }
}

// The same as `is_noted`, with the quantities that evaluating every order separately gives.
spec fn Plant.is_served(self, now: Wait, was: Wait, part: Text) -> Bool {
  order = @orders.get(was.id) else return false
  lacking = @lack(was.id, order, part, order.day)
  if lacking == 0 { return now == was }
  now.also_lacks(was, part, lacking) and every day: Day {
    now.has_parts_by(day) == (was.has_parts_by(day) and @lack(was.id, order, part, day) == 0)
  }
}

// Says whether an order is described as if these were the only parts.
spec fn Plant.has_waited(self, wait: Wait, short: [Shortage]) -> Bool {
  order = @orders.get(wait.id) else return false
  wait.day == order.day
    and (every lack in wait.lacking {
      is_among(lack.part, short)
        and lack.quantity == @lack(wait.id, order, lack.part, order.day) > 0
    })
    and (every it in short {
      @lack(wait.id, order, it.part, order.day) == 0
        or any lack in wait.lacking { lack.part == it.part }
    })
    and is_rising_by(wait.lacking, it => it.part)
    and every day: Day {
      wait.has_parts_by(day)
        == (order.day <= day and every it in short { @lack(wait.id, order, it.part, day) == 0 })
    }
}

spec fn Plant.have_waited(self, waits: [Wait], queue: [Queued], short: [Shortage]) -> Bool {
  are_for(waits, queue) and every wait in waits { @has_waited(wait, short) }
}

// Says whether an order is described with every part taken into account.
spec fn Plant.is_complete(self, wait: Wait) -> Bool {
  order = @orders.get(wait.id) else return false
  wait.day == order.day
    and @are_lacks(wait.lacking, wait.id, order)
    and (wait.lacking.is_empty()
      or every day: Day { wait.has_parts_by(day) == @has_all(wait.id, order, day) })
}

// Says whether these describe just the orders in the range, in the queue's order.
spec fn Plant.are_waits(self, waits: [Wait], first: Day, last: Day) -> Bool {
  (every wait in waits { @is_complete(wait) and first <= wait.day <= last })
    and (every id, order in @orders {
      if first <= order.day <= last {
        any wait in waits { wait.id == id }
      }
    })
    and is_ordered(waits, (a, b) => is_ahead(a.day, a.id, b.day, b.id))
}

// Says whether this is the same order, and is ready on the first open day once its parts have come.
spec fn is_report_of(held: HeldUpOrder, wait: Wait, closed: Set<Day>) -> Bool {
  held.id == wait.id
    and held.day == wait.day
    and held.lacking == wait.lacking
    and if wait.parts_day is some(day) {
      is_first_open(held.ready_day, day, closed)
    } else {
      held.ready_day is none
    }
}

proof fn lack_shrinks(plant: Plant, id: Text, order: Order, part: Text, day: Day, later: Day) {
  claim if day <= later {
    plant.lack(id, order, part, later) <= plant.lack(id, order, part, day)
  }
}

proof fn lack_is_shortfall(plant: Plant, id: Text, order: Order, part: Text) {
  claim plant.lack(id, order, part, order.day) == 0 or plant.shortfall(part, order.day) > 0

  prove plant.needed_through(id, order, part)
    <= plant.needed(:part(part), Int.min_value(), order.day)
}

proof fn only_short_parts_are_lacking(plant: Plant, short: [Shortage], first: Day, last: Day) {
  require plant.are_short_parts(short, first, last)
  claim every id, order in plant.orders {
    every part: Text {
      if first <= order.day <= last and not is_among(part, short) {
        plant.lack(id, order, part, order.day) == 0
      }
    }
  } by {
    lack_is_shortfall(plant, id, order, part)
  }
}

// Taking away what the later orders need leaves what an order and those ahead of it do.
proof fn needed_up_to(
  plant: Plant,
  queue: [Queued],
  quantities: [Int],
  part: Text,
  first: Day,
  last: Day,
  at: Int,
) {
  require plant.is_queue(queue, first, last),
    plant.are_quantities(quantities, queue, part),
    0 <= at < queue.size
  claim plant.needed(:part(part), Int.min_value(), last) - quantities[at + 1..].sum()
    == plant.needed_through(queue[at].id, plant.orders[queue[at].id], part)

  own = queue[at]
  sum_of_queued(
    plant,
    queue[at + 1..],
    quantities[at + 1..],
    part,
    (day, id) => is_ahead(own.day, own.id, day, id) and day <= last,
  )
}

proof fn needs_from_shortage(
  plant: Plant,
  shortage: Shortage,
  queue: [Queued],
  start: Int,
  quantities: [Int],
  first: Day,
  last: Day,
) {
  require plant.is_queue(queue, first, last), first <= shortage.first_day, 0 <= start <= queue.size
  require every at, queued in queue { (at < start) == (queued.day < shortage.first_day) }
  require plant.are_quantities(quantities, queue[start..], shortage.part)
  claim plant.is_queue(queue[start..], shortage.first_day, last)
  claim every quantity in quantities { quantity >= 0 }
}

proof fn all_are_served(
  plant: Plant,
  shortage: Shortage,
  queue: [Queued],
  start: Int,
  quantities: [Int],
  waits: [Wait],
  earlier: [Wait],
  first: Day,
  last: Day,
) {
  require plant.is_shortage(shortage, first, last), plant.is_queue(queue, first, last)
  require are_for(earlier, queue), waits.size == queue.size, 0 <= start <= queue.size
  require every at in 0..start {
    queue[at].day < shortage.first_day and waits[at] == earlier[at]
  }

  require plant.is_queue(queue[start..], shortage.first_day, last)
  require plant.are_quantities(quantities, queue[start..], shortage.part)
  require plant.supplies.get(shortage.part) is some(known)
    and are_noted(
      waits[start..],
      earlier[start..],
      shortage.part,
      known,
      plant.needed(:part(shortage.part), Int.min_value(), last),
      quantities,
    )
  claim every at, wait in waits { plant.is_served(wait, earlier[at], shortage.part) } by {
    if at < start {
      lack_is_shortfall(plant, queue[at].id, plant.orders[queue[at].id], shortage.part)
    } else {
      needed_up_to(
        plant,
        queue[start..],
        quantities,
        shortage.part,
        shortage.first_day,
        last,
        at - start,
      )
    }
  }
}

proof fn wait_for_one_more(
  plant: Plant,
  waits: [Wait],
  earlier: [Wait],
  queue: [Queued],
  short: [Shortage],
) {
  require short.size > 0 and plant.have_waited(earlier, queue, short[..short.size - 1])
  require every i in 0..short.size - 1 { short[i].part < short[short.size - 1].part }
  require waits.size == earlier.size and every at, wait in waits {
    plant.is_served(wait, earlier[at], short[short.size - 1].part)
  }

  claim plant.have_waited(waits, queue, short)

  prove every at, wait in waits { plant.has_waited(wait, short) } by {
    waits_for_one_more(plant, wait, earlier[at], short)
  }
}

proof fn waits_for_one_more(plant: Plant, now: Wait, was: Wait, short: [Shortage]) {
  require short.size > 0 and plant.has_waited(was, short[..short.size - 1])
  require every i in 0..short.size - 1 { short[i].part < short[short.size - 1].part }
  require plant.is_served(now, was, short[short.size - 1].part)
  claim plant.has_waited(now, short)

  added = short[short.size - 1].part
  own = plant.orders[was.id]

  // If it lacks none on its own day, later days only bring more.
  prove every day: Day {
    now.has_parts_by(day) == (was.has_parts_by(day) and plant.lack(was.id, own, added, day) == 0)
  } by {
    lack_shrinks(plant, was.id, own, added, own.day, day)
  }
}

proof fn have_waited_for_all(
  plant: Plant,
  waits: [Wait],
  queue: [Queued],
  short: [Shortage],
  first: Day,
  last: Day,
) {
  require plant.are_short_parts(short, first, last), plant.is_queue(queue, first, last)
  require plant.have_waited(waits, queue, short)
  claim plant.are_waits(waits, first, last)

  only_short_parts_are_lacking(plant, short, first, last)
  prove every wait in waits { plant.is_complete(wait) } by {
    has_waited_for_all(plant, wait, short)
  }
}

proof fn has_waited_for_all(plant: Plant, wait: Wait, short: [Shortage]) {
  require plant.has_waited(wait, short)
  require every part: Text {
    is_among(part, short) or plant.lack(wait.id, plant.orders[wait.id], part, wait.day) == 0
  }

  claim plant.is_complete(wait)

  order = plant.orders[wait.id]
  if wait.lacking.first() is some(lack) {
    prove every day: Day { wait.has_parts_by(day) == plant.has_all(wait.id, order, day) } by {
      lack_shrinks(plant, wait.id, order, lack.part, day, order.day)
    }
  }
}
