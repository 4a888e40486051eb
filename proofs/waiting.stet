// The two rules that tie held-up orders to shortages. They're about the real calls, and don't say
// how parts are handed out.
part of demand

// Over all days, some order is held up just when some part is short.
fn is_held_up_just_when_short(plant: Plant) -> Bool {
  claim result

  held_up = plant.held_up_orders(Int.min_value(), Int.max_value())
  shortages = plant.shortages(Int.min_value(), Int.max_value())
  proof if held_up.first() is some(held) {
    lack_is_shortfall(plant, held.id, plant.orders[held.id], held.lacking[0].part)
  } else if shortages.first() is some(shortage) {
    ready_orders_are_covered(plant, plant, shortage.part, shortage.first_day)
  }

  held_up.is_empty() == shortages.is_empty()
}

// Once each held-up order is moved to its ready day, or removed if it has none, nothing is short.
fn waiting_ends_shortages(take plant: Plant, first: Day, last: Day) -> List<Shortage> {
  claim succeeds and result.is_empty()

  spec before = plant
  held_up = plant.held_up_orders(Int.min_value(), Int.max_value())
  for next, held in held_up {
    invariant plant.is_rescheduled_from(before), identical(plant.closed, before.closed)
    invariant every at in next..held_up.size { plant.orders.has(held_up[at].id) }
    invariant every id, order in plant.orders {
      before.has_all(id, before.orders[id], order.day)
        or any at in next..held_up.size { held_up[at].id == id }
    }

    if held.ready_day is some(day) {
      plant.move_order(held.id, day)
    } else {
      plant.remove_order(held.id)
    }
  }

  shortages = plant.shortages(first, last)
  proof if shortages.first() is some(shortage) {
    ready_orders_are_covered(plant, before, shortage.part, shortage.first_day)
  }

  shortages
}

// Says whether the only changes are that orders were moved or removed.
spec fn Plant.is_rescheduled_from(self, before: Plant) -> Bool {
  identical(@catalog.plans(), before.catalog.plans())
    and identical(@supplies, before.supplies)
    and every id, order in @orders {
      before.orders.get(id) is some(was) and order.options == was.options
    }
}

// How many of a part an order needs, if all of them have come by this day.
spec fn Plant.served(self, entry: MapEntry<Text, Order>, part: Text, day: Day) -> Int {
  if @lack(entry.key, entry.value, part, day) == 0 { @quantity_for(entry.value, part) } else { 0 }
}

// The position of the order that's furthest back in the queue, of those that have been served.
spec fn Plant.last_served(self, entries: [MapEntry<Text, Order>], part: Text, day: Day) -> Int? {
  claim if result is some(at) {
    0 <= at < entries.size and @served(entries[at], part, day) > 0
  }

  claim every entry in entries {
    @served(entry, part, day) <= 0
      or (result is some(at)
        and not is_ahead(entries[at].value.day, entries[at].key, entry.value.day, entry.key))
  }

  own = try entries.last()
  earlier = @last_served(entries[..entries.size - 1], part, day)
  if @served(own, part, day) <= 0 { return earlier }
  if earlier is some(at)
      and is_ahead(own.value.day, own.key, entries[at].value.day, entries[at].key) {
    return at
  }

  entries.size - 1
}

// No more of a part are handed out than have been delivered.
proof fn served_were_delivered(plant: Plant, part: Text, day: Day) {
  require plant.supplies.has(part)
  claim plant.orders.entry_list().sum(entry => plant.served(entry, part, day))
    <= plant.supplies[part].delivered(day)

  entries = plant.orders.entry_list()
  supply.deliveries_grow(plant.supplies[part], day, day)
  if plant.last_served(entries, part, day) is some(at) {
    prove entries.sum(entry => plant.served(entry, part, day))
      <= plant.needed_through(entries[at].key, entries[at].value, part)
  }
}

// No part is short if each order is on a day by which it had all its parts in some earlier queue.
proof fn ready_orders_are_covered(plant: Plant, before: Plant, part: Text, day: Day) {
  require plant.is_rescheduled_from(before)
  require every id, order in plant.orders { before.has_all(id, before.orders[id], order.day) }
  claim plant.shortfall(part, day) <= 0

  if plant.supplies.has(part) {
    needs = plant.orders.entry_list().map(
      entry => (
        entry.key,
        entry.value.needs(:part(part), Int.min_value(), day, plant.catalog.plans()),
      )
    )
    served = before.orders.entry_list().map(entry => (entry.key, before.served(entry, part, day)))
    prove every id, order in plant.orders {
      day < order.day or before.lack(id, before.orders[id], part, day) == 0
    } by {
      lack_shrinks(before, id, before.orders[id], part, order.day, day)
    }

    sum_within(needs, served)
    served_were_delivered(before, part, day)
  }
}
