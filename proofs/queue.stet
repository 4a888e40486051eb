part of demand

spec fn Plant.is_queued(self, queued: Queued, first: Day, last: Day) -> Bool {
  @orders.get(queued.id) is some(order)
    and queued.day == order.day
    and queued.car == order.car
    and first <= queued.day <= last
}

spec fn Plant.is_queue(self, queue: [Queued], first: Day, last: Day) -> Bool {
  (every queued in queue { @is_queued(queued, first, last) })
    and (every id, order in @orders {
      if first <= order.day <= last {
        any queued in queue { queued.id == id }
      }
    })
    and is_ordered(queue, (a, b) => is_ahead(a.day, a.id, b.day, b.id))
}

spec fn looked_up(fields: [Field], by_slot: [Int], car: Int, choices: Choices) -> Int {
  fields.sum(field => by_slot.get(field.slot_for(choices.choice(car, field.place))) else 0)
}

spec fn Plant.are_uses(self, uses: Uses, part: Text) -> Bool {
  every _, order in @orders {
    looked_up(uses.fields, uses.by_slot, order.car, @tally.choices) == @quantity_for(order, part)
  }
}

spec fn Plant.are_quantities(self, quantities: [Int], queue: [Queued], part: Text) -> Bool {
  quantities.size == queue.size and every at, queued in queue {
    @orders.get(queued.id) is some(order) and quantities[at] == @quantity_for(order, part)
  }
}

// The slot that a car has in a family holds what that family calls for.
proof fn weight_of_order(plant: Plant, part: Text, order: Order, at: Int) {
  require plant.fittings.options.get(order.car) == order.options,
    0 <= at < plant.catalog.plans().size
  claim {
    plan = plant.catalog.plans()[at]
    choice = plant.tally.choices.choice(order.car, plan.field.place)
    0 <= choice < plan.choice_count
      and 0 <= plan.field.slot_for(choice) < plant.tally.choices.layout.slot_total()
      and plant.bills.weight(:part(part), plan.field.slot_for(choice))
        == amount(:part(part), plan.name, plan.rules, first_match(plan.rules, order.options))
  }

  plans = plant.catalog.plans()
  choice = plant.tally.choices.choice(order.car, plans[at].field.place)
  bills.weight_of_choice(plans, at, :part(part), choice, plant.tally.choices.layout)
}

proof fn no_sources_no_need(plant: Plant, part: Text) {
  require plant.bills.parts.has_sources(part, [])
  claim every _, order in plant.orders { plant.quantity_for(order, part) == 0 } by {
    prove every at, plan in plant.catalog.plans() {
      amount(:part(part), plan.name, plan.rules, first_match(plan.rules, order.options)) == 0
    } by {
      weight_of_order(plant, part, order, at)
    }
  }
}

proof fn weights_are_amounts(plant: Plant, part: Text, by_slot: [Int]) {
  require by_slot.size == plant.tally.choices.layout.slot_total()
  require every slot, weight in by_slot { weight == plant.bills.parts.weight(part, slot) }
  claim every _, order in plant.orders {
    every at, plan in plant.catalog.plans() {
      choice = plant.tally.choices.choice(order.car, plan.field.place)
      0 <= choice < plan.choice_count
        and by_slot.get(plan.field.slot_for(choice))
          == amount(:part(part), plan.name, plan.rules, first_match(plan.rules, order.options))
    }
  } by {
    weight_of_order(plant, part, order, at)
  }
}

// If each amount in one list is under its own id in another, the second adds up to at least as
// much.
proof fn sum_within(some_of: [(Text, Int)], all: [(Text, Int)]) {
  require is_distinct_by(some_of, it => it.0)
  require every other in all { other.1 >= 0 }
  require every own in some_of {
    own.1 <= 0 or any other in all { other.0 == own.0 and own.1 <= other.1 }
  }

  claim some_of.sum(it => it.1) <= all.sum(it => it.1)
  decreases some_of.size

  if some_of.last() is some(own) {
    rest = some_of[..some_of.size - 1]
    if all.find_where(other => other.0 == own.0 and own.1 <= other.1) is some(at) {
      sum_within(rest, all.with_item_at(at, (own.0, 0)))
    } else {
      sum_within(rest, all)
    }
  }
}

// Adding up over a list of some orders is the same as adding up over all of them.
proof fn sum_of_queued(
  plant: Plant,
  queue: [Queued],
  quantities: [Int],
  part: Text,
  is_listed: fn(Int, Text) -> Bool,
) {
  require plant.are_quantities(quantities, queue, part)
  require is_distinct_by(queue, it => it.id)
  require every id, order in plant.orders {
    is_listed(order.day, id) == any queued in queue { queued.id == id }
  }

  claim quantities.sum()
    == plant.orders.entry_list().sum(entry => if is_listed(entry.value.day, entry.key) {
      plant.quantity_for(entry.value, part)
    } else {
      0
    })

  listed = range_list(0, queue.size).map(at => (Text(queue[at].id), quantities[at]))
  all = plant.orders.entry_list().map(
    entry => (
      entry.key,
      if is_listed(entry.value.day, entry.key) { plant.quantity_for(entry.value, part) } else { 0 },
    )
  )
  sum_within(listed, all)
  sum_within(all, listed)
}

proof fn queue_adds_up(
  plant: Plant,
  queue: [Queued],
  quantities: [Int],
  part: Text,
  first: Day,
  last: Day,
) {
  require plant.is_queue(queue, first, last), plant.are_quantities(quantities, queue, part)
  claim quantities.sum() == plant.needed(:part(part), first, last)

  sum_of_queued(plant, queue, quantities, part, (day, _) => first <= day <= last)
}
