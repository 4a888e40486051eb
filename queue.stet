// Puts the orders in their queue, and works out how many of a part each one needs.
part of demand

// How many of some part an order needs, over all families.
pub data Need { id: Text, day: Day, quantity: Int }

type Queued { day: Day, id: Str, car: Car }

// Says whether one order is ahead of another in the queue.
spec fn is_ahead(day: Day, id: Str, other_day: Day, other_id: Str) -> Bool {
  day < other_day or (day == other_day and id < other_id)
}

// How many of a part an order needs, if it's evaluated separately.
spec fn Plant.quantity_for(self, order: Order, part: Text) -> Int {
  car_needs(:part(part), order.options, @catalog.plans())
}

// Says whether these are just the orders in the range that need the part, in the queue's order.
spec fn Plant.are_needs(self, needs: [Need], part: Text, first: Day, last: Day) -> Bool {
  (every need in needs {
    @orders.get(need.id) is some(order)
      and need.day == order.day
      and first <= need.day <= last
      and need.quantity == @quantity_for(order, part)
      and need.quantity > 0
  })
    and (every id, order in @orders {
      if first <= order.day <= last and @quantity_for(order, part) > 0 {
        any need in needs { need.id == id }
      }
    })
    and is_ordered(needs, (a, b) => is_ahead(a.day, a.id, b.day, b.id))
}

// Lists the orders from the first day to the last that need a part, by day and then by id. Returns
// none if no rule names that part.
pub fn Plant.orders_needing(self, part: Str, first: Day, last: Day) -> List<Need>? {
  claim @are_needs(result else [], part, first, last)
  claim (result else []).sum(need => need.quantity) == @needed(:part(part), first, last)

  uses = try @uses_of(part)
  queue = @queue(first, last)
  quantities = @quantities(uses, queue)
  proof queue_adds_up(self, queue, quantities, part, first, last)
  var needs = List.filled_by(queue.size, at => Need {
    id: queue[at].id,
    day: queue[at].day,
    quantity: quantities[at],
  })

  prove needs.map(need => need.quantity) == quantities
  prove every need in needs { need.quantity >= 0 }
  prove needs.sum(need => need.quantity) == quantities.sum()
  needs.retain(need => need.quantity > 0)
  needs
}

fn Plant.queue(self, first: Day, last: Day) -> List<Queued> {
  claim @is_queue(result, first, last)

  var queue = List<Queued>()
  for id, order in @orders {
    invariant every queued in queue { @is_queued(queued, first, last) and not _rest.has(queued.id) }
    invariant is_distinct_by(queue, it => it.id)
    invariant every other_id, other in @orders {
      if first <= other.day <= last and not _rest.has(other_id) {
        any queued in queue { queued.id == other_id }
      }
    }

    if first <= order.day <= last { queue.push(Queued { day: order.day, id, car: order.car }) }
  }

  queue.sort_with((a, b) => a.day < b.day or (a.day == b.day and a.id < b.id))
  queue
}

// Where a part is used. A car then takes one lookup for each family that names the part, however
// many of the family's rules do.
type Uses { fields: List<Field>, by_slot: List<Int> }

// Returns none if no rule names the part.
fn Plant.uses_of(self, part: Str) -> Uses? {
  claim @are_uses(result else Uses { fields: [], by_slot: [] }, part)

  sources = @bills.parts.sources_of(part) else {
    proof no_sources_no_need(self, part)
    return none
  }

  var by_slot = List.filled(@tally.choices.slot_count(), 0)
  for at, source in sources {
    invariant by_slot.size == @tally.choices.slot_count()
      and every slot, weight in by_slot { weight == bill.slot_weight(sources[..at], slot) }

    by_slot[source.slot] += source.quantity
  }

  proof weights_are_amounts(self, part, by_slot)

  var fields = List<Field>()
  for at in 0..@catalog.families.size {
    invariant every _, order in @orders {
      looked_up(fields, by_slot, order.car, @tally.choices)
        == car_needs(:part(part), order.options, @catalog.plans()[..at])
    }

    member = @catalog.families.value_at(at)
    if has_any(member, by_slot) { fields.push(member.field) }
  }

  Uses { fields, by_slot }
}

fn has_any(member: Family, by_slot: [Int]) -> Bool {
  claim result or every choice in 0..member.decision.choice_count {
    by_slot.get(member.field.slot_for(choice)) == 0
  }

  for choice in 0..member.decision.choice_count {
    if by_slot[member.field.slot(u32(choice))] != 0 { return true }
  }

  false
}

// Reads the choices that are stored for each car, and so evaluates no rules.
fn Plant.quantities(self, uses: Uses, queue: [Queued]) -> List<Int> {
  claim result.size == queue.size
  claim every at, queued in queue {
    result[at] == looked_up(uses.fields, uses.by_slot, queued.car, @tally.choices)
  }

  parallel.map(queue, queued => {
    uses.fields.sum(field => uses.by_slot[field.slot(@tally.choices.get(queued.car, field.place))])
  })
}
