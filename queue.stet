// Puts the orders in their queue, and works out how many of a part each one needs.
part of demand

// How many of some part an order needs, over all families.
pub data Need { id: Text, day: Day, quantity: Int }

type Queued { day: Day, id: Str, car: Car }

// Lists the orders from the first day to the last that need a part, by day and then by id. Returns
// none if no rule names that part.
pub fn Plant.orders_needing(self, part: Str, first: Day, last: Day) -> List<Need>? {
  uses = try @uses_of(part)
  queue = @queue(first, last)
  var needs = List<Need>()
  for at, quantity in @quantities(uses, queue) {
    if quantity > 0 {
      needs.push(Need { id: queue[at].id, day: queue[at].day, quantity })
    }
  }

  needs
}

fn Plant.queue(self, first: Day, last: Day) -> List<Queued> {
  var queue = List<Queued>()
  for id, order in @orders {
    if first <= order.day <= last { queue.push(Queued { day: order.day, id, car: order.car }) }
  }

  queue.sort_with((a, b) => a.day < b.day or (a.day == b.day and a.id < b.id))
  queue
}

// Where a part is used. A car then takes one lookup for each family that names the part, however
// many of the family's rules do.
type Uses { fields: List<Field>, by_slot: List<Int> }

// Returns none if no rule names the part.
fn Plant.uses_of(self, part: Str) -> Uses? {
  sources = try @bills.parts.sources_of(part)
  var by_slot = List.filled(@tally.choices.slot_count(), 0)
  for source in sources { by_slot[source.slot] += source.quantity }

  var fields = List<Field>()
  for _, member in @catalog.families {
    if has_any(member, by_slot) { fields.push(member.field) }
  }

  Uses { fields, by_slot }
}

fn has_any(member: Family, by_slot: [Int]) -> Bool {
  for choice in 0..member.decision.choice_count {
    if by_slot[member.field.slot(u32(choice))] != 0 { return true }
  }

  false
}

// Reads the choices that are stored for each car, and so evaluates no rules.
fn Plant.quantities(self, uses: Uses, queue: [Queued]) -> List<Int> {
  parallel.map(queue, queued => {
    uses.fields.sum(field => uses.by_slot[field.slot(@tally.choices.get(queued.car, field.place))])
  })
}
