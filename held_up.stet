// Hands out each short part along the queue, to find the orders that have to wait for it.
part of demand

// How many of an order's own share of a part haven't come by its day.
pub data Lack { part: Text, quantity: Int }

pub data HeldUpOrder {
  id: Text,
  day: Day,
  lacking: List<Lack>,  // In order of name.
  ready_day: Day?,      // This is none if one of them never comes.
}

// Lists the orders from the first day to the last that need a part that comes too late, by day and
// then by id. Each keeps its place in the queue for all its parts, even if it's never ready.
pub fn Plant.held_up_orders(self, first: Day, last: Day) -> List<HeldUpOrder> {
  // A part can only hold an order up on a day when it's short.
  parts = @shortages(first, last).map(shortage => copy shortage.part).sorted()
  if parts.is_empty() { return [] }

  queue = @queue(first, last)
  totals = @demand_between(Int.min_value(), last).parts
  var orders =
    queue.map(it => HeldUpOrder { id: it.id, day: it.day, lacking: [], ready_day: it.day })
  for part in parts {
    uses = @uses_of(part) else panic("a rule names each part that's short")
    hand_out(part, @supplies[part], totals[part], @quantities(uses, queue), edit orders)
  }

  orders.retain(order => not order.lacking.is_empty())
  orders
}

// `total` is what these orders need, together with all those ahead of them in the queue.
fn hand_out(part: Str, supply: Supply, total: Int, quantities: [Int], edit orders: [HeldUpOrder]) {
  var needed = total - quantities.sum()
  for at, quantity in quantities {
    if quantity == 0 { continue }
    needed += quantity
    shortfall = needed - supply.total_by(orders[at].day)
    if shortfall > 0 {
      orders[at].wait_for(part, min(quantity, shortfall), supply.day_covering(needed))
    }
  }
}

fn HeldUpOrder.wait_for(edit self, part: Str, quantity: Int, arrival: Day?) {
  @lacking.push(Lack { part, quantity })
  @ready_day = if @ready_day is some(ready) and arrival is some(day) {
    max(ready, day)
  } else {
    none
  }
}
