// Hands out each short part along the queue, to find the orders that have to wait for it.
part of demand

// How many of a part an order needs that haven't come for it by its day.
pub data Lack { part: Text, quantity: Int }

pub data HeldUpOrder {
  id: Text,
  day: Day,
  lacking: List<Lack>,  // In order of name.
  ready_day: Day?,      // The first open day on which it has them all, if there is one.
}

// What an order has to wait for, among the parts that have been handed out so far. `parts_day` is
// the first day by which it has them all, counting from its own. It may be a closed day.
type Wait { id: Str, day: Day, lacking: List<Lack>, parts_day: Day? }

// How many of a part an order needs, together with every order ahead of it.
spec fn Plant.needed_through(self, id: Text, order: Order, part: Text) -> Int {
  @orders.entry_list().sum(entry => if is_ahead(order.day, id, entry.value.day, entry.key) {
    0
  } else {
    @quantity_for(entry.value, part)
  })
}

// How many of a part an order needs that haven't come for it by some day.
spec fn Plant.lack(self, id: Text, order: Order, part: Text, day: Day) -> Int {
  known = @supplies.get(part) else return 0
  max(0, min(@quantity_for(order, part), @needed_through(id, order, part) - known.delivered(day)))
}

spec fn Plant.has_all(self, id: Text, order: Order, day: Day) -> Bool {
  every part: Text { @lack(id, order, part, day) == 0 }
}

spec fn HeldUpOrder.is_ready_by(self, day: Day) -> Bool {
  @ready_day is some(ready) and ready <= day
}

// Says whether these are just the parts that an order lacks on its day, in order of name.
spec fn Plant.are_lacks(self, lacking: [Lack], id: Text, order: Order) -> Bool {
  (every lack in lacking { lack.quantity == @lack(id, order, lack.part, order.day) > 0 })
    and (every part: Text {
      @lack(id, order, part, order.day) == 0 or any lack in lacking { lack.part == part }
    })
    and is_rising_by(lacking, it => it.part)
}

// Says whether this has just the parts that an order lacks, and is ready by just those open days on
// which it has them all.
spec fn Plant.is_held_up(self, held: HeldUpOrder) -> Bool {
  order = @orders.get(held.id) else return false
  held.day == order.day
    and held.lacking.size > 0
    and @are_lacks(held.lacking, held.id, order)
    and every day: Day {
      @closed.has(day) or held.is_ready_by(day) == @has_all(held.id, order, day)
    }
}

// Says whether these are just the held-up orders in the range, in the queue's order.
spec fn Plant.are_held_up(self, orders: [HeldUpOrder], first: Day, last: Day) -> Bool {
  (every held in orders { @is_held_up(held) and first <= held.day <= last })
    and (every id, order in @orders {
      if first <= order.day <= last and not @has_all(id, order, order.day) {
        any held in orders { held.id == id }
      }
    })
    and is_ordered(orders, (a, b) => is_ahead(a.day, a.id, b.day, b.id))
}

// Lists the orders from the first day to the last that need a part that comes too late, by day and
// then by id. Each keeps its place in the queue for all its parts, even if it's never ready.
pub fn Plant.held_up_orders(self, first: Day, last: Day) -> List<HeldUpOrder> {
  claim @are_held_up(result, first, last)
  claim every held in result {
    if held.ready_day is some(day) { not @closed.has(day) }
  }

  // A part can only hold an order up on a day when it's short.
  short = @shortages_by_part(first, last)
  proof only_short_parts_are_lacking(self, short, first, last)
  if short.is_empty() { return [] }

  var waits = @hand_out_all(short, first, last)
  waits.retain(wait => not wait.lacking.is_empty())
  @with_ready_days(waits)
}

fn Plant.shortages_by_part(self, first: Day, last: Day) -> List<Shortage> {
  claim @are_short_parts(result, first, last)

  @shortages(first, last).sorted_by(shortage => shortage.part[..])
}

// Returns a Wait for every order in the range, in the queue's order.
fn Plant.hand_out_all(self, short: [Shortage], first: Day, last: Day) -> List<Wait> {
  proved require @are_short_parts(short, first, last)
  claim @are_waits(result, first, last)

  queue = @queue(first, last)
  totals = @demand_between(Int.min_value(), last)
  var waits = queue.map(it => Wait { id: it.id, day: it.day, lacking: [], parts_day: it.day })
  for next, shortage in short {
    // Each Wait is right for the parts that have been handed out so far.
    invariant @have_waited(waits, queue, short[..next])

    spec earlier = waits
    @hand_out(shortage, totals, queue, edit waits, proof_only(first), proof_only(last))
    proof wait_for_one_more(self, waits, earlier, queue, short[..next + 1])
  }

  proof have_waited_for_all(self, waits, queue, short, first, last)
  waits
}

// Hands out one part. `totals` is the demand of the orders in the queue, and of all earlier ones.
fn Plant.hand_out(
  self,
  shortage: Shortage,
  totals: Demand,
  queue: [Queued],
  edit waits: [Wait],
  first: ProofOnly<Day>,
  last: ProofOnly<Day>,
) {
  proved require @is_shortage(shortage, first, last), @is_queue(queue, first, last)
  proved require @is_demand(totals, Int.min_value(), last), are_for(waits, queue)
  claim every at, wait in waits { @is_served(wait, (old waits)[at], shortage.part) }

  // No order lacks the part before its first short day, so the queue is only read from there on.
  part = shortage.part
  start = queue.partition_point(queued => queued.day < shortage.first_day)
  uses = @uses_of(part) else panic("a rule names each part that's short")
  quantities = @quantities(uses, queue[start..])
  proof needs_from_shortage(self, shortage, queue, start, quantities, first, last)
  note_lacks(part, @supplies[part], totals.parts[part], quantities, edit waits[start..])
  proof all_are_served(self, shortage, queue, start, quantities, waits, old waits, first, last)
}

// Each order needs one of the quantities, and the last one brings the running total to `total`.
fn note_lacks(part: Str, supply: Supply, total: Int, quantities: [Int], edit waits: [Wait]) {
  require quantities.size == waits.size
  proved require every quantity in quantities { quantity >= 0 }
  claim are_noted(waits, old waits, part, supply, total, quantities)

  var needed = total - quantities.sum()
  for at, quantity in quantities {
    invariant needed == total - quantities[at..].sum()

    if quantity == 0 { continue }
    needed += quantity
    shortfall = needed - supply.total_by(waits[at].day)
    if shortfall > 0 {
      waits[at].add_lack(part, min(quantity, shortfall), supply.day_covering(needed))
    }
  }
}

fn Wait.add_lack(edit self, part: Str, quantity: Int, arrival: Day?) {
  @lacking.push(Lack { part, quantity })
  @parts_day = if @parts_day is some(so_far) and arrival is some(day) {
    max(so_far, day)
  } else {
    none
  }
}

// Parts can come on a closed day, but an order can't be moved there.
fn Plant.with_ready_days(self, take waits: List<Wait>) -> List<HeldUpOrder> {
  claim result.size == waits.size
  claim every at, held in result { is_report_of(held, waits[at], @closed) }

  next_open = next_open_days(@closed)
  var orders = List<HeldUpOrder>()
  orders.reserve_exact(waits.size)
  for wait in take waits {
    Wait { id, day, lacking, parts_day } = take wait
    ready_day = if parts_day is some(it) and @closed.has(it) { next_open[it] } else { parts_day }
    orders.push(HeldUpOrder { id, day, lacking, ready_day })
  }

  orders
}
