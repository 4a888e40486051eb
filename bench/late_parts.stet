// Times the held-up orders of the benchmark's year when most parts only run short near its end, and
// fails if that's slow. The times go to standard error.
import demand { Delivery, HeldUpOrder, Plant }
import io
import random { Rng }
import ./weekly
import ./year { Year }

const last_day = 249

data TooSlow { question: Text }

// Each week's parts come on its first day, except that one of each part that `short_day` needs
// comes after the year's end.
fn supplies(plant: Plant, short_day: Int) -> Map<Text, List<Delivery>> {
  var by_part = weekly.deliveries(plant, last_day + 1)

  // A delivery of none would make nothing short by coming late.
  for _, edit deliveries in by_part { deliveries.retain(it => it.quantity > 0) }

  for part, _ in plant.demand_on(short_day).parts {
    edit deliveries = by_part[part]
    at = deliveries.find_last_where(it => it.day <= short_day) else panic("that week needs it")
    deliveries[at].quantity -= 1
    deliveries.push(Delivery { day: last_day + 1, quantity: 1 })
  }

  by_part
}

// Takes the best of three tries, since the machine may be busy.
fn time(label: Str, work: fn()) -> Duration {
  var best = 1h
  for _ in 0..3 {
    start = Clock.monotonic()
    work()
    best = min(best, Clock.monotonic() - start)
  }

  io.print_error("{label.pad_end(60)}{"{best.ms()}".pad_start(7)} ms")
  best
}

fn ask_about_year(question: Str, plant: Plant) {
  var orders = List<HeldUpOrder>()
  if time(question, () => { orders = plant.held_up_orders(0, last_day) }) >= 2s {
    fail TooSlow { question }
  }

  Console.print("{question}: {orders.size} orders, {orders.sum(it => it.lacking.size)} lacks")
}

// Most parts run short on one of the last days, and a few on any day. The days before the first
// kind may add a few passes over the year, but not one for each part.
fn ask_about_drawn_year(edit plant: Plant, edit rng: Rng) {
  short_day = rng.between(last_day - 6, last_day)
  var by_part = supplies(plant, short_day)
  for part in rng.sample(by_part.keys(), rng.between(1, 5)) {
    by_part[part][rng.below(by_part[part].size)].day += rng.between(1, 10)
  }

  for part, deliveries in by_part { plant.set_supply(part, deliveries) }
  question = "short from day {short_day}"
  one_pass = time("{question}, the shortages", () => { _ = plant.shortages(0, last_day) })
  late = time("{question}, from then on", () => { _ = plant.held_up_orders(short_day, last_day) })
  whole = time("{question}, all year", () => { _ = plant.held_up_orders(0, last_day) })
  if whole > late + one_pass * 10 { fail TooSlow { question } }
}

fn main() {
  year = Year.new(last_day + 1)
  var plant = Plant.new(year.rules_text())
  for order in year.orders {
    plant.add_order(order.id(), order.day, year.option_names(order))
  }

  var rng = random.new(1)
  for _ in 0..3 { ask_about_drawn_year(edit plant, edit rng) }

  var by_part = supplies(plant, last_day)
  for part, deliveries in by_part { plant.set_supply(part, deliveries) }
  ask_about_year("short on the last day", plant)
  is_same = plant.held_up_orders(0, last_day) == plant.held_up_orders(last_day, last_day)
  Console.print("that day alone has the same orders: {is_same}")

  by_part["P0"][0].day = 1
  plant.set_supply("P0", by_part["P0"])
  ask_about_year("and P0 on the first day", plant)
}
