// Times a year at a large plant, and checks two of its days against the plain version. The times go
// to standard error, and a checksum of every answer goes to standard output, so that `stet profile`
// can compare two builds. An argument sets the number of days, and the rest scales with it.
import demand { Delivery, Demand, Gap, Plant }
import io
import ../reference/plain { Schedule }
import ./weekly
import ./year { Year, family_count, part_count }

// The plain version keeps only the cars that are on the days before this one.
const checked_days = 2

// A round of the scheduler's work is 100 moves, and whatever else is due.
const rounds_per_day = 20

const late_part_count = 40

// The year has orders on every day, so the shutdown comes after it.
const shutdown_days = 300

data Mismatch { day: Int }
data BrokenRule { rule: Text }

type Job { calls: Int = 0, time: Duration = 0s }

// Times only the package's calls, and not the making of their arguments.
type Meter { jobs: Map<Text, Job> = Map() }

fn Meter.time<E>(edit self, label: Str, calls: Int, work: fn() fails E) fails E {
  start = Clock.monotonic()
  work()
  time = Clock.monotonic() - start
  edit job = @jobs.get_or_insert(label, Job {})
  job.calls += calls
  job.time += time
}

fn Meter.report(self) {
  var total = 0s
  for label, job in @jobs {
    each_call = (job.time.float_seconds() * 1e6 / F64(job.calls)).to_fixed(2).pad_start(10)
    calls = "{job.calls}".pad_start(7)
    print_time("{label.pad_end(28)}{calls} x {each_call} us", job.time)
    total += job.time
  }

  print_time("total", total)
}

fn print_time(label: Str, time: Duration) {
  io.print_error("{label.pad_end(52)}{"{time.ms()}".pad_start(7)} ms")
}

type Checksum { value: u64 = 0 }

fn Checksum.add(edit self, number: Int) { @value = @value.rotate_left(7) +% u64.wrap(number) }

fn Checksum.add_demand(edit self, demand: Demand) {
  for _, quantity in demand.parts { @add(quantity) }
  for _, cars in demand.missing { @add(cars) }
}

fn Checksum.add_gaps(edit self, gaps: [Gap]) {
  for gap in gaps {
    @add(gap.fitted.size)
    for id in gap.orders { @add(id[id.size - 1]) }
  }
}

fn shut_down(edit plant: Plant, first: Int, edit meter: Meter) {
  meter.time("close a day", shutdown_days, () => {
    for day in first..first + shutdown_days { plant.close_day(day) }
  })

  var listed = 0
  meter.time("list the closed days", 1, () => {
    listed = plant.closed_days(Int.min_value(), Int.max_value()).size
  })

  if listed != shutdown_days { fail BrokenRule { rule: "every closed day is listed" } }
}

fn add_orders(edit plant: Plant, year: Year, edit meter: Meter) {
  for batch in year.orders.chunks(100) {
    cars = batch.map(order => (order.id(), order.day, year.option_names(order)))
    meter.time("add an order", cars.size, () => {
      for (id, day, options) in cars { plant.add_order(id, day, options) }
    })
  }
}

fn move_orders(edit plant: Plant, edit year: Year, edit meter: Meter) {
  moves = List.filled_by(100, _ => year.move_any_order())
  meter.time("move an order", moves.size, () => {
    for (id, day) in moves { plant.move_order(id, day) }
  })

  for _ in 0..4 {
    (removed, added) = year.replace_any_order()
    (id, options) = (added.id(), year.option_names(added))
    meter.time("remove an order, add another", 1, () => {
      plant.remove_order(removed)
      plant.add_order(id, added.day, options)
    })
  }
}

fn read_demand(plant: Plant, edit year: Year, round: Int, edit meter: Meter, edit sum: Checksum) {
  day = year.any_day()
  meter.time("all parts on one day", 1, () => sum.add_demand(plant.demand_on(day)))

  reads = List.filled_by(20, _ => (year.any_day(), year.any_part()))
  meter.time("one part on one day", reads.size, () => {
    for (read_day, part) in reads { sum.add(plant.quantity_on(read_day, part) else -1) }
  })

  if round % 50 == 0 {
    meter.time("all parts on 20 days", 1, () => sum.add_demand(plant.demand_between(day, day + 19)))
  } else if round % 50 == 25 {
    meter.time("all parts on all days", 1, () => sum.add_demand(plant.total_demand()))
  }
}

fn edit_rules(
  edit plant: Plant,
  edit year: Year,
  count: Int,
  edit meter: Meter,
  edit sum: Checksum,
) {
  family = year.rewrite_any_family()
  if count % 10 == 0 {
    whole = year.rules_text()
    meter.time("edit a family, in the file", 1, () => plant.edit_rules(whole))
  } else {
    meter.time("edit a family", 1, () => plant.edit_rules(family))
  }

  if count % 5 == 0 {
    meter.time("list the gaps", 1, () => sum.add_gaps(plant.gaps()))
  }
}

// Each delivery is a day and a quantity.
type Supplies = Map<Text, List<(Int, Int)>>

// Each week's parts come on its first day, but those of a few suppliers come a day later. Returns
// just the supplies that are late.
fn set_supplies(edit plant: Plant, day_count: Int, edit meter: Meter) -> Supplies {
  on_time = weekly.deliveries(plant, day_count)
  var late = Supplies()
  for number in 0..part_count {
    part = "P{number}"
    if plant.quantity_on(0, part) is none { continue }
    delay = Int((number + 1) % (part_count / late_part_count) == 0)
    deliveries = (on_time.get(part) else []).map(it => Delivery { ..it, day: it.day + delay })
    meter.time("set a part's supply", 1, () => plant.set_supply(part, deliveries))
    if delay > 0 { late[part] = deliveries.map(it => (it.day, it.quantity)) }
  }

  late
}

// Asks each question about the whole year, and returns a line about the answers.
fn ask_about_supply(plant: Plant, parts: [Text], last: Int, edit meter: Meter) -> Text {
  totals = plant.total_demand().parts
  for part in parts {
    var total = 0
    meter.time("the orders that need a part", 1, () => {
      total = (plant.orders_needing(part, 0, last) else []).sum(need => need.quantity)
    })

    if total != (totals.get(part) else 0) { fail BrokenRule { rule: "needs add up to demand" } }
  }

  var short = 0, held_up = 0
  meter.time("list the shortages", 1, () => { short = plant.shortages(0, last).size })
  meter.time("list the held-up orders", 1, () => { held_up = plant.held_up_orders(0, last).size })
  "{short} parts are short, and hold up {held_up} orders"
}

fn move_held_up_orders(edit plant: Plant) {
  for order in plant.held_up_orders(Int.min_value(), Int.max_value()) {
    plant.move_order(order.id, order.ready_day else fail BrokenRule { rule: "every part comes" })
  }

  if not plant.shortages(Int.min_value(), Int.max_value()).is_empty() {
    fail BrokenRule { rule: "nothing is short once the held-up orders have waited" }
  }
}

// The plain version is given just the late supplies, since no other part should be short.
fn compare_with_plain(plant: Plant, year: Year, late: Supplies) {
  var schedule = Schedule { families: year.families, supplies: late }
  for order in year.orders {
    if order.day < checked_days { schedule.orders[order.id()] = year.car(order) }
  }

  for day in 0..checked_days {
    (parts, missing) = schedule.demand(day, day)
    if plant.demand_on(day) != (Demand { parts, missing }) { fail Mismatch { day } }
  }

  last = checked_days - 1
  shortages = plant.shortages(0, last).map(it => (it.first_day, copy it.part, it.largest_shortfall))
  held_up = plant.held_up_orders(0, last).map(it => {
    (copy it.id, it.day, it.lacking.map(lack => (copy lack.part, lack.quantity)), it.ready_day)
  })

  if shortages != schedule.shortages(0, last) or held_up != schedule.held_up() {
    fail Mismatch { day: last }
  }
}

fn main() -> u8 {
  day_count = if Env.args() is [days] { days.to_int() else 0 } else { 250 }
  if day_count < 1 {
    Log.line("the argument is a number of days, of at least 1")
    return 2
  }

  var year = Year.new(day_count), meter = Meter {}, sum = Checksum {}, plant = Plant.new("")
  text = year.rules_text()
  meter.time("read the rules", 1, () => plant.edit_rules(text))
  shut_down(edit plant, day_count, edit meter)
  add_orders(edit plant, year, edit meter)
  for round in 1..=day_count * rounds_per_day {
    move_orders(edit plant, edit year, edit meter)
    read_demand(plant, edit year, round, edit meter, edit sum)
    if round % 50 == 0 {
      edit_rules(edit plant, edit year, round / 50, edit meter, edit sum)
    }
  }

  late = set_supplies(edit plant, day_count, edit meter)
  summary = ask_about_supply(plant, late.keys(), day_count - 1, edit meter)
  meter.report()
  compare_with_plain(plant, year, late)
  move_held_up_orders(edit plant)
  evaluations = plant.families().sum(info => info.evaluations)
  Console.print("{evaluations} evaluations for {year.orders.size} cars in {family_count} families")
  Console.print(summary)
  Console.print("agrees with the plain version (checksum {sum.value.hex(16)})")
  0
}
