// Times a year's schedule at a large plant, and checks two days of it against the plain version.
// An argument sets the number of days, of which each has 1,000 cars.
import demand { Demand, Plant }
import random { Rng }
import ../reference/made_up { Range }
import ../reference/plain { Schedule }

const range = Range { option_count: 1000, part_count: 10_000 }
const family_count = 2000
const cars_per_day = 1000
const take_rate = 0.15

// The plain version keeps only the cars that are on the days before this one.
const checked_days = 2

data Mismatch { after: Text, day: Int }

// Most families examine a few options. One in twenty needs a hash table, and a few, like a wiring
// harness, examine so many that hardly any two cars share a key.
fn width_of(family: Int, edit rng: Rng) -> Size {
  if family % 500 == 499 {
    rng.between(65, 100)
  } else if family % 20 == 19 {
    rng.between(13, 24)
  } else {
    rng.between(1, rng.between(2, 12))
  }
}

// Each car has a generator of its own, so that it can be made again and needn't be kept.
fn car(number: Int, day: Int) -> plain.Order {
  var rng = random.stream(1, number)
  range.order(edit rng, day, take_rate)
}

fn report(label: Str, time: Duration, count: Int) {
  each_call = (time.float_seconds() * 1e6 / F64(count)).to_fixed(2)
  Console.print("{label.pad_end(36)}{each_call.pad_start(12)} us")
}

fn measure<E>(label: Str, count: Int, work: fn(Int) fails E) fails E {
  start = Clock.monotonic()
  for round in 0..count { work(round) }
  report(label, Clock.monotonic() - start, count)
}

fn add_orders(edit plant: Plant, day_count: Int) {
  var time = 0s
  for number in 0..day_count * cars_per_day {
    day = number / cars_per_day
    names = car(number, day).option_names()
    start = Clock.monotonic()
    plant.add_order("{number}", day, names)
    time += Clock.monotonic() - start
  }

  report("add an order", time, day_count * cars_per_day)
}

fn compare(plant: Plant, edit schedule: Schedule, order_count: Int, after: Str) {
  schedule.orders.clear()
  for number in 0..order_count {
    day = plant.day_of("{number}") else panic("no order is removed")
    if day < checked_days { schedule.orders["{number}"] = car(number, day) }
  }

  start = Clock.monotonic()
  for day in 0..checked_days {
    (parts, missing) = schedule.demand(day, day)
    if plant.demand_on(day) != (Demand { parts, missing }) { fail Mismatch { after, day } }
  }

  report("plain: one order, after {after}", Clock.monotonic() - start, schedule.orders.size)
}

fn main() -> u8 {
  day_count = if Env.args() is [days] { days.to_int() else 0 } else { 250 }
  if day_count < 1 {
    Log.line("the argument is a number of days, of at least 1")
    return 2
  }

  var rng = random.new(1), schedule = Schedule {}, text = plain.options_text(range.option_count)
  for family in 0..family_count {
    width = width_of(family, edit rng)
    schedule.families["F{family}"] = range.family(edit rng, width, family % 400 != 7)
    text.add(plain.family_text("F{family}", schedule.families["F{family}"]))
  }

  order_count = day_count * cars_per_day
  Console.print("{order_count} orders, {family_count} families, {range.option_count} options")
  var plant = Plant.new("")
  measure("read the rules", 1, _ => plant.edit_rules(text))
  add_orders(edit plant, day_count)
  evaluations = plant.families().sum(info => info.evaluations)
  Console.print("{evaluations} evaluations in place of {order_count * family_count}")

  total = plant.total_demand()
  measure("move an order", 100_000, _ => {
    plant.move_order("{rng.below(order_count)}", rng.below(day_count))
  })

  if plant.total_demand() != total { fail Mismatch { after: "moves", day: 0 } }
  compare(plant, edit schedule, order_count, "moves")

  var found = 0
  parts = total.parts.keys()
  measure("one part on one day", 100_000, round => {
    found += plant.quantity_on(rng.below(day_count), parts[round % parts.size]) else 0
  })

  measure(
    "all parts on one day",
    200,
    round => found += plant.demand_on(round % day_count).parts.size,
  )
  measure("all parts on all days", 20, _ => found += plant.total_demand().parts.size)
  measure("list the gaps", 3, _ => found += plant.gaps().size)
  measure("edit a family", 20, round => {
    name = "F{round}"
    schedule.families[name] = range.family(edit rng, width_of(round, edit rng), true)
    plant.edit_rules(plain.family_text(name, schedule.families[name]))
  })

  compare(plant, edit schedule, order_count, "edits")
  Console.print("agrees with the plain version (checksum {found})")
  0
}
