// A caller can number days as finely as it likes, even with one for each place on the line. These
// tests would take gigabytes if every day took memory for every rule.
import demand { Delivery, Plant }
import random
import tasks

const car_count = 4000
const rule_count = 50_000
const limits = tasks.Limits { memory: 128 << 20 }

fn large_family(part: Str) -> Text {
  "family large \{ {"a => 1 UNUSED ".repeat(rule_count)} else => 1 {part} }"
}

fn plant_with_days_of(cars_per_day: Size) -> Plant {
  var plant = Plant.new("options a {large_family("P")}")
  for number in 0..car_count { plant.add_order("{number}", number / cars_per_day, []) }
  plant
}

test "removing orders gives no counts to the days that have few cars" {
  cars_per_day = each(1, 2)
  total = tasks.isolated(limits: limits, () => {
    var plant = plant_with_days_of(cars_per_day)
    for number in 0..car_count by 4 { plant.remove_order("{number}") }
    plant.total_demand().parts["P"]
  })

  expect total == car_count * 3 / 4
}

test "nor do cars that pass through those days" {
  total = tasks.isolated(limits: limits, () => {
    var plant = plant_with_days_of(1)
    for day in 1..car_count / 2 {
      for step in 0..64 { plant.move_order("0", day + step % 2) }
    }

    plant.total_demand().parts["P"]
  })

  expect total == car_count
}

test "nor does an edit, even while it runs" {
  total = tasks.isolated(limits: limits, () => {
    var plant = plant_with_days_of(1)
    plant.edit_rules(large_family("Q"))
    plant.total_demand().parts["Q"]
  })

  expect total == car_count
}

type Call =
  | add_family
  | replace_family
  | remove_family
  | replace_rules
  | declare_option
  | add_order
  | move_order
  | remove_order
  | read_demand
  | read_gaps
  | read_shortages

// Calls about orders are made for many of them, so that batches are settled.
fn make(call: Call, step: Int, edit plant: Plant) {
  ids = List.filled_by(200, number => "{step * 200 + number}")
  match call {
    :add_family => plant.edit_rules("family F{step} \{ {"a => nothing ".repeat(rule_count)} }")
    :replace_family => plant.edit_rules(large_family("P{step}"))
    :remove_family => plant.remove_family(plant.families()[0].name)
    :replace_rules => {
      options = List.filled_by(step + 1, earlier => "O{earlier}").join(", ")
      plant.replace_rules("options a, {options} {large_family("R").replace("large", "renamed")}")
    }
    :declare_option => plant.edit_rules("options O{step}")
    :add_order => for day, id in ids { plant.add_order("new-{id}", day, ["a"]) }
    :move_order => for day, id in ids { plant.move_order(id, day) }
    :remove_order => for id in ids { plant.remove_order(id) }
    :read_demand => {
      _ = plant.demand_between(1, car_count)
      expect (plant.quantity_on(0, "UNUSED") else 0)
        == (plant.demand_on(0).parts.get("UNUSED") else 0)
    }
    :read_gaps => expect plant.gaps().size == plant.total_demand().missing.size
    :read_shortages => for part, total in plant.total_demand().parts {
      plant.set_supply(part, [Delivery { day: 0, quantity: total - 1 }])
      expect plant.shortages(0, car_count).size == 1
      expect plant.held_up_orders(0, car_count).size == 1
      expect plant.orders_needing(part, 0, car_count)?.size == total
      plant.clear_supply(part)
    }
  }
}

test "no call, before or after any others, takes memory for every rule on every day" {
  set_time_limit(120s)

  var calls = Call.all.list(), rng = random.new(each(0..4))
  rng.shuffle(edit calls)
  tasks.isolated(limits: limits, () => {
    var plant = plant_with_days_of(1)
    for step, call in calls { make(call, step, edit plant) }
  })
}
