// A caller can number days as finely as it likes, even with one for each place on the line. These
// tests would take gigabytes if every day took memory for every rule.
import demand { Plant }
import tasks

const car_count = 4000
const rule_count = 50_000
const limits = tasks.Limits { memory: 128 << 20 }

fn large_family(part: Str) -> Text {
  "family large \{ {"a => 1 UNUSED ".repeat(rule_count)} else => 1 {part} }"
}

fn plant_with_days_of(cars_per_day: Size) -> Plant {
  var plant = Plant.new("options a {large_family("P")}")
  for number in 0..car_count { plant.add_order("{number}", number / cars_per_day, []) }
  plant
}

test "removing orders gives no counts to the days that have few cars" {
  cars_per_day = each(1, 2)
  total = tasks.isolated(limits: limits, () => {
    var plant = plant_with_days_of(cars_per_day)
    for number in 0..car_count by 4 { plant.remove_order("{number}") }
    plant.total_demand().parts["P"]
  })

  expect total == car_count * 3 / 4
}

test "nor do cars that pass through those days" {
  total = tasks.isolated(limits: limits, () => {
    var plant = plant_with_days_of(1)
    for day in 1..car_count / 2 {
      for step in 0..64 { plant.move_order("0", day + step % 2) }
    }

    plant.total_demand().parts["P"]
  })

  expect total == car_count
}

test "nor does an edit, even while it runs" {
  total = tasks.isolated(limits: limits, () => {
    var plant = plant_with_days_of(1)
    plant.edit_rules(large_family("Q"))
    plant.total_demand().parts["Q"]
  })

  expect total == car_count
}
