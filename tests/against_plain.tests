// Runs a Plant and the plain version through the same steps, and compares all that they report.
import demand { Plant }
import ../reference/made_up { Range }
import ./both { Both, Step, combination, day_count, first_delivery_day, last_delivery_day }
import ./comparisons {
  expect_same, expect_same_demand, expect_same_gaps, expect_same_held_up, expect_same_shortages,
  expect_waiting_ends_shortages,
}
import ./helpers { deliveries }

type Steps = List<Step> where it.size <= 30

test "demand and gaps are those of evaluating every order separately" (seed: Int, steps: Steps) {
  var both = Both.new(seed)
  expect_same(edit both)
  for step in steps {
    both.apply(step)
    expect_same(edit both)
  }
}

test "a long run, in which the hash tables grow, agrees too" {
  var both = Both.new(each(1, 2))
  for number in 0..150 {
    both.add("extra{number}", both.range.order(edit both.rng, number % day_count, 0.1))
  }

  // No order has been removed yet, so every key that was evaluated is still in use.
  for info in both.plant.families() {
    rules = both.schedule.families[info.name]
    combinations = both.schedule.orders.map((_, order) => combination(order, rules))
    expect info.evaluations == Set.of(combinations).size
    expect info.table_kind == if info.examined.size <= 12 { :direct } else { :hashed }
  }

  for family in 0..8 {
    both.apply(:edit_every_family(:reverse_rules(family)))
    for _ in 0..10 {
      both.move("extra{both.rng.below(150)}", both.rng.below(day_count))
    }

    expect_same_demand(both)
  }

  expect_same_gaps(both)
}

// There are enough families to fill several groups, and enough cars to fill several batches.
test "a plant with many families of every shape agrees as it's changed" {
  set_time_limit(120s)

  wide_range = Range { option_count: 1100, part_count: 300 }
  var both = Both.empty(wide_range, each(1, 2))
  for round in 0..4 {
    for _ in 0..60 {
      number = both.rng.below(150)
      width = if number % 10 == 0 { both.rng.below(80) } else { both.rng.below(13) }
      var rules = wide_range.family(edit both.rng, width, number % 15 != 0)

      // Rules that come too late to match give a narrow family a wide field.
      if number % 15 == 0 and width <= 12 { rules = rules.repeat(both.rng.between(1, 12)) }
      both.schedule.families["F{number}"] = rules
    }

    both.apply(:edit_every_family(:nothing))
    both.apply(:remove_family(round))
    for _ in 0..30 { both.set_supply("P{both.rng.below(wide_range.part_count)}") }
    for _ in 0..250 {
      (id, day) = ("car{both.rng.below(100)}", both.rng.below(day_count))
      if not both.schedule.orders.has(id) {
        both.add(id, wide_range.order(edit both.rng, day, 0.3))
      } else if both.rng.chance(0.1) {
        both.schedule.orders.swap_remove(id)
        both.plant.remove_order(id)
      } else {
        both.schedule.orders[id].day = day
        both.plant.move_order(id, day)
      }
    }

    expect_same(edit both)
  }
}

// Families change between a lane, a loose field and none, and are removed and restored, while cars
// come and go. So nearly every field, lane, day and car number has had another owner.
test "a plant whose fields and car numbers are used again and again agrees" {
  set_time_limit(120s)

  var both = Both.new(each(1, 2, 3))
  for round in 0..25 {
    for _ in 0..30 {
      (number, day) = (both.rng.below(12), both.rng.below(day_count))
      both.apply(match both.rng.below(3) {
        0 => :add(number, day)
        1 => :move(number, day)
        else => :remove(number)
      })
    }

    family = both.rng.below(8)
    both.apply(match round % 5 {
      0 => :remove_family(family)
      1 => :edit_every_family(:restore(family))
      else => :edit_changed_families(:rewrite(family, both.rng.below(8), both.rng.chance(0.5)))
    })

    if round % 10 == 0 { both.apply(:edit_changed_families(:declare_many_options)) }
    both.apply(:set_supply(both.rng.below(12)))
    expect_same(edit both)
  }
}

test "a plant that's given one file after another agrees with a new plant each time" {
  set_time_limit(120s)

  var both = Both.new(each(1, 2, 3))
  both.apply(:close(last_delivery_day))
  for _ in 0..40 {
    (family, other, width) = (both.rng.below(8), both.rng.below(8), both.rng.below(8))
    both.apply(:replace_rules(match both.rng.below(6) {
      0 => :nothing
      1 => :rename_family(family, other)
      2 => :leave_out(family)
      3 => :rewrite(family, width, false)
      4 => :restore(family)
      else => :declare_option
    }))

    (number, day) = (both.rng.below(12), both.rng.below(day_count))
    both.apply(match both.rng.below(4) {
      0 | 1 => :add(number, day)
      2 => :remove(number)
      else => :edit_changed_families(:rewrite(other, width, true))
    })

    expect_same(edit both)
  }
}

// With so few orders, days are often empty, and so can be closed.
test "a plant whose days are closed and opened again and again agrees" {
  var both = Both.new(each(1, 2, 3))
  for number in 3..6 { both.apply(:remove(number)) }
  for _ in 0..100 {
    (number, day) = (both.rng.below(3), both.rng.below(day_count))
    any_day = both.rng.between(first_delivery_day, last_delivery_day)
    both.apply(match both.rng.below(8) {
      0 | 1 => :add(number, day)
      2 => :move(number, day)
      3 => :remove(number)
      4 => :set_supply(both.rng.below(12))
      5 => :open(any_day)
      else => :close(any_day)
    })

    expect_same(edit both)
  }
}

// Days are checked for shortages in runs. With one delivery that's late by a day, a part is short
// on just that day, which is tried at every place in a run and on both sides of its ends.
test "a shortage of one day is found on any of many days" {
  var plant = Plant.new("family F \{ else => 1 P }")
  for day in 0..200 { plant.add_order("car{day}", day, []) }

  for late in 0..200 {
    plant.set_supply("P", deliveries([(0, late), (late + 1, 200)]))
    expect plant.shortages(0, 200).map(it => (it.first_day, it.largest_shortfall)) == [(late, 1)]
    expect plant.held_up_orders(0, 200).map(it => (it.day, it.ready_day)) == [(late, late + 1)]
  }
}

test "shortages and held-up orders agree when most days have one car or none" {
  var both = Both.new(each(1, 2, 3))
  for number in 0..200 {
    both.add("extra{number}", both.range.order(edit both.rng, both.rng.below(300), 0.3))
  }

  for part, total in both.plant.total_demand().parts {
    supply = List.filled_by(10, at => (at * 30 - both.rng.below(40), total.ceil_div(10)))
    both.plant.set_supply(part, deliveries(supply))
    both.schedule.supplies[part] = supply
  }

  for (first, last) in [(-1, 300), (100, 250)] {
    expect_same_shortages(both, first, last)
    expect_same_held_up(both, first, last)
  }

  expect_waiting_ends_shortages(both.plant)
}
