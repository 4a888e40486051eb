// Compares all that a Plant reports with what the plain version does.
import demand { Demand, Need, Plant }
import ./both { Both, combination, day_count, first_delivery_day, last_delivery_day }
import ./helpers { evaluations, highest, lowest }

pub fn expect_same(edit both: Both) {
  expect_same_demand(both)
  expect_same_answers(edit both)
  expect_same_evaluations(both)
  expect_same_gaps(both)
}

pub fn expect_same_demand(both: Both) {
  rules = both.schedule.families.values().flat_map(rules => rules)
  named = Set.of(rules.flat_map(rule => rule.parts).map(((part, _)) => Int(part)))
  for day in 0..day_count {
    (parts, missing) = both.schedule.demand(day, day)
    found = both.plant.demand_on(day)
    expect found == Demand { parts, missing }
    expect found.parts.keys().is_sorted() and found.missing.keys().is_sorted()
    for number in 0..both.range.part_count {
      expected = if named.has(number) { parts.get("P{number}") else 0 } else { none }
      expect both.plant.quantity_on(day, "P{number}") == expected
    }
  }

  // The total over all days is kept apart from the days' own counts.
  for first in 0..2 {
    (parts, missing) = both.schedule.demand(first, day_count)
    expect both.plant.demand_between(first, day_count) == Demand { parts, missing }
  }
}

fn expect_same_needs(both: Both, first: Int, last: Int) {
  var expected = Map.of(both.schedule.named_parts().keys(), part => (copy part, List<Need>()))
  for (day, id) in both.schedule.queue() {
    if not first <= day <= last { continue }
    for part, quantity in both.schedule.needs(id) {
      expected[part].push(Need { id, day, quantity })
    }
  }

  totals = both.plant.demand_between(first, last).parts
  for number in 0..both.range.part_count {
    found = both.plant.orders_needing("P{number}", first, last)
    expect found == expected.get("P{number}")
    expect (found else []).sum(need => need.quantity) == (totals.get("P{number}") else 0)
  }
}

pub fn expect_same_shortages(both: Both, first: Int, last: Int) {
  found = both.plant.shortages(first, last)
  expect found.map(it => (it.first_day, copy it.part, it.largest_shortfall))
    == both.schedule.shortages(first, last)
}

pub fn expect_same_held_up(both: Both, first: Int, last: Int) {
  found = both.plant.held_up_orders(first, last)
  expect found.map(
    it => (
      copy it.id,
      it.day,
      it.lacking.map(lack => (copy lack.part, lack.quantity)),
      it.ready_day,
    )
  ) == both.schedule.held_up().filter(it => first <= it.1 <= last)
}

fn expect_same_closed_days(both: Both, first: Int, last: Int) {
  var expected = List<Int>()
  for day in first..=last {
    if both.schedule.closed.has(day) { expected.push(day) }
  }

  expect both.plant.closed_days(first, last) == expected
  for id, order in both.schedule.orders {
    expect both.plant.day_of(id) == order.day and not expected.has(order.day)
  }
}

// These two rules have to hold whatever the plain version says.
pub fn expect_waiting_ends_shortages(take plant: Plant) {
  held_up = plant.held_up_orders(lowest, highest)
  expect held_up.is_empty() == plant.shortages(lowest, highest).is_empty()

  for order in held_up {
    if order.ready_day is some(day) {
      plant.move_order(order.id, day)
    } else {
      plant.remove_order(order.id)
    }
  }

  expect plant.shortages(lowest, highest).is_empty()
}

// Asks about all days, and about a range that may be empty or have no orders.
fn expect_same_answers(edit both: Both) {
  some_days = (both.rng.between(-1, day_count), both.rng.between(0, day_count + 1))
  for (first, last) in [(first_delivery_day, last_delivery_day), some_days] {
    expect_same_needs(both, first, last)
    expect_same_shortages(both, first, last)
    expect_same_held_up(both, first, last)
    expect_same_closed_days(both, first, last)
  }

  expect_waiting_ends_shortages(both.plant)
}

fn expect_same_evaluations(both: Both) {
  expected = both.asked.map((name, asked) => (copy name, asked.combinations.size)).sorted()
  expect evaluations(both.plant) == expected
}

pub fn expect_same_gaps(both: Both) {
  var expected = Map<(Text, List<Text>, List<Text>), List<Text>>()
  for name, rules in both.schedule.families {
    for id in both.schedule.orders.keys().sorted() {
      order = both.schedule.orders[id]
      if order.rule_in(rules) is not none { continue }
      (fitted, absent) = combination(order, rules)
      expected.get_or_insert((name, fitted, absent), []).push(id)
    }
  }

  gaps = both.plant.gaps()
  expect gaps.size == expected.size
  expect Map.of(gaps, gap => ((gap.family, gap.fitted, gap.absent), gap.orders)) == expected
  expect gaps.map(gap => (copy gap.family, copy gap.orders[0])).is_sorted()
}
