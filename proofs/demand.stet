part of demand

// The counts that `counts_between` returns.
spec fn Plant.true_counts(self, first: Int, last: Int) -> List<Int> {
  range_list(0, @tally.choices.layout.slot_total())
    .map(slot => @tally.true_count(first, last, slot))
}

spec fn Plant.bill_total(self, item: Item, counts: [Int]) -> Int {
  match item {
    :part(name) => @bills.parts.total(name, counts)
    :missing(name) => @bills.missing.total(name, counts)
  }
}

// Applying the bills to the counts gives what evaluating every order separately would.
proof fn counts_give_demand(plant: Plant, item: Item, first: Int, last: Int) {
  claim plant.bill_total(item, plant.true_counts(first, last)) == plant.needed(item, first, last)

  cars = plant.tally.choices.car_count
  prove every slot in 0..plant.tally.choices.layout.slot_total() {
    plant.bills.weight(item, slot) == plans_weight(plant.catalog.plans(), item, slot)
  }

  prove plant.bill_total(item, plant.true_counts(first, last))
    == plant.weight_of_first(cars, item, first, last)
  weight_by_cars(plant, cars, item, first, last)
  needs = range_list(0, cars).map(car => plant.need_of(car, item, first, last))
  orders = plant.orders.entry_list()
  sum_by_orders(orders, needs)
  prove range_list(0, cars).sum(car => if has_car(orders, car) { needs[car] } else { 0 })
    == range_list(0, cars).sum(car => plant.need_of(car, item, first, last))
  prove every entry in orders {
    needs[entry.value.car] == entry.value.needs(item, first, last, plant.catalog.plans())
  }
}

spec fn Plant.need_of(self, car: Int, item: Item, first: Int, last: Int) -> Int {
  options = @fittings.options.get(car) else return 0
  if @tally.calendar.is_between(car, first, last) {
    car_needs(item, options, @catalog.plans())
  } else {
    0
  }
}

spec fn Plant.count_of_first(self, cars: Int, first: Int, last: Int, slot: Int) -> Int {
  range_list(0, cars).sum(car => if @tally.calendar.is_between(car, first, last) {
    @tally.choices.share(car, slot)
  } else {
    0
  })
}

spec fn Plant.weight_of_first(self, cars: Int, item: Item, first: Int, last: Int) -> Int {
  range_list(0, @tally.choices.layout.slot_total()).sum(
    slot => @count_of_first(cars, first, last, slot) * plans_weight(@catalog.plans(), item, slot)
  )
}

proof fn weight_by_cars(plant: Plant, cars: Size, item: Item, first: Int, last: Int) {
  claim plant.weight_of_first(cars, item, first, last)
    == range_list(0, cars).sum(car => plant.need_of(car, item, first, last))
  decreases cars

  if cars > 0 {
    weight_by_cars(plant, cars - 1, item, first, last)
    weight_of_one_more(plant, cars - 1, item, first, last)
    if plant.tally.calendar.is_between(cars - 1, first, last) {
      weight_is_need(plant, cars - 1, item)
    }
  } else {
    prove every slot in 0..plant.tally.choices.layout.slot_total() {
      plant.count_of_first(0, first, last, slot) == 0
    }
  }
}

proof fn weight_is_need(plant: Plant, car: Size, item: Item) {
  require plant.fittings.options.has(car)
  claim car_weight(plant.catalog.plans(), item, car, plant.tally.choices)
    == car_needs(item, plant.fittings.options[car], plant.catalog.plans())

  prove every plan in plant.catalog.plans() {
    plant.tally.choices.choice(car, plan.field.place)
      == first_match(plan.rules, plant.fittings.options[car])
  }

  bills.weight_of_car(plant.catalog.plans(), item, car, plant.tally.choices)
}

proof fn weight_of_one_more(plant: Plant, car: Size, item: Item, first: Int, last: Int) {
  claim plant.weight_of_first(car + 1, item, first, last)
    == plant.weight_of_first(car, item, first, last)
      + if plant.tally.calendar.is_between(car, first, last) {
        car_weight(plant.catalog.plans(), item, car, plant.tally.choices)
      } else {
        0
      }

  prove every slot in 0..plant.tally.choices.layout.slot_total() {
    weight = plans_weight(plant.catalog.plans(), item, slot)
    plant.count_of_first(car + 1, first, last, slot) * weight
      == plant.count_of_first(car, first, last, slot) * weight
        + if plant.tally.calendar.is_between(car, first, last)
            and plant.tally.choices.share(car, slot) == 1 {
              weight
            } else {
              0
            }
  }
}

spec fn has_car(orders: [MapEntry<Text, Order>], car: Int) -> Bool {
  any entry in orders { entry.value.car == car }
}

// Adding up over the orders is the same as over their cars' numbers.
proof fn sum_by_orders(orders: [MapEntry<Text, Order>], values: [Int]) {
  require every entry in orders { entry.value.car < values.size }
  require is_distinct_by(orders, it => it.value.car)
  claim orders.sum(entry => values.get(entry.value.car) else 0)
    == range_list(0, values.size).sum(car => if has_car(orders, car) { values[car] } else { 0 })
  decreases orders.size

  if orders.last() is some(last) {
    rest = orders[..orders.size - 1]
    sum_by_orders(rest, values)
    sum_differs_at(
      range_list(0, values.size),
      last.value.car,
      car => if has_car(orders, car) { values[car] } else { 0 },
      car => if has_car(rest, car) { values[car] } else { 0 },
    )
  }
}
