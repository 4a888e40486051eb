// Adds, moves and removes orders.
part of demand

pub type OrderError =
  | duplicate_order(Text)
  | unknown_order(Text)
  | unknown_option(Text)
  | closed_day(Day)

OrderError is Shown {
  fn text(self) -> Text {
    match self {
      :duplicate_order(id) => "the order {id} is already scheduled"
      :unknown_order(id) => "the order {id} isn't scheduled"
      :unknown_option(name) => "the option {name} isn't declared"
      :closed_day(day) => "day {day} is closed"
    }
  }
}

// Says whether the options, rules, supplies and closed days are as they were, and so is every order
// but this one.
spec fn Plant.differs_only_in(self, earlier: Plant, id: Text) -> Bool {
  identical(@options, earlier.options)
    and identical(@texts, earlier.texts)
    and identical(@supplies, earlier.supplies)
    and identical(@closed, earlier.closed)
    and identical(@catalog.plans(), earlier.catalog.plans())
    and every other: Text {
      other == id or identical(@orders.get(other), earlier.orders.get(other))
    }
}

// Says whether the only change to any days' demand is that a car left one day and came to another.
spec fn Plant.has_shifted(self, earlier: Plant, options: [u32], from: Day?, to: Day?) -> Bool {
  every item: Item {
    every first: Day {
      every last: Day {
        needs = car_needs(item, options, @catalog.plans())
        @needed(item, first, last)
          == earlier.needed(item, first, last)
            - (if from is some(day) and first <= day <= last { needs } else { 0 })
            + (if to is some(day) and first <= day <= last { needs } else { 0 })
      }
    }
  }
}

// Schedules a car that has these options and no others.
pub fn Plant.add_order(edit self, id: Str, day: Day, options: [Str]) fails OrderError {
  spec has_mistake =
    (old self).day_of(id) is not none or options.any(name => not (old @options).has(name))
  claim fails == (has_mistake or @closed.has(day))
  claim (fails OrderError.closed_day(day)) == (@closed.has(day) and not has_mistake)
  claim if fails { identical(self, old self) } else { @day_of(id) == day }
  claim @differs_only_in(old self, id)
  claim if succeeds {
    fitted = @orders[id].options
    fitted.size == options.size
      and (every at, name in options { @options.get(name) == Int(fitted[at]) })
      and @has_shifted(old self, fitted, none, day)
  }

  if @orders.has(id) { fail :duplicate_order(id) }
  fitted = options.map(name => {
    @option_index.find(name, @options) else fail OrderError.unknown_option(name)
  })

  if @closed.has(day) { fail :closed_day(day) }

  @catalog.classify(OptionSet.of(fitted, @options.size))
  car = @tally.add_car(day, @catalog.record)
  @fittings.add(car, fitted)
  @orders[id] = Order { day, car, options: proof_only(fitted) }
}

// Evaluates no rules, and on average takes the same time however many orders there are.
pub fn Plant.move_order(edit self, id: Str, day: Day) fails OrderError {
  claim fails == ((old self).day_of(id) is none or @closed.has(day))
  claim (fails OrderError.closed_day(day))
    == (@closed.has(day) and (old self).day_of(id) is not none)
  claim if fails { identical(self, old self) } else { @day_of(id) == day }
  claim @differs_only_in(old self, id), identical(@catalog, old @catalog)
  claim if succeeds and (old @orders).get(id) is some(was) {
    @orders[id].options == was.options and @has_shifted(old self, was.options, was.day, day)
  }

  // No move changes the overall total, or what the counts that the days keep add up to.
  claim every item: Item {
    @needed(item, Int.min_value(), Int.max_value())
      == (old self).needed(item, Int.min_value(), Int.max_value())
  }

  claim @tally.has_same_total(old @tally), identical(@bills, old @bills)

  edit order = @orders.get(id) else fail :unknown_order(id)
  if @closed.has(day) { fail :closed_day(day) }
  if order.day == day { return }
  @tally.move_car(order.car, day)
  order.day = day
}

pub fn Plant.remove_order(edit self, id: Str) fails OrderError {
  claim fails == ((old self).day_of(id) is none)
  claim if fails { identical(self, old self) } else { @day_of(id) is none }
  claim @differs_only_in(old self, id), identical(@catalog, old @catalog)
  claim if (old @orders).get(id) is some(was) { @has_shifted(old self, was.options, was.day, none) }

  order = @orders.swap_remove(id) else fail :unknown_order(id)
  @fittings.remove(order.car)
  @tally.remove_car(order.car)
}

// Returns none if the order isn't scheduled.
pub fn Plant.day_of(self, id: Str) -> Day? { @orders.get(id)?.day }
