// Closes and opens days, and finds the next one that's open.
part of demand

pub data DayHasOrders { day: Day }

DayHasOrders is Shown {
  fn text(self) -> Text { "day {@day} has orders, so it can't be closed" }
}

// Says whether nothing has changed but whether this day is closed.
spec fn Plant.differs_only_in_closing_of(self, earlier: Plant, day: Day) -> Bool {
  identical(self, Plant { ..earlier, closed: @closed }) and every other: Day {
    other == day or @closed.has(other) == earlier.closed.has(other)
  }
}

// Closes a day that has no orders. It may be closed already.
pub fn Plant.close_day(edit self, day: Day) fails DayHasOrders {
  claim fails == any _, order in @orders { order.day == day }
  claim if fails { identical(self, old self) } else { @closed.has(day) }
  claim @differs_only_in_closing_of(old self, day)

  if @tally.has_cars_on(day) { fail DayHasOrders { day } }
  @closed.add(day)
}

// Opens a day, which may be open already.
pub fn Plant.open_day(edit self, day: Day) {
  claim not @closed.has(day), @differs_only_in_closing_of(old self, day)

  @closed.swap_remove(day)
}

// Lists the closed days from the first day to the last, including both, earliest first.
pub fn Plant.closed_days(self, first: Day, last: Day) -> List<Day> {
  claim every day: Day {
    result.has(day) == (@closed.has(day) and first <= day <= last)
  }

  claim is_rising(result)

  @closed.keys().filter(day => first <= day <= last).sorted()
}

// Says whether `found` is the first open day from `start` on, or is none if there's no such day.
spec fn is_first_open(found: Day?, start: Day, closed: Set<Day>) -> Bool {
  (if found is some(day) { start <= day and not closed.has(day) }) and every day: Day {
    day < start or closed.has(day) or (found is some(first) and first <= day)
  }
}

// Returns the first open day after each closed one, or none if every later day is closed too. An
// order then takes one lookup, however long the shutdown is.
fn next_open_days(closed: Set<Day>) -> Map<Day, Day?> {
  claim every day in closed {
    result.get(day) is some(next) and is_first_open(next, day, closed)
  }

  var next_open = Map<Day, Day?>()
  days = closed.keys().sorted()
  for at, day in reverse days {
    invariant every i in at..days.size {
      next_open.get(days[i]) is some(next) and is_first_open(next, days[i], closed)
    }

    after = day.checked_add(1)
    next_open[day] = if after is some(next) and closed.has(next) { next_open[next] } else { after }
  }

  next_open
}
