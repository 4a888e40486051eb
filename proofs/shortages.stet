part of demand

// Says whether these count all the cars up to and including a day.
spec fn Plant.are_counts(self, counts: [u32], last: Day) -> Bool {
  counts.size == @tally.choices.layout.slot_total()
    and every slot, count in counts { count == @tally.true_count(Int.min_value(), last, slot) }
}

// Says whether there are no cars after one day, up to and including another.
spec fn Plant.is_quiet(self, start: Day, last: Day) -> Bool {
  every car: Int {
    if @tally.day_of(car) is some(day) { not (start < day <= last) }
  }
}

spec fn day_before(days: [Day], at: Int, start: Day) -> Day { days.get(at - 1) else start }

// Says whether these days are in order, and skip no day after `start` that has cars.
spec fn Plant.are_next_days(self, days: [Day], start: Day) -> Bool {
  is_rising(days) and every at, day in days {
    start < day and @is_quiet(day_before(days, at, start), day - 1)
  }
}

spec fn Plant.is_never_short(self, part: Text, first: Day, last: Day) -> Bool {
  every day: Day {
    if first <= day <= last { @shortfall(part, day) <= 0 }
  }
}

spec fn Plant.is_watch(self, watch: Watch) -> Bool {
  @supplies.get(watch.part) is some(supply)
    and identical(watch.supply, supply)
    and @bills.parts.has_sources(watch.part, watch.sources)
}

spec fn Plant.is_watched(self, part: Text, watches: [Watch]) -> Bool {
  @is_never_short(part, Int.min_value(), Int.max_value())
    or any watch in watches { watch.part == part }
}

spec fn Plant.is_checked(self, watch: Watch, first: Day, last: Day) -> Bool {
  @is_watch(watch)
    and if watch.shortage is some(shortage) {
      shortage.part == watch.part and @is_shortage(shortage, first, last)
    } else {
      @is_never_short(watch.part, first, last)
    }
}

spec fn have_same_parts(watches: [Watch], earlier: [Watch]) -> Bool {
  watches.size == earlier.size and every at, watch in watches { watch.part == earlier[at].part }
}

proof fn unnamed_is_never_short(plant: Plant, part: Text) {
  require plant.bills.parts.has_sources(part, [])
  claim every day: Day { plant.shortfall(part, day) <= 0 } by {
    no_sources_no_need(plant, part)
    prove plant.needed(:part(part), Int.min_value(), day) == 0
  }
}

proof fn demand_grows(plant: Plant, part: Text, day: Day, later: Day) {
  require day <= later
  claim plant.needed(:part(part), Int.min_value(), day)
    <= plant.needed(:part(part), Int.min_value(), later)
}

proof fn enough_at_the_start(plant: Plant, part: Text, first: Day, last: Day) {
  require plant.supplies.get(part) is some(own)
    and plant.needed(:part(part), Int.min_value(), last) <= own.delivered(first)
  claim every day: Day {
    if first <= day <= last { plant.shortfall(part, day) <= 0 }
  } by {
    // No day has more demand than the last.
    demand_grows(plant, part, day, last)

    // Nor does any have fewer deliveries than the first.
    supply.deliveries_grow(plant.supplies[part], first, day)
  }
}

proof fn quiet_days_are_checked(plant: Plant, watch: Watch, first: Day, checked: Day, last: Day) {
  require Int.min_value() <= first <= checked <= last <= Int.max_value(),
    plant.is_checked(watch, first, checked),
    plant.is_quiet(checked, last)
  claim plant.is_checked(watch, first, last)

  prove every day: Day {
    if checked < day <= last {
      plant.shortfall(watch.part, day) <= plant.shortfall(watch.part, checked)
    }
  } by {
    prove plant.needed(:part(watch.part), Int.min_value(), day)
      == plant.needed(:part(watch.part), Int.min_value(), checked)
  }
}
