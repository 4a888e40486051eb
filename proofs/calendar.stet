part of calendar

// The part of `true_count` that's in the ledgers before this one.
spec fn Calendar.count_before(
  self,
  number: Int,
  first: Int,
  last: Int,
  slot: Int,
  choices: Choices,
) -> Int {
  range_list(0, choices.car_count)
    .sum(car => if @is_between(car, first, last) and @day_of_car[car] < number {
      choices.share(car, slot)
    } else {
      0
    })
}

proof fn one_more_day(
  calendar: Calendar,
  number: Int,
  first: Int,
  last: Int,
  slot: Int,
  choices: Choices,
) {
  require 0 <= number < calendar.days.size
  claim calendar.count_before(number + 1, first, last, slot, choices)
    == calendar.count_before(number, first, last, slot, choices)
      + if first <= calendar.days[number].day <= last {
        true_count(calendar.days[number].ledger.members, slot, choices)
      } else {
        0
      }
}

// The days' counts add up to those of all the scheduled cars, whichever days they're on.
pub proof fn days_add_up(calendar: Calendar, slot: Size, choices: Choices) {
  require calendar.is_right(choices), slot < choices.layout.slot_total()
  claim calendar.sum_of_days(slot, choices)
    == calendar.true_count(Int.min_value(), Int.max_value(), slot, choices)

  first_days_add_up(calendar, calendar.days.size, slot, choices)
}

proof fn first_days_add_up(calendar: Calendar, count: Size, slot: Size, choices: Choices) {
  require calendar.is_right(choices),
    slot < choices.layout.slot_total(),
    count <= calendar.days.size
  claim calendar.days[..count].sum(day => day.ledger.count(slot, choices))
    == calendar.count_before(count, Int.min_value(), Int.max_value(), slot, choices)

  if count > 0 {
    first_days_add_up(calendar, count - 1, slot, choices)
    one_more_day(calendar, count - 1, Int.min_value(), Int.max_value(), slot, choices)
  }
}

pub proof fn notes_are_of_cars(calendar: Calendar, choices: Choices, car: Car) {
  require calendar.is_right(choices), car >= choices.car_count
  claim not calendar.notes(car)
}
