// Says which day each car is on, and keeps a ledger for each day that has cars.
part proofs/calendar

import ./choices { Car, Choices, max_batch }
import ./decision { Choice }
import ./layout { Field, Slot }
import ./ledger { Ledger, choosers, true_count }
import ./ordering { is_distinct, is_rising }

// The position of a day's ledger. A car that isn't scheduled is on `no_day`.
type DayNumber = u32
const no_day: DayNumber = 0

// When one day's batch is full, all those that are this large are settled, on as many cores.
// A smaller number would leave a day with few cars unsettled, and yet no longer due.
const nearly_full = ledger.busy_cars
const max_due = 64

type DayLedger { day: Int = 0, ledger: Ledger = Ledger.new() }

pub type Calendar {
  days: List<DayLedger> = [DayLedger {}],
  numbers: Map<Int, DayNumber> = Map(),  // Only days that have cars are kept.
  spare_numbers: List<DayNumber> = [],
  due: List<DayNumber> = [],  // Days that have had a nearly full batch.
  day_of_car: List<DayNumber> = [],
}
  // A car is in the ledger of its day, and in no other.
  claim every number, day in @days {
    every car: Int {
      day.ledger.members.has(car)
        == (number != no_day and @day_of_car.get(car) is some(on) and on == number)
    }
  }
  claim every number in @day_of_car {
    number < @days.size and (number == no_day or @numbers.get(@days[number].day) == number)
  }
  // A day has one ledger, and a spare one belongs to no day.
  claim @days.size >= 1
  claim every day, number in @numbers { no_day < number < @days.size and @days[number].day == day }
  claim every number in @spare_numbers {
    no_day < number < @days.size and @numbers.get(@days[number].day) != number
  }
  claim is_distinct(@spare_numbers)

// Returns none if the car isn't scheduled.
pub spec fn Calendar.day_of(self, car: Int) -> Int? {
  number = try @day_of_car.get(car)
  if number == no_day { none } else { @days[number].day }
}

pub spec fn Calendar.is_between(self, car: Int, first: Int, last: Int) -> Bool {
  @day_of(car) is some(day) and first <= day <= last
}

// How many of the cars from the first day to the last should be counted in a slot.
pub spec fn Calendar.true_count(self, first: Int, last: Int, slot: Int, choices: Choices) -> Int {
  range_list(0, choices.car_count)
    .sum(car => if @is_between(car, first, last) { choices.share(car, slot) } else { 0 })
}

// What the counts that the days keep for a slot add up to.
pub spec fn Calendar.sum_of_days(self, slot: Int, choices: Choices) -> Int {
  @days.sum(day => day.ledger.count(slot, choices))
}

pub spec fn Calendar.is_right(self, choices: Choices) -> Bool {
  every day in @days { day.ledger.is_right(choices) }
}

pub spec fn Calendar.notes(self, car: Car) -> Bool {
  any day in @days { day.ledger.notes(car) }
}

// Says whether no car has changed its day or gained a note, apart from this one if it's given.
pub spec fn Calendar.differs_only_in(self, earlier: Calendar, car: Int?) -> Bool {
  @day_of_car.size == earlier.day_of_car.size
    and (every other: Int { other == car or @day_of(other) == earlier.day_of(other) })
    and every other: Car {
      if other != car and @notes(other) { earlier.notes(other) }
    }
}

pub spec fn Calendar.has_same_cars(self, earlier: Calendar) -> Bool {
  @differs_only_in(earlier, none)
}

pub fn Calendar.new() -> Calendar {
  claim every choices: Choices { result.is_right(choices) }

  claim result.car_count() == 0, every car: Car { not result.notes(car) }

  Calendar {}
}

// Returns one more than the highest number that a car has had.
pub fn Calendar.car_count(self) -> Size { @day_of_car.size }

// Returns the next number for a car, which isn't on any day yet.
pub fn Calendar.add_number(edit self) -> Car {
  claim result == (old self).car_count(), @car_count() == result + 1
  claim identical(@days, old @days), every car: Int { @day_of(car) == (old self).day_of(car) }

  car = u32(@day_of_car.size)
  @day_of_car.push(no_day)
  car
}

pub fn Calendar.enter(edit self, car: Car, day: Int, choices: Choices) {
  proved require @is_right(choices), car < choices.car_count, @day_of(car) is none
  claim @is_right(choices), @day_of(car) == day, @differs_only_in(old self, car)

  number = @numbers.get(day) else @add_ledger(day, choices)
  @note_arrival(car, number, choices)
  @keep_room(number, choices)
}

inline fn Calendar.note_arrival(edit self, car: Car, number: DayNumber, choices: Choices) {
  proved require @is_right(choices), car < choices.car_count, @day_of(car) is none
  proved require number < @days.size and @numbers.get(@days[number].day) == number
  claim @is_right(choices), @day_of(car) == (old @days)[number].day, @differs_only_in(old self, car)

  @days[number].ledger.add(car, choices)
  @day_of_car[car] = number
}

fn Calendar.add_ledger(edit self, day: Int, choices: Choices) -> DayNumber {
  proved require @is_right(choices), not @numbers.has(day)
  claim @is_right(choices), @numbers.get(day) == result, @has_same_cars(old self)

  number = @spare_numbers.pop() else {
    @days.push(DayLedger {})
    u32(@days.size - 1)
  }

  @days[number].day = day
  @numbers[day] = number
  number
}

pub fn Calendar.leave(edit self, car: Car, choices: Choices) {
  proved require @is_right(choices), @day_of(car) is not none
  claim @is_right(choices), @day_of(car) is none, @differs_only_in(old self, car)

  number = @note_departure(car, choices)
  if @days[number].ledger.cars > 0 {
    @keep_room(number, choices)
  } else {
    @drop_ledger(number, choices)
  }
}

inline fn Calendar.note_departure(edit self, car: Car, choices: Choices) -> DayNumber {
  proved require @is_right(choices), @day_of(car) is not none
  claim @is_right(choices), @day_of(car) is none, @differs_only_in(old self, car)
  claim result < @days.size and @numbers.get(@days[result].day) == result

  number = replace(edit @day_of_car[car], no_day)
  @days[number].ledger.remove(car, choices)
  number
}

fn Calendar.drop_ledger(edit self, number: DayNumber, choices: Choices) {
  proved require @is_right(choices)
  proved require number < @days.size
    and @numbers.get(@days[number].day) == number
    and @days[number].ledger.cars == 0
  claim @is_right(choices), @has_same_cars(old self)

  proof ledger.what_right_means(@days[number].ledger, choices)

  @days[number].ledger = Ledger.new()
  proof ledger.blank_is_right(@days[number].ledger, choices)
  @numbers.swap_remove(@days[number].day)
  @spare_numbers.push(number)
}

// Makes sure that a day that has just had a note has room for another.
inline fn Calendar.keep_room(edit self, number: DayNumber, choices: Choices) {
  proved require @is_right(choices)
  claim @is_right(choices), @has_same_cars(old self)

  waiting = @days[number].ledger.waiting()
  if waiting == nearly_full { @due.push(number) }
  if waiting == max_batch or @due.size == max_due { @settle_due(choices) }
}

fn Calendar.settle_due(edit self, choices: Choices) {
  proved require @is_right(choices)
  claim @is_right(choices), @has_same_cars(old self)

  numbers = Set.of(@due.take()).keys()
  settle_some(edit @days, numbers, choices)
}

spec fn has_same_cars(day: DayLedger, earlier: DayLedger) -> Bool {
  day.day == earlier.day and day.ledger.has_same_cars(earlier.ledger)
}

// The ledgers are taken out of the list for the while, so that each core gets a share of them.
fn settle_some(edit days: [DayLedger], numbers: [DayNumber], choices: Choices) {
  proved require every day in days { day.ledger.is_right(choices) }
  proved require is_distinct(numbers)
  claim every number, day in days {
    day.ledger.is_right(choices) and has_same_cars(day, (old days)[number])
  }

  var due = List<DayLedger>()
  for at, number in numbers {
    invariant due.size == at and every i, day in due {
      numbers[i] < days.size and identical(day, (old days)[numbers[i]])
    }

    invariant every other, day in days {
      identical(day, (old days)[other]) or any i in 0..at { numbers[i] == other }
    }

    due.push(replace(edit days[number], DayLedger {}))
  }

  settle_each(edit due, choices)
  for at, number in numbers {
    invariant every other, day in days {
      (day.ledger.is_right(choices) and has_same_cars(day, (old days)[other]))
        or any i in at..numbers.size { numbers[i] == other }
    }

    days[number] = replace(edit due[at], DayLedger {})
  }
}

fn settle_each(edit days: [DayLedger], choices: Choices) {
  proved require every day in days { day.ledger.is_right(choices) }
  claim every at, day in days {
    day.ledger.is_right(choices)
      and has_same_cars(day, (old days)[at])
      and day.ledger.notes_only_members()
  }

  days.parallel_each((at, edit day) => {
    invariant every i in 0..at {
      days[i].ledger.is_right(choices)
        and has_same_cars(days[i], (old days)[i])
        and days[i].ledger.notes_only_members()
    }

    day.ledger.settle(choices)
  })
}

pub fn Calendar.settle_all(edit self, choices: Choices) {
  proved require @is_right(choices)
  claim @is_right(choices), @has_same_cars(old self)
  claim every car: Car {
    if @notes(car) { @day_of(car) is not none }
  }

  settle_each(edit @days, choices)
}

// Gives every day's counts the slots of a new field.
pub fn Calendar.extend(edit self, choices: Choices, earlier: ProofOnly<Choices>) {
  proved require @is_right(earlier)
  proved require choices.layout.extends(earlier.layout), choices.has_same_choices(earlier)
  claim @is_right(choices), @has_same_cars(old self)

  for number in 0..@days.size { @days[number].ledger.extend(choices, earlier) }
}

// How many of the first cars are on this day and have this choice.
spec fn choosers_on(
  day_of_car: [DayNumber],
  number: Int,
  by_car: [Choice],
  choice: Int,
  car_count: Int,
) -> Int {
  range_list(0, car_count).sum(
    car => Int(
      day_of_car.get(car) is some(on)
        and on != no_day
        and on == number
        and by_car.get(car) is some(chosen)
        and chosen == choice
    )
  )
}

// Counts a rewritten field again on every day, and returns its counts over all days.
pub fn Calendar.rewrite(
  edit self,
  field: Field,
  by_car: [Choice],
  choices: Choices,
  earlier: ProofOnly<Choices>,
) -> List<u32> {
  require by_car.size == @car_count()
  proved require @is_right(earlier),
    choices.layout.has(field),
    choices.is_rewrite_of(earlier, field.place, by_car)
  proved require every choice in by_car { choice < 1 << field.bits }
  claim @is_right(choices), @has_same_cars(old self), result.size == 1 << field.bits
  claim every choice, total in result { total == (old self).choosers(by_car, choice, by_car.size) }

  (by_day, totals) = @count_choices(by_car, field.value_count())
  for number, counts in by_day {
    @days[number].ledger.rewrite(field, by_car, counts, choices, earlier)
  }

  totals
}

// How many of the first cars are scheduled and have this choice.
pub spec fn Calendar.choosers(self, by_car: [Choice], choice: Int, car_count: Int) -> Int {
  range_list(0, car_count).sum(
    car => Int(@day_of(car) is not none and by_car.get(car) is some(chosen) and chosen == choice)
  )
}

// Returns each day's count of each choice, and the counts over all days. A day whose ledger has no
// counts gets an empty list, since there may be as many such days as cars.
fn Calendar.count_choices(self, by_car: [Choice], values: Size) -> (List<List<u32>>, List<u32>) {
  require by_car.size == @car_count()
  claim result.0.size == @days.size, result.1.size == values
  claim @are_day_counts(result.0, by_car, values, by_car.size)
  claim every choice, total in result.1 { total == @choosers(by_car, choice, by_car.size) }

  var by_day =
    @days.map(day => List.filled(if day.ledger.has_counts() { values } else { 0 }, u32(0)))
  var totals = List.filled(values, u32(0))
  for car, on in @day_of_car {
    invariant by_day.size == @days.size, @are_day_counts(by_day, by_car, values, car)
    invariant totals.size == values
      and every choice, total in totals { total == @choosers(by_car, choice, car) }

    if on == no_day { continue }
    totals[by_car[car]] += 1
    if not by_day[on].is_empty() { by_day[on][by_car[car]] += 1 }
  }

  (by_day, totals)
}

spec fn Calendar.are_day_counts(
  self,
  by_day: [List<u32>],
  by_car: [Choice],
  values: Size,
  car_count: Int,
) -> Bool {
  every number, counts in by_day {
    @days.get(number) is some(day)
      and counts.size == (if day.ledger.has_counts() { values } else { 0 })
      and every choice, count in counts {
        count == choosers_on(@day_of_car, number, by_car, choice, car_count)
      }
  }
}

// Returns how many of a day's cars are counted in one slot.
pub fn Calendar.count_on(self, day: Int, slot: Slot, choices: Choices) -> Int {
  proved require @is_right(choices)
  claim result == @true_count(day, day, slot, choices)

  number = @numbers.get(day) else return 0
  prove every car in 0..choices.car_count {
    @is_between(car, day, day) == @days[number].ledger.members.has(car)
  }

  @days[number].ledger.count_in(slot, choices)
}

pub fn Calendar.has_cars(self, day: Int, choices: ProofOnly<Choices>) -> Bool {
  proved require @is_right(choices)
  claim result == any car: Int { @day_of(car) == day }

  @numbers.get(day) is some(number) and @days[number].ledger.cars > 0
}

pub fn Calendar.is_within(self, first: Int, last: Int) -> Bool {
  claim if result {
    every car: Int { @is_between(car, first, last) == (@day_of(car) is not none) }
  }

  @numbers.all((day, _) => first <= day <= last)
}

// Adds up the counts from the first day to the last, including both.
pub fn Calendar.counts_between(self, first: Int, last: Int, choices: Choices) -> List<u32> {
  proved require @is_right(choices)
  claim result.size == choices.layout.slot_total()
  claim every slot, count in result { count == @true_count(first, last, slot, choices) }

  var totals = List.filled(choices.slot_count(), u32(0))
  if first == last {
    @add_day(first, edit totals, choices)
    return totals
  }

  for number, day in @days {
    invariant every slot, total in totals {
      total == @count_before(number, first, last, slot, choices)
    }

    prove every slot in 0..totals.size {
      @count_before(number + 1, first, last, slot, choices)
        == @count_before(number, first, last, slot, choices)
          + if first <= day.day <= last { true_count(day.ledger.members, slot, choices) } else { 0 }
    } by {
      one_more_day(self, number, first, last, slot, choices)
    }

    if first <= day.day <= last { day.ledger.add_to(edit totals, choices) }
  }

  totals
}

// Adds one day's counts to `totals`.
pub fn Calendar.add_day(self, day: Int, edit totals: [u32], choices: Choices) {
  require totals.size == choices.slot_count()
  proved require @is_right(choices)
  claim every slot, total in totals {
    total == (old totals)[slot] + @true_count(day, day, slot, choices)
  }

  number = @numbers.get(day) else return
  prove every car in 0..choices.car_count {
    @is_between(car, day, day) == @days[number].ledger.members.has(car)
  }

  @days[number].ledger.add_to(edit totals, choices)
}

// Returns the days that have cars, after one day and up to and including another, in order.
pub fn Calendar.days_after(self, start: Int, last: Int) -> List<Int> {
  claim every day in result { start < day <= last }
  claim is_rising(result)
  claim every car: Int {
    if @day_of(car) is some(day) and start < day <= last { result.has(day) }
  }

  @numbers.keys().filter(day => start < day <= last).sorted()
}
