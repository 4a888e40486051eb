// Counts each day's cars by slot. Quantities of parts are worked out from these counts when they're
// asked for, so an order costs the same to add or move however many parts its rules list.
import ./calendar { Calendar }
import ./choices { Car, Choices, Record, max_batch }
import ./decision { Choice }
import ./layout { Field, Place, Slot }
import ./ledger { Ledger }
import ./ordering { is_distinct }

pub type Tally {
  pub readonly choices: Choices = Choices.new(),
  pub readonly calendar: Calendar = Calendar.new(),
  all_days: Ledger = Ledger.new(),
  retired: List<Car> = [],  // Cars that were removed, but whose records a ledger may still need.
  spare_cars: List<Car> = [],
}
  // Each day's counts are those of its cars, and the overall counts are those of all the days'.
  claim @calendar.car_count() == @choices.car_count, @calendar.is_right(@choices)
  claim @all_days.is_right(@choices)
  claim every car: Int {
    @all_days.members.has(car) == (@calendar.day_of(car) is not none)
  }
  // A number is only used again when nothing needs its old record.
  claim every car in @retired {
    car < @choices.car_count and @calendar.day_of(car) is none and not @spare_cars.has(car)
  }
  claim every car in @spare_cars {
    car < @choices.car_count
      and @calendar.day_of(car) is none
      and not @calendar.notes(car)
      and not @all_days.notes(car)
  }
  claim is_distinct(@retired), is_distinct(@spare_cars)

// Returns none if the car isn't scheduled.
pub spec fn Tally.day_of(self, car: Int) -> Int? { @calendar.day_of(car) }

// How many cars from the first day to the last have the slot's choice in their records.
pub spec fn Tally.true_count(self, first: Int, last: Int, slot: Int) -> Int {
  @calendar.true_count(first, last, slot, @choices)
}

pub spec fn Tally.has_same_days(self, earlier: Tally) -> Bool {
  every car: Int { @day_of(car) == earlier.day_of(car) }
}

pub spec fn Tally.has_same_days_except(self, earlier: Tally, car: Car) -> Bool {
  every other: Int { other == car or @day_of(other) == earlier.day_of(other) }
}

// Says whether the counts that the days keep add up to the same in both.
pub spec fn Tally.has_same_total(self, other: Tally) -> Bool {
  identical(@choices, other.choices) and every slot in 0..@choices.layout.slot_total() {
    @calendar.sum_of_days(slot, @choices) == other.calendar.sum_of_days(slot, other.choices)
  }
}

pub fn Tally.new() -> Tally {
  claim every car: Int { result.day_of(car) is none }

  all_days = Ledger.new()
  choices = Choices.new()
  Tally { choices, all_days }
}

// Returns one more than the highest number that a car has had.
pub fn Tally.car_count(self) -> Size { @choices.car_count }

pub fn Tally.blank_record(self) -> Record { @choices.blank_record() }

pub fn Tally.add_car(edit self, day: Int, record: Record) -> Car {
  claim (old self).day_of(result) is none,
    @day_of(result) == day,
    @has_same_days_except(old self, result)
  claim @choices.differs_only_in(old @choices, result)
  claim every place: Place { @choices.choice(result, place) == record.choice(place) }

  car = @spare_cars.pop() else @calendar.add_number()
  proof if car >= @choices.car_count { calendar.notes_are_of_cars(@calendar, @choices, car) }
  @choices.store(car, record)
  proof ledger.survives_store(@all_days, old @choices, @choices, car)
  @all_days.add(car, @choices)
  if @all_days.waiting() == max_batch { @all_days.settle(@choices) }
  @calendar.enter(car, day, @choices)
  car
}

pub fn Tally.move_car(edit self, car: Car, day: Int) {
  proved require @day_of(car) is not none
  claim @day_of(car) == day, @has_same_days_except(old self, car)
  claim @has_same_total(old self)

  @calendar.leave(car, @choices)
  @calendar.enter(car, day, @choices)
  prove every slot in 0..@choices.layout.slot_total() {
    @calendar.sum_of_days(slot, @choices) == (old @calendar).sum_of_days(slot, @choices)
  } by {
    calendar.days_add_up(@calendar, slot, @choices)
    calendar.days_add_up(old @calendar, slot, @choices)
  }
}

pub fn Tally.remove_car(edit self, car: Car) {
  proved require @day_of(car) is not none
  claim @day_of(car) is none,
    @has_same_days_except(old self, car),
    identical(@choices, old @choices)

  @calendar.leave(car, @choices)
  @all_days.remove(car, @choices)
  if @all_days.waiting() == max_batch { @all_days.settle(@choices) }
  @retired.push(car)

  // Waiting for a share of the cars spreads the cost of visiting every day.
  if @retired.size > @car_count() / 64 { @release_retired() }
}

fn Tally.release_retired(edit self) {
  claim @has_same_days(old self), identical(@choices, old @choices)

  @calendar.settle_all(@choices)
  @all_days.settle(@choices)
  @spare_cars.append(@retired.take())
}

// Returns a field for a family that has this many choices. It may still hold an earlier family's.
pub fn Tally.take_field(edit self, choice_count: Size) -> Field {
  claim @choices.layout.has(result),
    choice_count <= 1 << result.bits,
    @choices.layout.extends((old @choices).layout)
  claim not (old @choices).layout.taken.has(result.place)
  claim every place: Place {
    @choices.layout.taken.has(place)
      == (place == result.place or (old @choices).layout.taken.has(place))
  }

  claim @choices.has_same_choices(old @choices), @has_same_days(old self)

  earlier: ProofOnly<Choices> = proof_only(@choices)
  field = @choices.take_field(choice_count)
  @calendar.extend(@choices, earlier)
  @all_days.extend(@choices, earlier)
  field
}

pub fn Tally.give_back(edit self, field: Field) {
  proved require @choices.layout.has(field), @choices.layout.taken.has(field.place)
  claim every place: Place {
    @choices.layout.taken.has(place)
      == (place != field.place and (old @choices).layout.taken.has(place))
  }

  claim @choices.layout.has_same_fields((old @choices).layout),
    @choices.has_same_choices(old @choices)
  claim identical(@calendar, old @calendar)

  @choices.give_back(field)
}

// Stores each car's choice in a field, and counts that field again on every day.
pub fn Tally.rewrite(edit self, field: Field, by_car: [Choice]) {
  require by_car.size == @car_count()
  proved require @choices.layout.has(field)
  claim @choices.is_rewrite_of(old @choices, field.place, by_car), @has_same_days(old self)

  earlier: ProofOnly<Choices> = proof_only(@choices)
  @choices.rewrite(field, by_car)
  totals = @calendar.rewrite(field, by_car, @choices, earlier)

  @all_days.rewrite(field, by_car, totals, @choices, earlier)
}

pub fn Tally.has_cars_on(self, day: Int) -> Bool {
  claim result == any car: Int { @day_of(car) == day }

  @calendar.has_cars(day, proof_only(@choices))
}

// Returns how many of a day's cars are counted in one slot.
pub fn Tally.count_on(self, day: Int, slot: Slot) -> Int {
  claim result == @true_count(day, day, slot)

  @calendar.count_on(day, slot, @choices)
}

// Adds up the counts from the first day to the last, including both.
pub fn Tally.counts_between(self, first: Int, last: Int) -> List<u32> {
  claim result.size == @choices.layout.slot_total()
  claim every slot, count in result { count == @true_count(first, last, slot) }

  if first == last or not @calendar.is_within(first, last) {
    return @calendar.counts_between(first, last, @choices)
  }

  var totals = List.filled(@choices.slot_count(), u32(0))
  @all_days.add_to(edit totals, @choices)

  totals
}
