// Counts each day's cars by slot. Quantities of parts are worked out from these counts when they're
// asked for, so an order costs the same to add or move however many parts its rules list.
//
// A day's counts take far more memory than a car's record, so a move only notes the car in both
// days. A day settles a whole batch of notes in one pass, and a read adds in those that are
// waiting.
import ./choices { Car, Choices, Record, max_batch }
import ./decision { Choice }
import ./layout { Field, Slot }

// The counts of some cars are `settled`, plus the cars in `added`, less those in `removed`.
// `settled` is empty until it's first needed, so a day with few cars takes little memory.
type Ledger {
  cars: Size = 0,
  settled: List<u32> = [],
  added: List<Car> = [],
  removed: List<Car> = [],
}

// The position of a day's ledger. A car that has been removed is on `no_day`.
type DayNumber = u32
const no_day: DayNumber = 0

// When one day's batch is full, all those that are this large are settled, on as many cores.
const nearly_full = max_batch * 3 / 4
const max_due = 64

type Day { day: Int = 0, ledger: Ledger = Ledger {} }

pub type Tally {
  choices: Choices = Choices.new(),
  days: List<Day> = [Day {}],
  numbers: Map<Int, DayNumber> = Map(),  // Only days that have cars are kept.
  spare_numbers: List<DayNumber> = [],
  due: List<DayNumber> = [],  // Days that have had a nearly full batch.
  all_days: Ledger = Ledger {},
  day_of_car: List<DayNumber> = [],
  retired: List<Car> = [],  // Cars that were removed, but whose records a ledger may still need.
  spare_cars: List<Car> = [],
}

pub fn Tally.new() -> Tally { Tally {} }

// Returns one more than the highest number that a car has had.
pub fn Tally.car_count(self) -> Size { @day_of_car.size }

pub fn Tally.blank_record(self) -> Record { @choices.blank_record() }

pub fn Tally.add_car(edit self, day: Int, record: Record) -> Car {
  car = @spare_cars.pop() else {
    @day_of_car.push(no_day)
    u32(@day_of_car.size - 1)
  }

  @choices.store(car, record)
  @all_days.add(car)
  if @all_days.waiting() == max_batch { @all_days.settle(@choices) }
  @enter(car, day)
  car
}

pub fn Tally.move_car(edit self, car: Car, day: Int) {
  claim @has_same_total(old self)

  @leave(car)
  @enter(car, day)
}

pub fn Tally.remove_car(edit self, car: Car) {
  @leave(car)
  @all_days.remove(car)
  if @all_days.waiting() == max_batch { @all_days.settle(@choices) }
  @retired.push(car)

  // Waiting for a share of the cars spreads the cost of visiting every day.
  if @retired.size > @car_count() / 64 {
    @days.parallel_each((_, edit day) => day.ledger.settle(@choices))
    @all_days.settle(@choices)
    @spare_cars.append(@retired.take())
  }
}

fn Tally.enter(edit self, car: Car, day: Int) {
  number = @numbers.get(day) else @open(day)
  @days[number].ledger.add(car)
  @day_of_car[car] = number
  @keep_room(number)
}

fn Tally.open(edit self, day: Int) -> DayNumber {
  number = @spare_numbers.pop() else {
    @days.push(Day {})
    u32(@days.size - 1)
  }

  @days[number].day = day
  @numbers[day] = number
  number
}

fn Tally.leave(edit self, car: Car) {
  number = replace(edit @day_of_car[car], no_day)
  edit day = @days[number]
  day.ledger.remove(car)
  if day.ledger.cars > 0 { return @keep_room(number) }

  // A count that was left behind would otherwise vanish from the totals unnoticed.
  day.ledger.settle(@choices)
  if (day.ledger.settled.max() else 0) > 0 { panic("a day with no cars needs no parts") }
  day.ledger = Ledger {}
  @numbers.swap_remove(day.day)
  @spare_numbers.push(number)
}

// Makes sure that a day that has just had a note has room for another.
inline fn Tally.keep_room(edit self, number: DayNumber) {
  waiting = @days[number].ledger.waiting()
  if waiting == nearly_full { @due.push(number) }
  if waiting == max_batch or @due.size == max_due { @settle_due() }
}

fn Tally.settle_due(edit self) {
  numbers = Set.of(@due.take()).keys()
  var ledgers = numbers.map(number => replace(edit @days[number].ledger, Ledger {}))
  ledgers.parallel_each((_, edit ledger) => ledger.settle(@choices))
  for at, ledger in take ledgers { @days[numbers[at]].ledger = ledger }
}

inline fn Ledger.add(edit self, car: Car) {
  @cars += 1
  @added.push(car)
}

inline fn Ledger.remove(edit self, car: Car) {
  @cars -= 1
  @removed.push(car)
}

fn Ledger.waiting(self) -> Size { @added.size + @removed.size }

fn Ledger.settle(edit self, choices: Choices) {
  if @waiting() == 0 { return }
  if @settled.is_empty() { @settled = List.filled(choices.slot_count(), u32(0)) }
  choices.count(@added, @removed, edit @settled)
  @added.clear()
  @removed.clear()
}

// Returns a field for a family that has this many choices. It has to be rewritten before its slots
// are read.
pub fn Tally.take_field(edit self, choice_count: Size) -> Field {
  @choices.take_field(choice_count)
}

pub fn Tally.give_back(edit self, field: Field) { @choices.give_back(field) }

// Stores each car's choice in a field, and counts that field again on every day.
pub fn Tally.rewrite(edit self, field: Field, by_car: [Choice]) {
  require by_car.size == @car_count()

  @choices.rewrite(field, by_car)
  values = field.value_count()
  var counts = List.filled(@days.size * values, u32(0)), totals = List.filled(values, u32(0))
  for car, number in @day_of_car { counts[number * values + by_car[car]] += 1 }

  for _, number in @numbers {
    edit day_counts = counts.chunk(number, values)
    for choice, count in day_counts { totals[choice] += count }
    @days[number].ledger.rewrite(field, by_car, edit day_counts, @choices)
  }

  @all_days.rewrite(field, by_car, edit totals, @choices)
}

// Sets a field's settled counts so that, with the cars that are waiting, they come to `counts`.
fn Ledger.rewrite(edit self, field: Field, by_car: [Choice], edit counts: [u32], choices: Choices) {
  settled_cars = @cars + @removed.size - @added.size
  if @settled.is_empty() and settled_cars == 0 { return }
  for car in @removed { counts[by_car[car]] += 1 }
  for car in @added { counts[by_car[car]] -= 1 }

  choices.extend_counts(edit @settled, u32(settled_cars))
  for choice, count in counts { @settled[field.slot(u32(choice))] = count }
}

// Returns how many of a day's cars are counted in one slot.
pub fn Tally.count_on(self, day: Int, slot: Slot) -> Int {
  @days[@numbers.get(day) else return 0].ledger.count_in(slot, @choices)
}

fn Ledger.count_in(self, slot: Slot, choices: Choices) -> Int {
  settled = if @settled.is_empty() { 0 } else { Int(@settled[slot]) }
  settled + choices.count_in(slot, @added) - choices.count_in(slot, @removed)
}

// Adds up the counts from the first day to the last, including both.
pub fn Tally.counts_between(self, first: Int, last: Int) -> List<u32> {
  var totals = List.filled(@choices.slot_count(), u32(0))
  if first == last {
    if @numbers.get(first) is some(number) { @days[number].ledger.add_to(edit totals, @choices) }
  } else if @numbers.all((day, _) => first <= day <= last) {
    @all_days.add_to(edit totals, @choices)
  } else {
    for day, number in @numbers {
      if first <= day <= last { @days[number].ledger.add_to(edit totals, @choices) }
    }
  }

  totals
}

simd fn Ledger.add_to(self, edit totals: [u32], choices: Choices) {
  require @settled.size <= totals.size

  for slot, count in @settled { totals[slot] += count }
  if @waiting() > 0 { choices.count(@added, @removed, edit totals) }
}

// Says whether both have all that `counts_between` reads when the range has every day in it.
pub spec fn Tally.has_same_total(self, other: Tally) -> Bool {
  identical(@all_days, other.all_days) and identical(@choices, other.choices)
}
