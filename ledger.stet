// Counts one set of cars by slot.
//
// The counts take far more memory than a car's record, so a car that comes or goes is only noted.
// A ledger settles a whole batch of notes in one pass, and a read adds in those that are waiting.
part proofs/ledger

import ./choices { Car, Choices, max_batch }
import ./decision { Choice }
import ./layout { Field, Slot }
import ./ordering { is_distinct }

// With this many cars, the counts take about as much memory as the cars' records do.
pub const busy_cars = max_batch * 3 / 4

// The counts are `settled`, plus the cars in `added`, less those in `removed`.
pub type Ledger {
  pub readonly cars: Size = 0,
  settled: List<u32>? = none,
  added: List<Car> = [],
  removed: List<Car> = [],
  pub readonly members: ProofOnly<SpecSet<Int>> = proof_only(SpecSet<Int>()),
}
  // Only a busy ledger is given counts, so they never take memory for every rule on every day.
  claim every method {
    if (old @settled) is none and @settled is not none { @cars >= busy_cars }
  }
  // Until then, it's just a list of its cars.
  claim if @settled is none { @removed.is_empty() and is_list_of(@members, @added) }

spec fn is_list_of(members: SpecSet<Int>, cars: [Car]) -> Bool {
  (every car: Int {
    members.has(car) == any listed in cars { listed == car }
  }) and is_distinct(cars)
}

// The count that the ledger keeps for a slot.
pub spec fn Ledger.count(self, slot: Int, choices: Choices) -> Int {
  (if @settled is some(counts) { counts.get(slot) else 0 } else { 0 })
    + choices.shares(@added, slot)
    - choices.shares(@removed, slot)
}

// What that count should be.
pub spec fn true_count(members: SpecSet<Int>, slot: Int, choices: Choices) -> Int {
  range_list(0, choices.car_count)
    .sum(car => if members.has(car) { choices.share(car, slot) } else { 0 })
}

spec fn size_of(members: SpecSet<Int>, car_count: Size) -> Int {
  range_list(0, car_count).sum(car => Int(members.has(car)))
}

// Says whether the ledger's counts are those of its members' records.
pub spec fn Ledger.is_right(self, choices: Choices) -> Bool {
  opaque

  slot_count = choices.layout.slot_total()
  (if @settled is some(counts) { counts.size == slot_count })
    and (every car in @added { car < choices.car_count })
    and (every car in @removed { car < choices.car_count })
    and (every car: Int {
      if @members.has(car) { 0 <= car < choices.car_count }
    })
    and @cars == size_of(@members, choices.car_count)
    and every slot in 0..slot_count { @count(slot, choices) == true_count(@members, slot, choices) }
}

// Says whether a note is waiting that needs the car's record.
pub spec fn Ledger.notes(self, car: Car) -> Bool { @added.has(car) or @removed.has(car) }

// Says whether it needs the record of no car that has left.
pub spec fn Ledger.notes_only_members(self) -> Bool {
  every car: Car {
    if @notes(car) { @members.has(car) }
  }
}

pub spec fn Ledger.is_blank(self) -> Bool {
  @cars == 0
    and @settled is none
    and @added.is_empty()
    and @removed.is_empty()
    and every car: Int { not @members.has(car) }
}

pub spec fn Ledger.has_same_cars(self, other: Ledger) -> Bool {
  identical(@members, other.members) and every car: Car {
    if @notes(car) { other.notes(car) }
  }
}

pub fn Ledger.new() -> Ledger {
  claim result.is_blank()

  Ledger {}
}

pub inline fn Ledger.add(edit self, car: Car, choices: Choices) {
  proved require @is_right(choices), car < choices.car_count, not @members.has(car)
  claim @is_right(choices)
  claim every other: Int {
    @members.has(other) == (other == car or (old @members).has(other))
  }

  claim every other: Car { @notes(other) == (other == car or (old self).notes(other)) }

  proof one_more_member(@members, @members.with_key(car), car, choices)
  @cars += 1
  @added.push(car)
  @members = proof_only(@members.with_key(car))
}

pub inline fn Ledger.remove(edit self, car: Car, choices: Choices) {
  proved require @is_right(choices), @members.has(car)
  claim @is_right(choices)
  claim every other: Int {
    @members.has(other) == (other != car and (old @members).has(other))
  }

  claim every other: Car { other == car or @notes(other) == (old self).notes(other) }

  proof one_more_member(@members.without(car), @members, car, choices)
  @cars -= 1
  if @settled is none {
    @added.swap_remove(@added.find(car) else panic("a ledger with no counts lists its cars"))
  } else {
    @removed.push(car)
  }

  @members = proof_only(@members.without(car))
}

pub fn Ledger.has_counts(self) -> Bool { @settled is not none }

pub fn Ledger.waiting(self) -> Size { @added.size + @removed.size }

// Counts the cars that are waiting, unless they're all that a ledger with few cars has.
pub fn Ledger.settle(edit self, choices: Choices) {
  proved require @is_right(choices)
  claim @is_right(choices), @cars == old @cars
  claim @has_same_cars(old self), @notes_only_members(), @waiting() < busy_cars

  proof if @settled is none { list_is_right(self, choices) }
  if @settled is none and @cars >= busy_cars {
    @settled = List.filled(choices.slot_count(), u32(0))
  }

  edit counts = @settled else return
  if @added.is_empty() and @removed.is_empty() { return }
  choices.count(@added, @removed, edit counts)
  @added.clear()
  @removed.clear()
}

// Gives the settled counts the slots of a new field, in which every car has a zero.
pub fn Ledger.extend(edit self, choices: Choices, earlier: ProofOnly<Choices>) {
  proved require @is_right(earlier),
    choices.layout.extends(earlier.layout),
    choices.has_same_choices(earlier)
  claim @is_right(choices), @has_same_cars(old self)

  proof counts_after_new_field(self, earlier, choices)
  settled_cars = @cars + @removed.size - @added.size
  if edit @settled is some(counts) {
    choices.extend_counts(edit counts, u32(settled_cars))
  } else {
    proof list_is_right(self, choices)
  }
}

// How many of the members have this choice.
pub spec fn choosers(members: SpecSet<Int>, by_car: [Choice], choice: Int) -> Int {
  range_list(0, by_car.size)
    .sum(car => Int(members.has(car) and by_car.get(car) is some(chosen) and chosen == choice))
}

// Sets a field's settled counts so that, with the cars that are waiting, they come to `totals`.
// A ledger that has no counts needs no totals.
pub fn Ledger.rewrite(
  edit self,
  field: Field,
  by_car: [Choice],
  totals: [u32],
  choices: Choices,
  earlier: ProofOnly<Choices>,
) {
  proved require @is_right(earlier),
    choices.layout.has(field),
    choices.is_rewrite_of(earlier, field.place, by_car)
  proved require not @has_counts() or totals.size == 1 << field.bits
  proved require every choice, total in totals { total == choosers(@members, by_car, choice) }
  claim @is_right(choices), @has_same_cars(old self)

  proof counts_after_rewrite(self, earlier, choices, field, by_car)
  proof layout.slots_of_field(choices.layout, field)
  proof if @settled is none { list_is_right(self, choices) }
  edit settled = @settled else return
  counts = without_notes(totals, @added, @removed, by_car)
  spec was = settled
  for choice, count in counts {
    invariant settled.size == was.size and every slot, now in settled {
      now
        == if choices.layout.place_at(slot) == field.place
            and choices.layout.choice_at(slot) < choice {
              counts[choices.layout.choice_at(slot)]
            } else {
              was[slot]
            }
    }

    settled[field.slot(u32(choice))] = count
  }
}

spec fn notes_with(cars: [Car], by_car: [Choice], choice: Int) -> Int {
  cars.sum(car => Int(by_car.get(car) is some(chosen) and chosen == choice))
}

fn without_notes(totals: [u32], added: [Car], removed: [Car], by_car: [Choice]) -> List<u32> {
  claim result.size == totals.size
  claim every choice, count in result {
    count
      == totals[choice] + notes_with(removed, by_car, choice) - notes_with(added, by_car, choice)
  }

  var counts = totals.list()
  for car in removed { counts[by_car[car]] += 1 }

  for at, car in added {
    invariant every choice, count in counts {
      count
        == totals[choice]
          + notes_with(removed, by_car, choice)
          - notes_with(added[..at], by_car, choice)
    }

    counts[by_car[car]] -= 1
  }

  counts
}

pub fn Ledger.count_in(self, slot: Slot, choices: Choices) -> Int {
  proved require @is_right(choices)
  claim result == true_count(@members, slot, choices)

  settled = if @settled is some(counts) { Int(counts[slot]) } else { 0 }
  settled + choices.count_in(slot, @added) - choices.count_in(slot, @removed)
}

pub simd fn Ledger.add_to(self, edit totals: [u32], choices: Choices) {
  require totals.size == choices.slot_count(), (@settled?.size else 0) <= totals.size
  proved require @is_right(choices)
  claim every slot, total in totals {
    total == (old totals)[slot] + true_count(@members, slot, choices)
  }

  if @settled is some(counts) {
    for slot, count in counts { totals[slot] += count }
  }

  if @waiting() > 0 { choices.count(@added, @removed, edit totals) }
}
