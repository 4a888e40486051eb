part of ledger

proof fn one_more_member(fewer: SpecSet<Int>, more: SpecSet<Int>, car: Car, choices: Choices) {
  require car < choices.car_count, not fewer.has(car)
  require every other: Int { more.has(other) == (other == car or fewer.has(other)) }
  claim size_of(more, choices.car_count) == size_of(fewer, choices.car_count) + 1
  claim every slot in 0..choices.layout.slot_total() {
    true_count(more, slot, choices) == true_count(fewer, slot, choices) + choices.share(car, slot)
  }
}

pub proof fn blank_is_right(ledger: Ledger, choices: Choices) {
  require ledger.is_blank()
  claim ledger.is_right(choices)
}

pub proof fn what_right_means(ledger: Ledger, choices: Choices) {
  require ledger.is_right(choices)
  claim every car: Int {
    if ledger.members.has(car) { 0 <= car < choices.car_count and ledger.cars > 0 }
  }

  claim every car: Car {
    if ledger.notes(car) { car < choices.car_count }
  }

  claim every slot in 0..choices.layout.slot_total() {
    ledger.count(slot, choices) == true_count(ledger.members, slot, choices)
  }
}

// A ledger needs only the records of its members, and of the cars that it has notes of.
pub proof fn survives_store(ledger: Ledger, earlier: Choices, choices: Choices, car: Car) {
  require ledger.is_right(earlier), choices.differs_only_in(earlier, car)
  require not ledger.members.has(car), not ledger.notes(car)
  claim ledger.is_right(choices)

  prove every slot in 0..choices.layout.slot_total() {
    ledger.count(slot, choices) == ledger.count(slot, earlier)
      and true_count(ledger.members, slot, choices) == true_count(ledger.members, slot, earlier)
  } by {
    same_shares(ledger, earlier, choices, slot)
  }
}

proof fn same_shares(ledger: Ledger, earlier: Choices, choices: Choices, slot: Int) {
  require earlier.car_count <= choices.car_count
  require every car in ledger.added { choices.share(car, slot) == earlier.share(car, slot) }
  require every car in ledger.removed { choices.share(car, slot) == earlier.share(car, slot) }
  require every car in 0..choices.car_count {
    if ledger.members.has(car) {
      car < earlier.car_count and choices.share(car, slot) == earlier.share(car, slot)
    }
  }

  claim ledger.count(slot, choices) == ledger.count(slot, earlier)
  claim true_count(ledger.members, slot, choices) == true_count(ledger.members, slot, earlier)

  prove every n in 0..=choices.car_count {
    range_list(0, n).sum(car => if ledger.members.has(car) { choices.share(car, slot) } else { 0 })
      == range_list(0, min(n, earlier.car_count))
        .sum(car => if ledger.members.has(car) { earlier.share(car, slot) } else { 0 })
  }
}

proof fn counts_after_new_field(ledger: Ledger, earlier: Choices, choices: Choices) {
  require ledger.is_right(earlier),
    choices.layout.extends(earlier.layout),
    choices.has_same_choices(earlier)
  claim every slot in 0..earlier.layout.slot_total() {
    ledger.count(slot, choices) == true_count(ledger.members, slot, choices)
  } by {
    same_shares(ledger, earlier, choices, slot)
  }

  claim every slot in earlier.layout.slot_total()..choices.layout.slot_total() {
    is_zero = choices.layout.choice_at(slot) == 0
    choices.shares(ledger.added, slot) == (if is_zero { ledger.added.size } else { 0 })
      and choices.shares(ledger.removed, slot) == (if is_zero { ledger.removed.size } else { 0 })
      and true_count(ledger.members, slot, choices) == (if is_zero { ledger.cars } else { 0 })
  } by {
    prove not earlier.layout.has_place(choices.layout.place_at(slot))
    prove every car in 0..choices.car_count {
      choices.share(car, slot) == Int(choices.layout.choice_at(slot) == 0)
    }
  }
}

proof fn counts_after_rewrite(
  ledger: Ledger,
  earlier: Choices,
  choices: Choices,
  field: Field,
  by_car: [Choice],
) {
  require ledger.is_right(earlier), choices.is_rewrite_of(earlier, field.place, by_car)
  claim every slot in 0..choices.layout.slot_total() {
    if choices.layout.place_at(slot) != field.place {
      ledger.count(slot, choices) == true_count(ledger.members, slot, choices)
    }
  } by {
    same_shares(ledger, earlier, choices, slot)
  }

  claim every slot in 0..choices.layout.slot_total() {
    if choices.layout.place_at(slot) == field.place {
      choice = choices.layout.choice_at(slot)
      choices.shares(ledger.added, slot) == notes_with(ledger.added, by_car, choice)
        and choices.shares(ledger.removed, slot) == notes_with(ledger.removed, by_car, choice)
        and true_count(ledger.members, slot, choices) == choosers(ledger.members, by_car, choice)
    }
  } by {
    prove every car in 0..choices.car_count {
      choices.share(car, slot) == Int(by_car[car] == choices.layout.choice_at(slot))
    }
  }
}

// A ledger with no counts is right whatever its cars' records hold.
proof fn list_is_right(ledger: Ledger, choices: Choices) {
  require ledger.settled is none, every car in ledger.added { car < choices.car_count }
  claim ledger.added.size == size_of(ledger.members, choices.car_count)
  claim every slot in 0..choices.layout.slot_total() {
    ledger.count(slot, choices) == true_count(ledger.members, slot, choices)
  }

  list_adds_up(ledger.members, ledger.added, choices)
}

proof fn list_adds_up(members: SpecSet<Int>, cars: [Car], choices: Choices) {
  require is_list_of(members, cars), every car in cars { car < choices.car_count }
  claim cars.size == size_of(members, choices.car_count)
  claim every slot in 0..choices.layout.slot_total() {
    choices.shares(cars, slot) == true_count(members, slot, choices)
  }

  if cars.last() is some(car) {
    list_adds_up(members.without(car), cars[..cars.size - 1], choices)
    one_more_member(members.without(car), members, car, choices)
  }
}
