// One family's compiled rules, and the answers that they've given.
import ./answers { Answers, max_direct_bits }
import ./bank
import ./decision { Choice, Decision }
import ./fittings { Fittings, TileKeys, tile_size }
import ./keys { is_key }
import ./layout { Field }
import ./meaning { first_match }
import ./ordering { is_distinct }
import ./rules { OptionId, Rule }

// A family's rules never change, so its answers can't go stale. An edit makes a new Family.
pub type Family {
  pub readonly decision: Decision,
  pub readonly field: Field,
  pub readonly evaluations: Int = 0,
  pub readonly answers: Answers?,  // This is none once they've moved to a bank.
  pub readonly rules: ProofOnly<List<Rule>>,
  pub readonly evaluated: ProofOnly<List<List<u32>>> = proof_only([]),
}
  claim @decision.is_for(@rules)
  // The rules are evaluated only for cars' keys, and never twice for the same one.
  claim @evaluations == @evaluated.size,
    every key in @evaluated { is_some_key(key, @decision.examined) }
  claim is_distinct(@evaluated)
  claim if @answers is some(known) {
    every key in @evaluated { known.answer(key) is not none }
  }
  // Each answer that it remembers is that of these rules.
  claim if @answers is some(known) {
    known.has_width(@decision.examined.size) and every key: List<u32> {
      if known.answer(key) is some(choice) { choice == @decision.answer(key) }
    }
  } else {
    @field.place is :lane(_) and @decision.examined.size <= max_direct_bits
  }
  // Every evaluation goes on the list, and none is ever taken off.
  claim every method {
    (old @evaluated).is_prefix_of(@evaluated)
      and Decision.choose.calls.size == @evaluated.size - (old @evaluated).size
  }

pub spec fn is_some_key(key: [u32], examined: [OptionId]) -> Bool {
  any car: List<u32> { is_key(key, examined, car) }
}

// Says whether the two differ in no more than their answers.
pub spec fn Family.is_like(self, other: Family) -> Bool {
  identical(@decision, other.decision)
    and @field == other.field
    and identical(@rules, other.rules)
    and (@answers is none) == (other.answers is none)
}

pub fn Family.new(take decision: Decision, field: Field, rules: [Rule]) -> Family {
  proved require decision.is_for(rules)
  claim identical(result.decision, decision), result.field == field, identical(result.rules, rules)
  claim result.answers is not none, result.evaluations == 0

  answers = Answers.new(decision.examined.size, decision.choice_count)
  Family { decision, field, answers, rules: proof_only(rules) }
}

pub fn Family.is_direct(self) -> Bool { @decision.examined.size <= max_direct_bits }

// Returns the lane where its array belongs, or none if it keeps its own table.
pub fn Family.bank_lane(self) -> u32? {
  if @field.place is :lane(lane) and @is_direct() { lane } else { none }
}

// Evaluates the rules of a family whose answers are in a bank.
pub fn Family.evaluate(edit self, key: [u32]) -> Choice {
  proved require @answers is none, is_some_key(key, @decision.examined), not @evaluated.has(key)
  claim result == @decision.answer(key), @is_like(old self), @evaluated == old @evaluated + [key]

  @evaluations += 1
  @evaluated = proof_only(@evaluated + [key])
  @decision.choose(key)
}

pub inline fn Family.choose(edit self, key: [u32]) -> Choice {
  proved require is_some_key(key, @decision.examined)
  claim result == @decision.answer(key), @is_like(old self)

  edit known = @answers else panic("a family in a bank is looked up there")
  if known.get(key) is some(choice) { return choice }
  choice = @decision.choose(key)
  known.put(key, choice)
  @evaluations += 1
  @evaluated = proof_only(@evaluated + [key])
  choice
}

// Returns each car's choice in a family that's not yet in a catalog, or zero for a spare number.
pub fn Family.classify_all(edit self, cars: Fittings, car_count: Size) -> List<Choice> {
  claim @is_like(old self), result.size == car_count
  claim every car, choice in result {
    if cars.options.get(car) is some(options) { choice == first_match(@rules, options) }
  }

  var by_car = List.filled(car_count, u32(0)), found = TileKeys.new(@decision.examined.size)
  for tile in 0..cars.tile_count() {
    cars.squeeze(tile, @decision.examined, edit found)
    for k in 0..tile_size {
      invariant @is_like(old self), is_classified(by_car, tile * tile_size + k, @rules, cars)

      if found.has(k) { by_car[tile * tile_size + k] = @choose(found.key(k)) }
    }
  }

  by_car
}

spec fn is_classified(by_car: [Choice], count: Int, rules: [Rule], cars: Fittings) -> Bool {
  every car, choice in by_car {
    if car < count and cars.options.get(car) is some(options) {
      choice == first_match(rules, options)
    }
  }
}

// Returns its direct array as a bank stores it.
pub fn Family.array(self) -> List<u8> {
  claim @answers is some(known)
    and result.size == 1 << @decision.examined.size
    and every key, answer in result {
      known.answer([u32(key)]) == if answer == bank.unknown { none } else { Int(answer) }
    }

  some(:direct(array)) = @answers else panic("only a direct array goes in a bank")
  if (array.max() else 0) > bank.unknown { panic("a field in a group has few choices") }
  array.map(stored => if stored == 0 { bank.unknown } else { u8(stored - 1) })
}

pub spec fn Family.is_moved(self, was: Family) -> Bool {
  identical(@decision, was.decision)
    and @field == was.field
    and identical(@rules, was.rules)
    and @evaluated == was.evaluated
    and @answers is none
}

// Drops its own array, which a bank has copied.
pub fn Family.move_to_bank(edit self) {
  require @bank_lane() is not none
  claim @is_moved(old self)

  @answers = none
}
