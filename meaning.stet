// Says what rules mean for one car, with no keys, tables or counts. The claims are stated in these
// terms, so the code must never use them.
import ./rules { Condition, OptionId, Rule, Usage }

// A car is the list of its options' numbers.
pub spec fn has_option(car: [u32], option: Int) -> Bool {
  any fitted in car { fitted == option }
}

pub spec fn is_met(condition: Condition, car: [u32]) -> Bool {
  match condition {
    :option(option) => has_option(car, option)
    :unless(inner) => not is_met(inner, car)
    :all_of(terms) => every term in terms { is_met(term, car) }
    :any_of(terms) => any term in terms { is_met(term, car) }
  }
}

// The position of the first rule that the car meets, or the number of rules if it meets none.
pub spec fn first_match(rules: [Rule], car: [u32]) -> Int {
  claim 0 <= result <= rules.size

  rules.find_where(rule => is_met(rule.condition, car)) else rules.size
}

pub spec fn names(condition: Condition, option: OptionId) -> Bool {
  match condition {
    :option(named) => named == option
    :unless(inner) => names(inner, option)
    :all_of(terms) | :any_of(terms) => any term in terms { names(term, option) }
  }
}

pub spec fn examines(rules: [Rule], option: OptionId) -> Bool {
  any rule in rules { names(rule.condition, option) }
}

// Something that a schedule's cars are counted for: a part, or having no valid part in a family.
pub spec type Item = part(Text) | missing(Text)

// How many of an item one family calls for, when it makes this choice.
pub spec fn amount(item: Item, family: Text, rules: [Rule], choice: Int) -> Int {
  match item {
    :part(part) => if rules.get(choice) is some(rule) { quantity_in(rule.parts, part) } else { 0 }
    :missing(name) => Int(name == family and choice == rules.size)
  }
}

pub spec fn quantity_in(parts: [Usage], part: Text) -> Int {
  parts.sum(usage => if usage.part == part { Int(usage.quantity) } else { 0 })
}
