part of decision

// The choice that a key leads to from one step.
spec fn outcome(branches: [Branch], no_match: Int, step: Step, key: [u32]) -> Int {
  decreases step

  if step <= no_match { return step }
  branch = branches.get(step - no_match - 1) else return -1
  next = if key_has(key, branch.key_bit) { branch.next[1] } else { branch.next[0] }
  if next < step { outcome(branches, no_match, next, key) } else { -1 }
}

spec fn Decision.outcome(self, step: Step, key: [u32]) -> Int {
  outcome(@branches, @no_match, step, key)
}

spec fn Decision.has_step(self, step: Step) -> Bool { step <= @no_match + @branches.size }

spec fn Decision.extends(self, earlier: Decision) -> Bool {
  @examined == earlier.examined
    and @no_match == earlier.no_match
    and @choice_count == earlier.choice_count
    and earlier.branches.is_prefix_of(@branches)
}

// The first match among the rules from this position on.
spec fn match_from(rules: [Rule], position: Int, car: [u32]) -> Int {
  require 0 <= position <= rules.size
  claim position <= result <= rules.size
  claim every at in position..result { not is_met(rules[at].condition, car) }
  claim result == rules.size or is_met(rules[result].condition, car)
  decreases rules.size - position

  if position == rules.size or is_met(rules[position].condition, car) {
    position
  } else {
    match_from(rules, position + 1, car)
  }
}

pub proof fn answer_is_first_match(
  decision: Decision,
  rules: [Rule],
  key: List<u32>,
  car: List<u32>,
) {
  require decision.is_for(rules), is_key(key, decision.examined, car)
  claim decision.answer(key) == first_match(rules, car)

  // Naming the car picks it out from all those that `is_for` covers.
  prove decision.agrees_on(car, rules)
}
