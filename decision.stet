// Works out which options a family's rules examine, and compiles the rules so that they read a key
// and not a car. Bit i of a key says whether the car has the option `examined[i]`. Since the rules
// see nothing else, two cars with the same key always get the same parts.
part proofs/decision

import ./keys { is_key, key_has }
import ./meaning { examines, first_match, is_met, names }
import ./ordering { is_rising }
import ./rules { Condition, OptionId, Rule }

// The position of the first rule that matches. One past the last rule means that none does.
pub type Choice = u32

// A step up to the number of rules is a Choice, and the steps after those are the branches in
// order.
type Step = u32

// Tests one bit of the key, and goes on to `next[bit]`, which is always a lower step.
type Branch { key_bit: u32, next: [Step; 2] }

pub type Decision {
  pub readonly examined: List<OptionId>,
  pub readonly no_match: Choice,
  pub readonly choice_count: Size,  // This leaves out `no_match` if the last rule is an `else`.
  branches: List<Branch>,
  start: Step,
}
  claim every at, branch in @branches { max(branch.next[0], branch.next[1]) <= @no_match + at }

// What `choose` returns.
pub spec fn Decision.answer(self, key: [u32]) -> Int { outcome(@branches, @no_match, @start, key) }

// Says whether this examines just the options that the rules name, and chooses as they do.
pub spec fn Decision.is_for(self, rules: [Rule]) -> Bool {
  @no_match == rules.size
    and rules.size <= @choice_count <= rules.size + 1
    and (every option: OptionId { @examined.has(option) == examines(rules, option) })
    and (every car: List<u32> { first_match(rules, car) < @choice_count })
    and every car: List<u32> { @agrees_on(car, rules) }
}

spec fn Decision.agrees_on(self, car: [u32], rules: [Rule]) -> Bool {
  every key: List<u32> {
    if is_key(key, @examined, car) { @answer(key) == first_match(rules, car) }
  }
}

pub fn Decision.new(rules: [Rule]) -> Decision {
  claim result.is_for(rules)

  no_match = u32(rules.size)
  has_else = rules.last()?.condition is some(:all_of([]))
  choice_count = rules.size + Int(not has_else)
  var decision = Decision {
    examined: examined_by(rules),
    no_match,
    choice_count,
    branches: [],
    start: no_match,
  }

  // Compiling backward means that each branch's targets exist before it does.
  spec examined = decision.examined
  for position, rule in reverse rules {
    invariant every car: List<u32> {
      every key: List<u32> {
        if is_key(key, examined, car) { decision.answer(key) == match_from(rules, position, car) }
      }
    }

    decision.start = decision.compile(rule.condition, u32(position), decision.start)
  }

  decision
}

// Returns the options that the rules name, in order and once each.
fn examined_by(rules: [Rule]) -> List<OptionId> {
  claim is_rising(result), every option: OptionId { result.has(option) == examines(rules, option) }

  var examined = List<OptionId>()
  for at, rule in rules {
    invariant every option: OptionId { examined.has(option) == examines(rules[..at], option) }

    collect_options(rule.condition, edit examined)
  }

  examined.sort()
  examined.dedup()
  examined
}

fn collect_options(condition: Condition, edit found: List<OptionId>) {
  claim every option: OptionId {
    found.has(option) == ((old found).has(option) or names(condition, option))
  }

  match condition {
    :option(option) => found.push(option)
    :unless(inner) => collect_options(inner, edit found)
    :all_of(terms) | :any_of(terms) => for term in terms { collect_options(term, edit found) }
  }
}

// Adds the branches that test a condition, and returns the step where they start.
fn Decision.compile(edit self, condition: Condition, if_met: Step, if_not: Step) -> Step {
  proved require is_rising(@examined), @has_step(if_met), @has_step(if_not)
  proved require every option: OptionId {
    if names(condition, option) { @examined.has(option) }
  }

  claim @extends(old self), @has_step(result)
  claim every car: List<u32> {
    every key: List<u32> {
      if is_key(key, @examined, car) {
        @outcome(result, key)
          == (old self).outcome(if is_met(condition, car) { if_met } else { if_not }, key)
      }
    }
  }

  match condition {
    :option(option) => {
      key_bit = u32(@examined.partition_point(other => other < option))
      prove key_bit < @examined.size and @examined[key_bit] == option
      @branches.push(Branch { key_bit, next: [if_not, if_met] })

      u32(@no_match + @branches.size)
    }
    :unless(inner) => @compile(inner, if_not, if_met)
    :all_of(terms) => {
      var start = if_met
      for at, term in reverse terms {
        invariant every car: List<u32> {
          every key: List<u32> {
            if is_key(key, @examined, car) {
              @outcome(start, key) == (old self).outcome(
                if every i in at..terms.size { is_met(terms[i], car) } { if_met } else { if_not },
                key,
              )
            }
          }
        }

        start = @compile(term, start, if_not)
      }

      start
    }
    :any_of(terms) => {
      var start = if_not
      for at, term in reverse terms {
        invariant every car: List<u32> {
          every key: List<u32> {
            if is_key(key, @examined, car) {
              @outcome(start, key) == (old self).outcome(
                if any i in at..terms.size { is_met(terms[i], car) } { if_met } else { if_not },
                key,
              )
            }
          }
        }

        start = @compile(term, if_met, start)
      }

      start
    }
  }
}

pub fn Decision.may_have_gaps(self) -> Bool { @no_match < @choice_count }

// Evaluates the rules.
pub fn Decision.choose(self, key: [u32]) -> Choice {
  claim result == @answer(key)

  var step = @start
  while step > @no_match {
    branch = @branches[step - @no_match - 1]
    step = branch.next[Int((key[branch.key_bit >> 5] >> (branch.key_bit & 31)) & 1)]
  }

  step
}
