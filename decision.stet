// Works out which options a family's rules examine, and compiles the rules so that they read a key
// and not a car. Bit i of a key says whether the car has the option `examined[i]`. Since the rules
// see nothing else, two cars with the same key always get the same parts.
import ./rules { Condition, OptionId, Rule }

// The position of the first rule that matches. One past the last rule means that none does.
pub type Choice = u32

// A step up to the number of rules is a Choice, and the steps after those are the branches in
// order.
type Step = u32

// Tests one bit of the key, and goes on to `next[bit]`, which is always a lower step.
type Branch { key_bit: u32, next: [Step; 2] }

pub type Decision {
  pub readonly examined: List<OptionId>,
  pub readonly no_match: Choice,
  pub readonly choice_count: Size,  // This leaves out `no_match` if the last rule is an `else`.
  branches: List<Branch>,
  start: Step,
}

pub fn Decision.new(rules: [Rule]) -> Decision {
  var examined = List<OptionId>()
  for rule in rules { collect_options(rule.condition, edit examined) }
  examined.sort()
  examined.dedup()

  // Compiling backward means that each branch's targets exist before it does.
  no_match = u32(rules.size)
  has_else = rules.last()?.condition is some(:all_of([]))
  choice_count = rules.size + Int(not has_else)
  var decision = Decision { examined, no_match, choice_count, branches: [], start: no_match }
  for position, rule in reverse rules {
    decision.start = decision.compile(rule.condition, u32(position), decision.start)
  }

  decision
}

fn collect_options(condition: Condition, edit found: List<OptionId>) {
  match condition {
    :option(option) => found.push(option)
    :unless(inner) => collect_options(inner, edit found)
    :all_of(terms) | :any_of(terms) => for term in terms { collect_options(term, edit found) }
  }
}

// Adds the branches that test a condition, and returns the step where they start.
fn Decision.compile(edit self, condition: Condition, if_met: Step, if_not: Step) -> Step {
  match condition {
    :option(option) => {
      key_bit = u32(@examined.partition_point(other => other < option))
      @branches.push(Branch { key_bit, next: [if_not, if_met] })
      u32(@no_match + @branches.size)
    }
    :unless(inner) => @compile(inner, if_not, if_met)
    :all_of(terms) => {
      var start = if_met
      for term in reverse terms { start = @compile(term, start, if_not) }
      start
    }
    :any_of(terms) => {
      var start = if_not
      for term in reverse terms { start = @compile(term, if_met, start) }
      start
    }
  }
}

pub fn Decision.may_have_gaps(self) -> Bool { @no_match < @choice_count }

// Evaluates the rules.
pub fn Decision.choose(self, key: [u32]) -> Choice {
  var step = @start
  while step > @no_match {
    branch = @branches[step - @no_match - 1]
    step = branch.next[Int((key[branch.key_bit >> 5] >> (branch.key_bit & 31)) & 1)]
  }

  step
}
