// Makes up rules and orders for the tests and the benchmark.
import random { Rng }
import ./plain { Order, Rule, Test }

pub data Range { option_count: Size, part_count: Size }

// Makes rules that examine exactly `width` options, from anywhere in the range.
pub fn Range.family(self, edit rng: Rng, width: Size, has_else: Bool) -> List<Rule> {
  examined = rng.sample(List.filled_by(@option_count, option => Size(option)), width)
  var rules = List<Rule>()
  for pair in examined.chunks(2) {
    options = pair.list() + rng.sample(examined, rng.below(3))
    rules.push(Rule { test: test_of(edit rng, options), parts: @parts(edit rng) })
  }

  if has_else { rules.push(Rule { test: none, parts: @parts(edit rng) }) }
  rules
}

fn Range.parts(self, edit rng: Rng) -> List<(Size, Int)> {
  List.filled_by(rng.below(3), _ => (Size(rng.below(@part_count)), rng.between(1, 8)))
}

fn test_of(edit rng: Rng, options: [Size]) -> Test {
  claim terminates

  if options.size == 1 {
    return if rng.chance(0.7) { :has(options[0]) } else { :lacks(options[0]) }
  }

  split = rng.between(1, options.size - 1)

  // allow(deep-input): a rule has at most four options.
  a = test_of(edit rng, options[..split])
  b = test_of(edit rng, options[split..])
  match rng.below(8) {
    0 => :opposite(:either(a, b))
    1 | 2 => :either(a, b)
    else => :both(a, b)
  }
}

// Makes a car that has each option with the given probability.
pub fn Range.order(self, edit rng: Rng, day: Int, take_rate: F64) -> Order {
  Order { day, has_option: List.filled_by(@option_count, _ => rng.chance(take_rate)) }
}
