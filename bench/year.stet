// Makes up the rules and orders of a year at a large plant, and a scheduler's changes to them.
import random { Rng }
import ../reference/made_up { Range }
import ../reference/plain { Rule }

pub const family_count = 2000
const option_count = 1000
pub const part_count = 10_000
const cars_per_day = 1000
const range = Range { option_count, part_count }

// An order's options follow from its number, so they needn't be kept.
pub data Order { number: u32, day: i32 }

pub fn Order.id(self) -> Text { "order-{@number.zero_pad(6)}" }

pub type Year {
  pub readonly families: Map<Text, List<Rule>> = Map(),
  pub readonly orders: List<Order>,
  options: List<Text>,
  take_rates: List<F64>,
  day_count: Int,
  next_order: u32,
  next_part: Size = 0,
  rng: Rng,
}

pub fn Year.new(day_count: Int) -> Year {
  var rng = random.new(1)
  order_count = day_count * cars_per_day
  var year = Year {
    orders: List.filled_by(order_count, n => Order { number: u32(n), day: i32(n / cars_per_day) }),
    options: List.filled_by(option_count, option => "O{option}"),
    take_rates: List.filled_by(option_count, option => take_rate(option, edit rng)),
    day_count,
    next_order: u32(order_count),
    rng,
  }

  for family in 0..family_count { year.write_family(family) }
  year
}

// A tenth of the options are on most cars, and seven tenths are rare. A car has about 150.
fn take_rate(option: Int, edit rng: Rng) -> F64 {
  match option % 10 {
    0 => 0.55 + 0.4 * rng.float()
    1 | 2 => 0.1 + 0.35 * rng.float()
    else => 0.001 + 0.055 * rng.float()
  }
}

// Most families examine a few options. One in twenty needs a hash table, and a few, like a wiring
// harness, examine so many that hardly any two cars share a key.
fn width_of(family: Int, edit rng: Rng) -> Size {
  if family % 500 == 499 {
    rng.between(65, 100)
  } else if family % 20 == 19 {
    rng.between(13, 24)
  } else {
    rng.between(1, 12)
  }
}

// Five families have gaps. Each rule has a part of its own, and some also share a common one.
fn Year.write_family(edit self, family: Int) {
  var rules = range.family(edit @rng, width_of(family, edit @rng), family % 400 != 7)
  for edit rule in rules {
    rule.parts = [(@next_part % part_count, @rng.between(1, 4))]
    if @rng.chance(0.2) { rule.parts.push((part_count - 1 - @rng.below(400), 8)) }
    @next_part += 1
  }

  @families["F{family}"] = rules
}

// Returns the family's new text.
pub fn Year.rewrite_any_family(edit self) -> Text {
  family = @rng.below(family_count)
  @write_family(family)
  plain.family_text("F{family}", @families["F{family}"])
}

pub fn Year.rules_text(self) -> Text {
  plain.options_text(option_count)
    + @families.map((name, rules) => plain.family_text(name, rules)).join("")
}

pub fn Year.car(self, order: Order) -> plain.Order {
  var rng = random.stream(1, order.number)
  plain.Order { day: order.day, has_option: @take_rates.map(rate => rng.chance(rate)) }
}

pub fn Year.option_names(self, order: Order) -> List<Str> {
  var names = List<Str>()
  for option, is_fitted in @car(order).has_option {
    if is_fitted { names.push(@options[option]) }
  }

  names
}

pub fn Year.any_day(edit self) -> Int { @rng.below(@day_count) }

pub fn Year.any_part(edit self) -> Text { "P{@rng.below(part_count)}" }

// Nine moves in ten are by up to five days. Returns the order's id and its new day.
pub fn Year.move_any_order(edit self) -> (Text, Int) {
  at = @rng.below(@orders.size)
  step = @rng.between(1, 5) * (if @rng.chance(0.5) { 1 } else { -1 })
  nearby = (@orders[at].day + step).clamp(0, @day_count - 1)
  day = if @rng.chance(0.9) { nearby } else { @any_day() }
  @orders[at].day = i32(day)
  (@orders[at].id(), day)
}

// Returns the id of the order that goes, and the order that takes its place.
pub fn Year.replace_any_order(edit self) -> (Text, Order) {
  edit order = @orders[@rng.below(@orders.size)]
  removed = order.id()
  order.number = @next_order
  @next_order += 1
  (removed, order)
}
