// The rules and helpers that several files of tests share.
import demand { Delivery, HeldUpOrder, Lack, Plant, Shortage }

pub const lowest = Int.min_value()
pub const highest = Int.max_value()

pub const tow_and_roof = "options tow, roof"
pub const hitch = "family hitch \{ tow => 1 HITCH, 4 BOLT  else => nothing }"
pub const rack = "family rack \{ roof => 1 RACK  else => nothing }"
pub const hitch_and_rack = "{tow_and_roof}\n{hitch}\n{rack}\n"

pub const seats_and_roof = """
  options sport, leather, sunroof
  family seats \{
    sport and leather => 2 SPORT-SEAT, 8 BOLT
    not sport => 2 PLAIN-SEAT
  }
  family roof \{
    sunroof => 1 GLASS, 4 BOLT
    else => nothing
  }
  """

// Each delivery is a day and a quantity.
pub fn deliveries(pairs: [(Int, Int)]) -> List<Delivery> {
  pairs.map(((day, quantity)) => Delivery { day, quantity })
}

pub fn listed(amounts: Map<Text, Int>) -> Text {
  amounts.map((name, amount) => "{amount} {name}").join(", ")
}

pub fn total(plant: Plant) -> Text { listed(plant.total_demand().parts) }

pub fn evaluations(plant: Plant) -> List<(Text, Int)> {
  plant.families().map(info => (copy info.name, info.evaluations))
}

pub fn short(part: Str, first_day: Int, largest_shortfall: Int) -> Shortage {
  Shortage { part, first_day, largest_shortfall }
}

pub fn held(id: Str, day: Int, parts: [(Text, Int)], ready_day: Int?) -> HeldUpOrder {
  HeldUpOrder {
    id,
    day,
    lacking: parts.map(((part, quantity)) => Lack { part, quantity }),
    ready_day,
  }
}
