// Sets and clears the supply of each part.
part of demand

// Each case has the part's name.
pub type SupplyError = unknown_part(Text) | quantity_out_of_range(Text) | supply_not_set(Text)

SupplyError is Shown {
  fn text(self) -> Text {
    match self {
      :unknown_part(part) => "no rule names the part {part}"
      :quantity_out_of_range(part) =>
        "a delivery of {part} has a quantity that isn't from 0 to 4,294,967,295"
      :supply_not_set(part) => "the supply of {part} isn't set"
    }
  }
}

// Says whether nothing but this part's supply has changed.
spec fn Plant.differs_only_in_supply_of(self, earlier: Plant, part: Text) -> Bool {
  identical(self, Plant { ..earlier, supplies: @supplies }) and every other: Text {
    other == part or identical(@supplies.get(other), earlier.supplies.get(other))
  }
}

// Replaces a part's deliveries, which can be in any order. An empty list means that none is coming.
pub fn Plant.set_supply(edit self, part: Str, deliveries: [Delivery]) fails SupplyError {
  claim fails
    == ((old @bills).parts.sources_of(part) is none or not supply.are_in_range(deliveries))
  claim if fails {
    identical(self, old self)
  } else {
    @supplies.get(part) is some(now)
      and every day: Day { now.delivered(day) == supply.delivered(deliveries, day) }
  }

  claim @differs_only_in_supply_of(old self, part)

  if @bills.parts.sources_of(part) is none { fail :unknown_part(part) }
  @supplies[part] = Supply.of(deliveries) else fail :quantity_out_of_range(part)
}

// Makes a part unlimited again, even if no rule names it any more.
pub fn Plant.clear_supply(edit self, part: Str) fails SupplyError {
  claim fails == (not (old @supplies).has(part))
  claim if fails { identical(self, old self) } else { not @supplies.has(part) }
  claim @differs_only_in_supply_of(old self, part)

  if @supplies.swap_remove(part) is none { fail :supply_not_set(part) }
}
