// One part's deliveries, as running totals.
part proofs/supply

import ./ordering { never_falls }

// These parts can be used on the day that they arrive.
pub data Delivery { day: Int, quantity: Int }

// The deliveries' days are in order, and `totals[n]` is what the first n of them add up to.
pub type Supply { days: List<Int>, totals: List<Int>, sorted: ProofOnly<List<Delivery>> }
  claim @days.size == @sorted.size, @totals.size == @sorted.size + 1
  claim every at, delivery in @sorted { @days[at] == delivery.day and delivery.quantity >= 0 }
  claim every count, total in @totals { total == @sorted[..count].sum(it => it.quantity) }
  claim never_falls(@days)

// How many these deliveries bring, up to and including a day.
pub spec fn delivered(deliveries: [Delivery], day: Int) -> Int {
  deliveries.sum(delivery => if delivery.day <= day { delivery.quantity } else { 0 })
}

pub spec fn Supply.delivered(self, day: Int) -> Int { delivered(@sorted, day) }

pub spec fn are_in_range(deliveries: [Delivery]) -> Bool {
  every delivery in deliveries { 0 <= delivery.quantity <= 4_294_967_295 }
}

// Takes the deliveries in any order. Returns none if a quantity is out of range.
pub fn Supply.of(deliveries: [Delivery]) -> Supply? {
  claim (result is not none) == are_in_range(deliveries)
  claim if result is some(supply) {
    every day: Int { supply.delivered(day) == delivered(deliveries, day) }
  }

  if deliveries.any(delivery => u32.of(delivery.quantity) is none) { return none }
  sorted = deliveries.sorted_by(delivery => delivery.day)
  var totals: List<Int> = [0]
  for at, delivery in sorted { totals.push(totals[at] + delivery.quantity) }

  Supply { days: sorted.map(delivery => delivery.day), totals, sorted: proof_only(sorted) }
}

// Returns how many have been delivered up to and including this day.
pub fn Supply.total_by(self, day: Int) -> Int {
  claim result == @delivered(day)

  @totals[@days.partition_point(other => other <= day)]
}

// Returns the first day by which this many have been delivered, or none if they never are.
pub fn Supply.day_covering(self, quantity: Int) -> Int? {
  require quantity > 0
  claim every day: Int {
    (@delivered(day) >= quantity) == (result is some(first) and first <= day)
  }

  proof totals_grow(self)
  count = @totals.partition_point(total => total < quantity)
  prove every day: Int {
    (@delivered(day) >= quantity) == (count <= @days.size and @days[count - 1] <= day)
  } by {
    splits_at(self, @days.find_where(other => other > day) else @days.size, day)
  }

  @days.get(count - 1)
}
