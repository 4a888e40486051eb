// One part's deliveries, as running totals.

// These parts can be used on the day that they arrive.
pub data Delivery { day: Int, quantity: Int }

// The deliveries' days are in order, and `totals[n]` is what the first n of them add up to.
pub type Supply { days: List<Int>, totals: List<Int> }

// Takes the deliveries in any order. Returns none if a quantity is out of range.
pub fn Supply.of(deliveries: [Delivery]) -> Supply? {
  if deliveries.any(delivery => u32.of(delivery.quantity) is none) { return none }
  sorted = deliveries.sorted_by(delivery => delivery.day)
  var totals: List<Int> = [0]
  for at, delivery in sorted { totals.push(totals[at] + delivery.quantity) }
  Supply { days: sorted.map(delivery => delivery.day), totals }
}

// Returns how many have been delivered up to and including this day.
pub fn Supply.total_by(self, day: Int) -> Int {
  @totals[@days.partition_point(other => other <= day)]
}

// Returns the first day by which this many have been delivered, or none if they never are.
pub fn Supply.day_covering(self, quantity: Int) -> Int? {
  require quantity > 0

  @days.get(@totals.partition_point(total => total < quantity) - 1)
}
