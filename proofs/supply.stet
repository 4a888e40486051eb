part of supply

proof fn splits_at(supply: Supply, count: Int, day: Int) {
  require 0 <= count <= supply.days.size
  require every at, other in supply.days { (other <= day) == (at < count) }
  claim supply.delivered(day) == supply.totals[count]

  prove delivered(supply.sorted[..count], day) == supply.totals[count]
}

proof fn totals_grow(supply: Supply) { claim never_falls(supply.totals) }

pub proof fn deliveries_grow(supply: Supply, day: Int, later: Int) {
  require day <= later
  claim 0 <= supply.delivered(day) <= supply.delivered(later)
}
