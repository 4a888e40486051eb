part of supply

proof fn splits_at(supply: Supply, count: Int, day: Int) {
  require 0 <= count <= supply.days.size
  require every at, other in supply.days { (other <= day) == (at < count) }
  claim supply.delivered(day) == supply.totals[count]

  prove delivered(supply.sorted[..count], day) == supply.totals[count]
  prove delivered(supply.sorted[count..], day) == 0
}

proof fn totals_grow(supply: Supply) {
  claim every j in 0..supply.totals.size {
    every i in 0..j { supply.totals[i] <= supply.totals[j] }
  }
}
