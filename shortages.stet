// Compares each part's running demand with its supply.
part of demand

// `first_day` and `largest_shortfall` are both within the days that were asked about.
pub data Shortage { part: Text, first_day: Day, largest_shortfall: Int }

// A part that has a supply, and its shortage on the days that have been checked.
type Watch { part: Str, sources: [Source], supply: read Supply, shortage: Shortage? = none }

// Lists the parts that are short on any day from the first to the last, by their first such day and
// then by name. Earlier orders and deliveries count too.
pub fn Plant.shortages(self, first: Day, last: Day) -> List<Shortage> {
  if first > last or @supplies.is_empty() { return [] }

  var watches = @watches()
  var counts = @tally.counts_between(Int.min_value(), first)
  for edit watch in watches { watch.check(first, counts) }

  // A shortfall can only grow on a day that has orders.
  for day in @tally.calendar.days_after(first, last) {
    @tally.calendar.add_day(day, edit counts, @tally.choices)
    for edit watch in watches { watch.check(day, counts) }
  }

  var found = watches.filter_map(watch => watch.shortage)
  found.sort_by(shortage => (shortage.first_day, shortage.part[..]))
  found
}

// A part that no rule names has no demand, and is left out.
fn Plant.watches(self) -> List<Watch> {
  var watches = List<Watch>()
  for part, supply in @supplies {
    if @bills.parts.sources_of(part) is some(sources) {
      watches.push(Watch { part, sources, supply })
    }
  }

  watches
}

// `counts` are those of all the cars up to and including this day.
fn Watch.check(edit self, day: Day, counts: [u32]) {
  demand = @sources.sum(source => Int(counts[source.slot]) * source.quantity)
  shortfall = demand - @supply.total_by(day)
  if shortfall <= 0 { return }
  if edit @shortage is some(shortage) {
    shortage.largest_shortfall = max(shortage.largest_shortfall, shortfall)
  } else {
    @shortage = Shortage { part: @part, first_day: day, largest_shortfall: shortfall }
  }
}
