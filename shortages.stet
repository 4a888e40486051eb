// Compares each part's running demand with its supply.
part of demand

// `first_day` and `largest_shortfall` are both within the days that were asked about.
pub data Shortage { part: Text, first_day: Day, largest_shortfall: Int }

// A part that has a supply, and its shortage on the days that have been checked.
type Watch { part: Str, sources: [Source], supply: read Supply, shortage: Shortage? = none }

// There may be as many days as cars, which is too many to check every part on each of them.
const days_per_run = 64

// Lists the parts that are short on any day from the first to the last, by their first such day and
// then by name. Earlier orders and deliveries count too.
pub fn Plant.shortages(self, first: Day, last: Day) -> List<Shortage> {
  if first > last or @supplies.is_empty() { return [] }

  var watches = @watches()
  var counts = @tally.counts_between(Int.min_value(), first)
  for edit watch in watches { watch.check(first, counts) }

  // A shortfall can only grow on a day that has orders.
  days = @tally.calendar.days_after(first, last)
  for start in 0..days.size by days_per_run {
    @check_run(days[start..].first_items(days_per_run), edit counts, edit watches)
  }

  var found = watches.filter_map(watch => watch.shortage)
  found.sort_by(shortage => (shortage.first_day, shortage.part[..]))
  found
}

// A part that no rule names has no demand, and is left out.
fn Plant.watches(self) -> List<Watch> {
  var watches = List<Watch>()
  for part, supply in @supplies {
    if @bills.parts.sources_of(part) is some(sources) {
      watches.push(Watch { part, sources, supply })
    }
  }

  watches
}

// Adds some days' cars to the counts, and checks each of those days. A part is passed over if
// what's there on the first day is enough for them all.
fn Plant.check_run(self, days: [Day], edit counts: [u32], edit watches: [Watch]) {
  var at_end = counts.list()
  for day in days { @tally.calendar.add_day(day, edit at_end, @tally.choices) }

  var at_risk = List<Size>()
  for at, watch in watches {
    if watch.demand(at_end) > watch.supply.total_by(days[0]) { at_risk.push(at) }
  }

  for day in days {
    @tally.calendar.add_day(day, edit counts, @tally.choices)
    for at in at_risk { watches[at].check(day, counts) }
  }
}

fn Watch.demand(self, counts: [u32]) -> Int {
  @sources.sum(source => Int(counts[source.slot]) * source.quantity)
}

// `counts` are those of all the cars up to and including this day.
fn Watch.check(edit self, day: Day, counts: [u32]) {
  shortfall = @demand(counts) - @supply.total_by(day)
  if shortfall <= 0 { return }
  if edit @shortage is some(shortage) {
    shortage.largest_shortfall = max(shortage.largest_shortfall, shortfall)
  } else {
    @shortage = Shortage { part: @part, first_day: day, largest_shortfall: shortfall }
  }
}
