// Compares each part's running demand with its supply.
part of demand

// `first_day` and `largest_shortfall` are both within the days that were asked about.
pub data Shortage { part: Text, first_day: Day, largest_shortfall: Int }

// A part's demand up to and including a day, less its deliveries. It's 0 for an unlimited part.
spec fn Plant.shortfall(self, part: Text, day: Day) -> Int {
  known = @supplies.get(part) else return 0
  @needed(:part(part), Int.min_value(), day) - known.delivered(day)
}

// Says whether this gives a part's first short day and largest shortfall in the range.
spec fn Plant.is_shortage(self, shortage: Shortage, first: Day, last: Day) -> Bool {
  first <= shortage.first_day <= last
    and @shortfall(shortage.part, shortage.first_day) > 0
    and (every day: Day {
      if first <= day <= last {
        @shortfall(shortage.part, day)
          <= if day < shortage.first_day { 0 } else { shortage.largest_shortfall }
      }
    })
    and any day: Day {
      first <= day <= last and @shortfall(shortage.part, day) == shortage.largest_shortfall
    }
}

// A part that has a supply, and its shortage on the days that have been checked.
type Watch { part: Str, sources: [Source], supply: read Supply, shortage: Shortage? = none }

// There may be as many days as cars, which is too many to check every part on each of them.
const days_per_run = 64

// Lists the parts that are short on any day from the first to the last, by their first such day and
// then by name. Earlier orders and deliveries count too.
pub fn Plant.shortages(self, first: Day, last: Day) -> List<Shortage> {
  claim every shortage in result { @is_shortage(shortage, first, last) }
  claim every part: Text {
    every day: Day {
      if first <= day <= last and @shortfall(part, day) > 0 {
        any shortage in result { shortage.part == part }
      }
    }
  }

  claim is_ordered(
    result,
    (a, b) => a.part != b.part and is_ahead(a.first_day, a.part, b.first_day, b.part),
  )

  if first > last or @supplies.is_empty() { return [] }

  var watches = @watches()
  spec unchecked = watches
  var counts = @tally.counts_between(Int.min_value(), first)
  for at in 0..watches.size { @check(edit watches[at], first, counts, proof_only(first)) }

  // A shortfall can only grow on a day that has orders.
  days = @tally.calendar.days_after(first, last)
  var done = 0
  while done < days.size {
    invariant 0 <= done <= days.size, have_same_parts(watches, unchecked)
    invariant every watch in watches { @is_checked(watch, first, day_before(days, done, first)) }

    run = days[done..].first_items(days_per_run)
    @check_run(
      run,
      edit counts,
      edit watches,
      proof_only(first),
      proof_only(day_before(days, done, first)),
    )
    done += run.size
  }

  prove every watch in watches { @is_checked(watch, first, last) } by {
    quiet_days_are_checked(self, watch, first, day_before(days, days.size, first), last)
  }

  var found = watches.filter_map(watch => watch.shortage)
  prove is_distinct_by(watches, it => it.part)
  prove is_distinct_by(found, it => it.part)
  found.sort_by(shortage => (shortage.first_day, shortage.part[..]))
  found
}

// A part that no rule names has no demand, and is left out.
fn Plant.watches(self) -> List<Watch> {
  claim every watch in result { @is_watch(watch) and watch.shortage is none }
  claim is_distinct_by(result, it => it.part)
  claim every part, _ in @supplies { @is_watched(part, result) }

  var watches = List<Watch>()
  for part, supply in @supplies {
    invariant every watch in watches {
      @is_watch(watch) and watch.shortage is none and not _rest.has(watch.part)
    }

    if @bills.parts.sources_of(part) is some(sources) {
      watches.push(Watch { part, sources, supply })
    } else {
      proof unnamed_is_never_short(self, part)
    }
  }

  watches
}

// Adds some days' cars to the counts, and checks each of those days. A part is passed over if
// what's there on the first day is enough for them all.
fn Plant.check_run(
  self,
  days: [Day],
  edit counts: [u32],
  edit watches: [Watch],
  first: ProofOnly<Day>,
  checked: ProofOnly<Day>,
) {
  proved require days.size > 0,
    first <= checked,
    @are_next_days(days, checked),
    @are_counts(counts, checked)
  proved require every watch in watches { @is_checked(watch, first, checked) }
  claim @are_counts(counts, days[days.size - 1]), have_same_parts(watches, old watches)
  claim every watch in watches { @is_checked(watch, first, days[days.size - 1]) }

  var at_end = counts.list()
  for next, day in days {
    @count_day(day, edit at_end, proof_only(day_before(days, next, checked)))
  }

  at_risk = @at_risk(watches, days[0], at_end, proof_only(days[days.size - 1]))
  for next, day in days {
    // Every part has been checked up to the previous day that has cars.
    invariant every watch in watches { @is_checked(watch, first, day_before(days, next, checked)) }

    spec before = day_before(days, next, checked)
    prove every watch in watches { @is_checked(watch, first, day - 1) } by {
      quiet_days_are_checked(self, watch, first, before, day - 1)
    }

    @count_day(day, edit counts, proof_only(before))
    @check_some(edit watches, at_risk, day, counts, first)
  }
}

fn Plant.count_day(self, day: Day, edit counts: [u32], counted: ProofOnly<Day>) {
  proved require @are_counts(counts, counted), counted < day, @is_quiet(counted, day - 1)
  claim @are_counts(counts, day)

  @tally.calendar.add_day(day, edit counts, @tally.choices)
}

// Returns the positions of the parts that could be short on some days. `counts` are those of all
// the cars up to and including the last of them.
fn Plant.at_risk(
  self,
  watches: [Watch],
  first: Day,
  counts: [u32],
  last: ProofOnly<Day>,
) -> List<Size> {
  proved require @are_counts(counts, last), every watch in watches { @is_watch(watch) }
  claim is_rising(result)
  claim every at, watch in watches { result.has(at) or @is_never_short(watch.part, first, last) }

  var positions = List<Size>()
  for next, watch in watches {
    invariant every at in 0..next {
      positions.has(at) or @is_never_short(watches[at].part, first, last)
    }

    if @demand_for(watch, counts, last) > watch.supply.total_by(first) {
      positions.push(next)
    } else {
      proof enough_at_the_start(self, watch.part, first, last)
    }
  }

  positions
}

fn Plant.check_some(
  self,
  edit watches: [Watch],
  positions: [Size],
  day: Day,
  counts: [u32],
  first: ProofOnly<Day>,
) {
  proved require first <= day, @are_counts(counts, day)
  proved require is_rising(positions)
  proved require every at, watch in watches {
    @is_checked(watch, first, day - 1) and (positions.has(at) or @shortfall(watch.part, day) <= 0)
  }

  claim have_same_parts(watches, old watches),
    every watch in watches { @is_checked(watch, first, day) }

  for next, position in positions {
    invariant every at, watch in watches {
      @is_checked(watch, first, if positions[next..].has(at) { day - 1 } else { day })
    }

    @check(edit watches[position], day, counts, first)
  }
}

// `counts` are those of all the cars up to and including this day.
inline fn Plant.check(self, edit watch: Watch, day: Day, counts: [u32], first: ProofOnly<Day>) {
  proved require first <= day, @are_counts(counts, day), @is_checked(watch, first, day - 1)
  claim watch.part == old watch.part, @is_checked(watch, first, day)

  shortfall = @demand_for(watch, counts, proof_only(day)) - watch.supply.total_by(day)
  if shortfall <= 0 { return }
  if edit watch.shortage is some(shortage) {
    shortage.largest_shortfall = max(shortage.largest_shortfall, shortfall)
  } else {
    watch.shortage = Shortage { part: watch.part, first_day: day, largest_shortfall: shortfall }
  }
}

inline fn Plant.demand_for(self, watch: Watch, counts: [u32], last: ProofOnly<Day>) -> Int {
  proved require @is_watch(watch), @are_counts(counts, last)
  claim result == @needed(:part(watch.part), Int.min_value(), last)

  spec true_counts = @true_counts(Int.min_value(), last)
  proof counts_give_demand(self, :part(watch.part), Int.min_value(), last)
  proof bill.total_of_sources(@bills.parts, watch.part, watch.sources, true_counts)
  watch.sources.sum(source => Int(counts[source.slot]) * source.quantity)
}
