// Counts each day's cars by slot. Quantities of parts are worked out from these counts when they're
// asked for, so an order costs the same to add or move however many parts its rules list.
import ./catalog { Slot, SlotRange }

// A day's counts are side by side, since a car changes one count in every family.
type DayCounts { cars: Size, by_slot: List<u32> }

// Only days that have cars are kept.
pub type Tally { slot_count: Size, days: Map<Int, DayCounts> }

pub fn Tally.new(slot_count: Size) -> Tally { Tally { slot_count, days: Map() } }

pub fn Tally.add_car(edit self, day: Int, slots: [Slot]) {
  @open(day)
  edit counts = @days[day]
  counts.cars += 1
  increment(edit counts.by_slot, slots)
}

// The slots have to be those that the car was counted in.
pub fn Tally.remove_car(edit self, day: Int, slots: [Slot]) {
  edit counts = @days[day]
  counts.cars -= 1
  for slot in slots { counts.by_slot[slot] -= 1 }
  @close_if_empty(day)
}

pub fn Tally.move_car(edit self, old_day: Int, new_day: Int, slots: [Slot]) {
  require old_day != new_day

  claim every slot: Size { @total(slot) == (old self).total(slot) }

  @open(new_day)
  @days.edit_two(old_day, new_day, (source, target) => {
    source.cars -= 1
    target.cars += 1
    transfer(edit source.by_slot, edit target.by_slot, slots)
  })

  @close_if_empty(old_day)
}

fn Tally.open(edit self, day: Int) {
  claim every slot: Size { @total(slot) == (old self).total(slot) }

  if not @days.has(day) {
    @days[day] = DayCounts { cars: 0, by_slot: List.filled(@slot_count, u32(0)) }
  }
}

fn Tally.close_if_empty(edit self, day: Int) {
  claim every slot: Size { @total(slot) == (old self).total(slot) }

  if @days[day].cars > 0 { return }

  // A count that was left behind would otherwise vanish from the totals unnoticed.
  if @days[day].by_slot.any(count => count != 0) { panic("a day with no cars needs no parts") }
  @days.swap_remove(day)
}

fn transfer(edit source: [u32], edit target: [u32], slots: [Slot]) {
  claim every slot: Size {
    count_in(source, slot) + count_in(target, slot)
      == count_in(old source, slot) + count_in(old target, slot)
  }

  for slot in slots {
    source[slot] -= 1
    target[slot] += 1
  }
}

fn increment(edit counts: [u32], slots: [Slot]) {
  for slot in slots { counts[slot] += 1 }
}

// Keeps only some slots, and puts those of another tally of the same cars after them.
pub fn Tally.replace_slots(edit self, kept: [SlotRange], added: Tally) {
  @slot_count = kept.sum(range => range.end - range.start) + added.slot_count
  for day, edit counts in @days {
    var by_slot = List<u32>()
    by_slot.reserve_exact(@slot_count)
    for range in kept { by_slot.extend(counts.by_slot[range.start..range.end]) }
    by_slot.extend(added.days[day].by_slot)
    counts.by_slot = by_slot
  }
}

// Returns none if the day has no cars.
pub fn Tally.counts_on(self, day: Int) -> [u32]? { (try @days.get(day)).by_slot }

// Adds up the counts from the first day to the last, including both.
pub fn Tally.counts_between(self, first: Int, last: Int) -> List<Int> {
  var totals = List.filled(@slot_count, 0)
  for day, counts in @days {
    if first <= day <= last {
      for slot, count in counts.by_slot { totals[slot] += count }
    }
  }

  totals
}

// How many cars are counted in a slot, over all days.
pub spec fn Tally.total(self, slot: Size) -> Int {
  @days.values().sum(counts => count_in(counts.by_slot, slot))
}

spec fn count_in(counts: [u32], slot: Size) -> Int {
  if slot < counts.size { counts[slot] } else { 0 }
}
