// Turns counts of cars by slot into quantities by name.
part proofs/bill

import bitset { BitSet }
import ./layout { Slot }
import ./ordering { is_ordered, is_rising }
import ./rules { Quantity }

// Each car that's counted in this slot needs this many of the named thing.
pub data Line { name: Text, slot: Slot, quantity: Quantity }

// A Line, with its name as a position in the bill.
pub data Source { name: u32, slot: Slot, quantity: Quantity }

// The names are in order, and each has the sources from its start up to the next one's.
pub type Bill { names: List<Text> = [], starts: List<u32> = [0], sources: List<Source> = [] }
  claim is_rising(@names)
  claim @starts.size == @names.size + 1, @starts[0] == 0, @starts[@names.size] == @sources.size
  claim is_rising(@starts)
  claim every at, source in @sources {
    source.name < @names.size and @starts[source.name] <= at < @starts[source.name + 1]
  }

// How many of the named thing a car needs for being counted in this slot.
pub spec fn Bill.weight(self, name: Text, slot: Int) -> Int {
  weight_in(@sources, @names, name, slot)
}

pub spec fn lines_weight(lines: [Line], name: Text, slot: Int) -> Int {
  lines.sum(line => if line.name == name and line.slot == slot { Int(line.quantity) } else { 0 })
}

// How many of the named thing are needed, with this many cars in each slot.
pub spec fn Bill.total(self, name: Text, counts: [Int]) -> Int {
  range_list(0, counts.size).sum(slot => counts[slot] * @weight(name, slot))
}

pub spec fn sources_total(sources: [Source], counts: [Int]) -> Int {
  sources.sum(source => (counts.get(source.slot) else 0) * source.quantity)
}

pub fn Bill.new() -> Bill {
  claim every name: Text {
    every slot: Slot { result.weight(name, slot) == 0 }
  }

  Bill {}
}

// Drops the lines of some slots, and adds others. A name goes with its last line.
pub fn Bill.replace(edit self, dropped: BitSet, take added: List<Line>) {
  claim every name: Text {
    every slot: Slot {
      @weight(name, slot)
        == lines_weight(added, name, slot)
          + if dropped.has(slot) { 0 } else { (old self).weight(name, slot) }
    }
  }

  spec was = self
  spec lines = added
  Bill { names, starts, sources } = replace(edit self, Bill {})
  @names.reserve_exact(names.size + added.size)
  @starts.reserve_exact(names.size + added.size)
  @sources.reserve_exact(sources.size + added.size)

  // The next line to merge is the last.
  added.sort_with((a, b) => a.name > b.name)
  for position, name in take names {
    invariant is_falling(added), @is_before(added)
    invariant @has_merged(was, position, dropped, lines, added)

    while added.last() is some(line) and line.name < name {
      invariant @has_merged(was, position, dropped, lines, added)

      @add_name(line.name, [], dropped, edit added)
    }

    proof weight_of_name(was, position)
    @add_name(name, sources[starts[position]..starts[position + 1]], dropped, edit added)
  }

  while added.last() is some(line) {
    invariant @has_merged(was, was.names.size, dropped, lines, added)

    @add_name(line.name, [], dropped, edit added)
  }
}

// Gives a name its earlier sources that aren't dropped, and moves its lines out of `added`. The
// name is listed if it then has any.
inline fn Bill.add_name(
  edit self,
  take name: Text,
  earlier: [Source],
  dropped: BitSet,
  edit added: List<Line>,
) {
  proved require every own in @names { own < name }
  proved require is_falling(added), every line in added { line.name >= name }
  claim every own in @names { own <= name }
  claim is_falling(added), every line in added { line.name > name }
  claim every other: Text {
    every slot: Slot {
      @weight(other, slot) + lines_weight(added, other, slot)
        == (old self).weight(other, slot)
          + lines_weight(old added, other, slot)
          + if other == name and not dropped.has(slot) { slot_weight(earlier, slot) } else { 0 }
    }
  }

  position = u32(@names.size)
  spec start = @sources.size
  copy_sources(earlier, dropped, position, edit @sources)
  move_lines(name, position, edit added, edit @sources)
  spec new_name = name
  if @sources.size > @starts[position] {
    @names.push(name)
    @starts.push(u32(@sources.size))
    prove every other: Text {
      every slot: Slot {
        weight_in(@sources, @names, other, slot)
          == weight_in(old @sources, old @names, other, slot)
            + if other == new_name { slot_weight(@sources[start..], slot) } else { 0 }
      }
    } by {
      one_more_name(old @sources, @sources, old @names, @names, other, slot)
    }
  }
}

inline fn copy_sources(earlier: [Source], dropped: BitSet, name: u32, edit sources: List<Source>) {
  claim has_more_for(sources, old sources, name)
  claim every slot: Slot {
    slot_weight(sources[old sources.size..], slot)
      == if dropped.has(slot) { 0 } else { slot_weight(earlier, slot) }
  }

  for at, source in earlier {
    invariant every slot: Slot {
      slot_weight(sources[old sources.size..], slot)
        == if dropped.has(slot) { 0 } else { slot_weight(earlier[..at], slot) }
    }

    if not dropped.has(source.slot) { sources.push(Source { ..source, name }) }
  }
}

inline fn move_lines(
  name: Text,
  position: u32,
  edit lines: List<Line>,
  edit sources: List<Source>,
) {
  claim has_more_for(sources, old sources, position), lines.is_prefix_of(old lines)
  claim if lines.last() is some(line) { line.name != name }
  claim is_moved(name, old lines, lines, sources[old sources.size..])

  while lines.last() is some(line) and line.name == name {
    sources.push(Source { name: position, slot: line.slot, quantity: line.quantity })
    lines.pop()
  }
}

pub spec fn Bill.has_sources(self, name: Text, sources: [Source]) -> Bool {
  every slot: Slot { @weight(name, slot) == slot_weight(sources, slot) }
}

// Returns none if no line has that name.
pub fn Bill.sources_of(self, name: Str) -> [Source]? {
  claim @has_sources(name, result else [])

  position = @names.partition_point(other => other < name)
  if position == @names.size or @names[position] != name { return none }
  proof weight_of_name(self, position)
  @sources[@starts[position]..@starts[position + 1]]
}

// Returns the quantities that aren't zero, in order of name.
pub fn Bill.quantities(self, counts: [u32]) -> Map<Text, Int> {
  claim every name: Text {
    (result.get(name) else 0) == @total(name, counts.map(count => Int(count)))
  }

  claim every _, quantity in result { quantity > 0 }

  totals = @totals(counts)
  needed = positive_positions(totals)
  var quantities = Map<Text, Int>()
  quantities.reserve(needed.size)
  for at, position in needed {
    invariant every name, quantity in quantities {
      quantity > 0 and any i, own in @names { own == name and totals[i] == quantity }
    }

    invariant every i in 0..at { quantities.has(@names[needed[i]]) }

    quantities[@names[position]] = totals[position]
  }

  prove every name: Text {
    (quantities.get(name) else 0) == @total(name, counts.map(count => Int(count)))
  } by {
    total_of_name(self, name, counts.map(count => Int(count)))
  }

  quantities
}

fn Bill.totals(self, counts: [u32]) -> List<Int> {
  claim result.size == @names.size
  claim every position, total in result {
    total >= 0
      and total == sources_total(
        @sources[@starts[position]..@starts[position + 1]],
        counts.map(count => Int(count)),
      )
  }

  spec exact = counts.map(count => Int(count))
  var totals = List.filled(@names.size, 0)
  for at, source in @sources {
    invariant totals.size == @names.size and every position, total in totals {
      total >= 0
        and total == sources_total(
          @sources[min(at, @starts[position])..min(at, @starts[position + 1])],
          exact,
        )
    }

    totals[source.name] += Int(counts[source.slot]) * source.quantity
  }

  totals
}

// Which totals are zero can't be predicted, so they're left out without a branch.
fn positive_positions(totals: [Int]) -> List<u32> {
  claim every position in result { position < totals.size and totals[position] > 0 }
  claim every at, total in totals {
    total <= 0 or any position in result { position == at }
  }

  var positions = List.filled(totals.size, u32(0)), count = 0
  for next, total in totals {
    positions[count] = u32(next)
    count += Int(total > 0)
  }

  positions.truncate(count)
  positions
}
