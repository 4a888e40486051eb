// Turns counts of cars by slot into quantities by name.
import bitset { BitSet }
import ./layout { Slot }
import ./rules { Quantity }

// Each car that's counted in this slot needs this many of the named thing.
pub data Line { name: Text, slot: Slot, quantity: Quantity }

// A Line, with its name as a position in the bill.
pub data Source { name: u32, slot: Slot, quantity: Quantity }

// The names are in order, and each has the sources from its start up to the next one's.
pub type Bill { names: List<Text> = [], starts: List<u32> = [0], sources: List<Source> = [] }

pub fn Bill.new() -> Bill { Bill {} }

// Drops the lines of some slots, and adds others. A name goes with its last line.
pub fn Bill.replace(edit self, dropped: BitSet, take added: List<Line>) {
  Bill { names, starts, sources } = replace(edit self, Bill {})
  @names.reserve_exact(names.size + added.size)
  @starts.reserve_exact(names.size + added.size)
  @sources.reserve_exact(sources.size + added.size)

  // The next line to merge is the last.
  added.sort_by(line => line.name[..])
  added.reverse()
  for position, name in take names {
    while added.last() is some(line) and line.name < name { @merge_name(line.name, edit added) }
    for source in sources[starts[position]..starts[position + 1]] {
      if not dropped.has(source.slot) { @sources.push(Source { ..source, name: u32(@names.size) }) }
    }

    @merge_name(name, edit added)
  }

  while added.last() is some(line) { @merge_name(line.name, edit added) }
}

// Moves this name's lines out of `added`, and lists the name if it then has any sources.
inline fn Bill.merge_name(edit self, take name: Text, edit added: List<Line>) {
  while added.last() is some(line) and line.name == name {
    @sources.push(Source { name: u32(@names.size), slot: line.slot, quantity: line.quantity })
    added.pop()
  }

  if @sources.size > @starts[@names.size] {
    @names.push(name)
    @starts.push(u32(@sources.size))
  }
}

// Returns none if no line has that name.
pub fn Bill.sources_of(self, name: Str) -> [Source]? {
  position = @names.partition_point(other => other < name)
  if position == @names.size or @names[position] != name { return none }
  @sources[@starts[position]..@starts[position + 1]]
}

// Returns the quantities that aren't zero, in order of name.
pub fn Bill.quantities(self, counts: [u32]) -> Map<Text, Int> {
  var totals = List.filled(@names.size, 0)
  for source in @sources {
    totals[source.name] += Int(counts[source.slot]) * source.quantity
  }

  // Which totals are zero can't be predicted, so they're left out without a branch.
  var needed = List.filled(totals.size, u32(0)), needed_count = 0
  for position, total in totals {
    needed[needed_count] = u32(position)
    needed_count += Int(total > 0)
  }

  var quantities = Map<Text, Int>()
  quantities.reserve(needed_count)
  for position in needed[..needed_count] { quantities[@names[position]] = totals[position] }
  quantities
}
