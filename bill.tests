type Small = u8 where it < 8
data Edit { dropped: List<Small>, added: List<(Small, Small)> }

test "after any edits, it adds up the lines that are left, in order of name" (
  edits: List<Edit>,
  counts: [u16; 8],
) {
  var bill = Bill.new(), lines = List<Line>()
  for change in edits {
    added = change.added.map(((name, slot)) => Line { name: "P{name}", slot, quantity: 3 })
    lines.retain(line => not change.dropped.has(u8(line.slot)))
    lines.extend(added)
    bill.replace(BitSet.of(change.dropped.map(slot => Size(slot))), added)
  }

  var expected = List<(Text, Int)>()
  for name in List.filled_by(8, number => "P{number}") {
    slots = lines.filter(line => line.name == name).map(line => line.slot)
    expect (bill.sources_of(name) is none) == slots.is_empty()
    expect (bill.sources_of(name) else []).map(source => source.slot).sorted() == slots.sorted()
    total = slots.sum(slot => Int(counts[slot]) * 3)
    if total > 0 { expected.push((name, total)) }
  }

  expect bill.quantities(counts.map(count => u32(count))).into_list() == expected
}
