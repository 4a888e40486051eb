fn numbered(names: [Text]) -> Options {
  var options = Options()
  for name in names { _ = options.get_or_insert(name, options.size) }
  options
}

test "it finds just what the Map does" (names: List<Text>, others: List<Text>) {
  options = numbered(names)
  index = OptionIndex.new(options)
  for name in names + others {
    expect index.find(name, options) == options.get(name).map(it => u32(it))
  }
}

test "names that differ only in their size or in one byte are told apart" {
  var names = List<Text>()
  for size in 0..20 {
    names.extend(["a".repeat(size), "a".repeat(size) + "\u{0}"])
    for at in 0..size { names.push("a".repeat(at) + "b" + "a".repeat(size - at - 1)) }
  }

  options = numbered(each(names[..0], names[..50], names[..]))
  index = OptionIndex.new(options)
  for name in names {
    expect index.find(name, options) == options.get(name).map(it => u32(it))
  }
}

test "nearly all short names are found without the Map" {
  prefix = each("", "O", "trim/oak-")
  options = numbered(List.filled_by(1000, number => "{prefix}{number}"))
  index = OptionIndex.new(options)
  expect options.count((name, _) => index.find(name, Options()) is not none) >= 990
}
