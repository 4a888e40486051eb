test words_for {
  0  => 1
  1  => 1
  32 => 1
  33 => 2
  64 => 2
  65 => 3
}

fn keys_of(families: [List<OptionId>], car: [u32]) -> List<u32> {
  var squeezer = WideSqueezer.new(families.flat_map(examined => {
    List.filled_by(words_for(examined.size), word => some_of(examined, word * 32, 32))
  }))

  squeezer.squeeze(OptionSet.of([7], 6000))  // This must leave no trace.
  squeezer.squeeze(OptionSet.of(car, 6000))
  squeezer.keys[..families.sum(examined => words_for(examined.size))].list()
}

test "scattered options are packed into the low bits of each family's key" {
  families: List<List<OptionId>> = [[3, 70, 900], [], [70]]
  expect keys_of(families, [3, 4, 900, 5000]) == [0b101, 0, 0]
  expect keys_of(families, [70]) == [0b010, 0, 1]
}

test "a key goes on into a second word at its 33rd option" {
  expect keys_of([List.filled_by(33, bit => Size(bit * 3)), [96]], [93, 96]) == [1 << 31, 1, 1]
}

// This spreads the options over both halves of several pages.
fn spread(option: u8) -> OptionId { Int(option) * 13 }

test "a key keeps exactly the options that its family examines" (
  families: List<List<u8>>,
  car: List<u8>,
) {
  layouts = families.map(options => Set.of(options.map(spread)).keys().sorted())
  fitted_options = car.map(spread)
  all_keys = keys_of(layouts, fitted_options.map(option => u32(option)))

  var at = 0
  for examined in layouts {
    (fitted, absent) = expand(all_keys[at..], examined)
    expect fitted == examined.filter(option => fitted_options.has(option))
    expect absent == examined.filter(option => not fitted_options.has(option))
    at += words_for(examined.size)
  }
}
