test words_for {
  0  => 1
  1  => 1
  32 => 1
  33 => 2
  64 => 2
  65 => 3
}

test "scattered options are packed into the low bits of each family's key" {
  var squeezer = Squeezer.new()
  squeezer.add_family([3, 70, 900])
  squeezer.add_family([])
  squeezer.add_family([70])
  squeezer.squeeze(BitSet.of([3, 4, 900, 5000]))
  expect squeezer.keys == [0b101, 0, 0]
  squeezer.squeeze(BitSet.of([70]))
  expect squeezer.keys == [0b010, 0, 1]
}

test "a key goes on into a second word at its 33rd option" {
  var squeezer = Squeezer.new()
  squeezer.add_family(List.filled_by(33, bit => Size(bit * 3)))
  squeezer.add_family([96])
  squeezer.squeeze(BitSet.of([93, 96]))
  expect squeezer.keys == [1 << 31, 1, 1]
}

test "a key keeps exactly the options that its family examines" (
  families: List<List<u8>>,
  car: List<u8>,
) {
  layouts = families.map(options => Set.of(options.map(option => Size(option))).keys().sorted())
  var squeezer = Squeezer.new()
  for examined in layouts { squeezer.add_family(examined) }
  squeezer.squeeze(BitSet.of(car.map(option => Size(option))))

  var at = 0
  for examined in layouts {
    (fitted, absent) = expand(squeezer.keys[at..], examined)
    expect fitted == examined.filter(option => car.has(u8(option)))
    expect absent == examined.filter(option => not car.has(u8(option)))
    at += words_for(examined.size)
  }
}
