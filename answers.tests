test "keys of up to 12 bits get an array, and wider ones a hash table" {
  expect Answers.new(0) is :direct(_) and Answers.new(12) is :direct(_)
  expect Answers.new(13) is :hashed(_) and Answers.new(200) is :hashed(_)
}

// Spreads a number's 12 bits over the key, from its highest bit down.
fn spread_key(number: Int, key_bits: Size) -> List<u64> {
  var key = List.filled(words_for(key_bits), u64(0))
  for bit in 0..min(12, key_bits) {
    at = key_bits - 1 - bit * max(1, key_bits / 12)
    key[at / 64] |= u64((number >> bit) & 1) << (at % 64)
  }

  key
}

test "it behaves like a Map, at every kind of width" (puts: List<(u8, u16)>) {
  for key_bits in [0, 1, 12, 13, 64, 65, 200] {
    var answers = Answers.new(key_bits), model = Map<List<u64>, Choice>()
    for (number, choice) in puts {
      key = spread_key(number, key_bits)
      expect answers.get(key) == model.get(key)
      answers.put(key, choice)
      model[key] = choice
    }

    expect model.all((key, choice) => answers.get(key) == choice)
  }
}

test "thousands of similar keys are all kept, and don't pile up in one place" {
  key_bits = each(13, 24, 64, 65, 128, 200)
  var answers = Answers.new(key_bits)
  for number in 0..4096 {
    expect answers.get(spread_key(number, key_bits)) is none
    answers.put(spread_key(number, key_bits), u32(number))
  }

  for number in 0..4096 {
    expect answers.get(spread_key(number, key_bits)) == u32(number)
  }

  :hashed(flat) = answers else panic("these keys are wide")
  var extra_probes = 0
  for number in 0..4096 {
    key = spread_key(number, key_bits)
    slot = flat.find(key) / (flat.key_words + 1)
    extra_probes += (slot - flat.home(key)).floor_mod(flat.capacity)
  }

  // A random hash would give half an extra probe for each key.
  expect flat.used == 4096 and flat.capacity == 8192 and extra_probes < 4096
}
