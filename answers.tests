test "keys of up to 12 bits get an array, and wider ones a hash table" {
  expect Answers.new(0, 2) is :direct(_) and Answers.new(12, 100_000) is :direct(_)
  expect Answers.new(13, 2) is :short(_) and Answers.new(24, 255) is :short(_)
  expect Answers.new(24, 256) is :long(_) and Answers.new(200, 2) is :long(_)
}

// Spreads a number's 12 bits over the key, from its highest bit down.
fn spread_key(number: Int, key_bits: Size) -> List<u32> {
  var key = List.filled(words_for(key_bits), u32(0))
  for bit in 0..min(12, key_bits) {
    at = key_bits - 1 - bit * max(1, key_bits / 12)
    key[at / 32] |= u32((number >> bit) & 1) << (at % 32)
  }

  key
}

test "it behaves like a Map, at every kind of width" (puts: List<(u8, u16)>) {
  for key_bits in [0, 1, 12, 13, 15, 16, 32, 33, 64, 65, 200] {
    var answers = Answers.new(key_bits, 65_536), model = Map<List<u32>, Choice>()
    for (number, choice) in puts {
      key = spread_key(number, key_bits)
      expect answers.get(key) == model.get(key)
      if model.has(key) { continue }
      answers.put(key, choice)
      model[key] = choice
    }

    expect model.all((key, choice) => answers.get(key) == choice)
  }
}

test "thousands of similar keys are all kept, and don't pile up in one place" {
  key_bits = each(13, 24, 64, 65, 128, 200)
  var answers = Answers.new(key_bits, 255)
  for number in 0..4096 {
    expect answers.get(spread_key(number, key_bits)) is none
    answers.put(spread_key(number, key_bits), u32(number % 255))
  }

  var extra_probes = 0
  for number in 0..4096 {
    key = spread_key(number, key_bits)
    expect answers.get(key) == u32(number % 255)
    extra_probes += match answers {
      :direct(_) => panic("these keys are wide")
      :short(flat) => {
        expect flat.used == 4096 and flat.slots.size == 8192
        start = short_home(key[0], flat.capacity_bits)
        var steps = 0
        while flat.slots[(start + steps) % 8192] != (u32(number % 255 + 1) << key_bits) | key[0] {
          steps += 1
        }

        steps
      }
      :long(flat) => {
        expect flat.used == 4096 and flat.slots.size == 8192
        slot = tag(hash(key), flat.capacity_bits) | u32(number + 1)
        var steps = 0
        while flat.slots[(home(hash(key), flat.capacity_bits) + steps) % 8192] != slot {
          steps += 1
        }

        steps
      }
    }
  }

  // A random hash would give half an extra probe for each key.
  expect extra_probes < 4096
}
