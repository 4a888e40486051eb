// Squeezes a car's options into one short key for each of many families.
//
// Gathering each family's bits would visit every option that it examines. A car lacks most options,
// so this goes the other way: it starts with keys of zeros, and scatters each option that the car
// has to the families that examine it.
import bitset { BitSet }
import masks
import ./rules { OptionId }

// A family that examines nothing still has a key, which is always zero.
pub fn words_for(key_bits: Size) -> Size { max(1, key_bits.ceil_div(32)) }

pub type Squeezer {
  wanted: BitSet = BitSet.new(),      // The options that any of the families examines.
  targets: List<List<u32>> = [],      // For each option, the bits of `keys` that it sets.
  pub readonly keys: List<u32> = [],  // Every family's key, in the order that they were added.
}

pub fn Squeezer.new() -> Squeezer { Squeezer {} }

// Makes room for one more key, whose bit i stands for `examined[i]`.
pub fn Squeezer.add_family(edit self, examined: [OptionId]) {
  for key_bit, option in examined {
    @wanted.add(option)
    @targets.grow_to(option + 1, [])
    @targets[option].push(u32(@keys.size * 32 + key_bit))
  }

  @keys.grow_by(words_for(examined.size), 0)
}

// Sets `keys` to this car's.
pub fn Squeezer.squeeze(edit self, car: BitSet) {
  @keys.fill(0)
  fitted = car.key()
  wanted = @wanted.key()

  // Past the end of either set there are only zeros.
  for word in 0..min(fitted.size, wanted.size) {
    var remaining = fitted[word] & wanted[word]
    while remaining != 0 {
      set_bits(edit @keys, @targets[word * 64 + masks.first_set_bit(remaining)])
      remaining = masks.clear_first_set_bit(remaining)
    }
  }
}

fn set_bits(edit words: [u32], bits: [u32]) {
  for bit in bits { words[bit >> 5] |= u32(1) << (bit & 31) }
}

// Returns the options that a key's car has, and those that it lacks.
pub fn expand(key: [u32], examined: [OptionId]) -> (List<OptionId>, List<OptionId>) {
  var fitted = List<OptionId>(), absent = List<OptionId>()
  for key_bit, option in examined {
    is_set = ((key[key_bit / 32] >> (key_bit % 32)) & 1) == 1
    if is_set { fitted.push(option) } else { absent.push(option) }
  }

  (fitted, absent)
}
