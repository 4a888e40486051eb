// Counts how many of some vectors have each bit set, for all 512 bits at once.
import ./layout { Lanes, lane_count }

const digit_count = 7

// The counts are in binary, with each digit in a vector of its own.
pub type BitCounts { digits: [Lanes; digit_count] }

pub spec fn bit_of(byte: u8, bit: Int) -> Int {
  claim 0 <= result <= 1

  if 0 <= bit < 8 { Int((byte >> bit) & 1) } else { 0 }
}

spec fn number_in(digits: [Lanes; digit_count], k: Int, bit: Int) -> Int {
  require 0 <= k < lane_count

  bit_of(digits[0][k], bit)
    + 2 * bit_of(digits[1][k], bit)
    + 4 * bit_of(digits[2][k], bit)
    + 8 * bit_of(digits[3][k], bit)
    + 16 * bit_of(digits[4][k], bit)
    + 32 * bit_of(digits[5][k], bit)
    + 64 * bit_of(digits[6][k], bit)
}

// The count for one bit of one lane.
pub spec fn BitCounts.at(self, k: Int, bit: Int) -> Int {
  require 0 <= k < lane_count

  number_in(@digits, k, bit)
}

// This is Harley and Seal's method, which takes about two instructions for each vector.
pub inline fn count(vectors: [Lanes]) -> BitCounts {
  require vectors.size % 8 == 0, vectors.size < 1 << digit_count
  claim every k in 0..lane_count {
    every bit in 0..8 {
      result.at(k, bit) == vectors.sum(vector => bit_of(vector[k], bit))
    }
  }

  var digits = [[u8(0); lane_count]; digit_count]
  for number in 0..vectors.size / 8 {
    invariant every k in 0..lane_count {
      every bit in 0..8 {
        number_in(digits, k, bit) == vectors[..number * 8].sum(vector => bit_of(vector[k], bit))
      }
    }

    add_eight(edit digits, vectors[number * 8..number * 8 + 8])
  }

  BitCounts { digits }
}

inline fn add_eight(edit digits: [Lanes; digit_count], eight: [Lanes]) {
  require eight.size == 8
  claim every k in 0..lane_count {
    every bit in 0..8 {
      if number_in(old digits, k, bit) < 120 {
        number_in(digits, k, bit)
          == number_in(old digits, k, bit) + eight.sum(vector => bit_of(vector[k], bit))
      }
    }
  }

  fours = add_four(edit digits[0], edit digits[1], eight[0], eight[1], eight[2], eight[3])
  more_fours = add_four(edit digits[0], edit digits[1], eight[4], eight[5], eight[6], eight[7])
  eights = add_two(edit digits[2], fours, more_fours)
  sixteens = add_one(edit digits[3], eights)
  thirty_twos = add_one(edit digits[4], sixteens)
  _ = add_one(edit digits[6], add_one(edit digits[5], thirty_twos))
}

inline fn add_four(
  edit ones: Lanes,
  edit twos: Lanes,
  a: Lanes,
  b: Lanes,
  c: Lanes,
  d: Lanes,
) -> Lanes {
  claim every k in 0..lane_count {
    every bit in 0..8 {
      bit_of(ones[k], bit) + 2 * bit_of(twos[k], bit) + 4 * bit_of(result[k], bit)
        == bit_of(old ones[k], bit)
          + 2 * bit_of(old twos[k], bit)
          + bit_of(a[k], bit)
          + bit_of(b[k], bit)
          + bit_of(c[k], bit)
          + bit_of(d[k], bit)
    }
  }

  first = add_two(edit ones, a, b)
  add_two(edit twos, first, add_two(edit ones, c, d))
}

// Adds two bits to each bit of a digit, and returns the carries.
inline fn add_two(edit digit: Lanes, a: Lanes, b: Lanes) -> Lanes {
  claim every k in 0..lane_count {
    every bit in 0..8 {
      bit_of(digit[k], bit) + 2 * bit_of(result[k], bit)
        == bit_of(old digit[k], bit) + bit_of(a[k], bit) + bit_of(b[k], bit)
    }
  }

  var carry = [u8(0); lane_count]
  for k in 0..lane_count { carry[k] = (a[k] & b[k]) | (digit[k] & (a[k] ^ b[k])) }
  for k in 0..lane_count { digit[k] = digit[k] ^ a[k] ^ b[k] }
  carry
}

inline fn add_one(edit digit: Lanes, a: Lanes) -> Lanes {
  claim every k in 0..lane_count {
    every bit in 0..8 {
      bit_of(digit[k], bit) + 2 * bit_of(result[k], bit)
        == bit_of(old digit[k], bit) + bit_of(a[k], bit)
    }
  }

  add_two(edit digit, a, [0; lane_count])
}

// Returns each lane's count for one bit.
pub inline fn BitCounts.of_bit(self, bit: Size) -> Lanes {
  require bit < 8
  claim every k in 0..lane_count { result[k] == @at(k, bit) }

  mask = u8(1) << bit
  var found = [u8(0); lane_count]
  for place in 0..digit_count {
    for k in 0..lane_count {
      found[k] |= if @digits[place][k] & mask != 0 { u8(1) << place } else { 0 }
    }
  }

  found
}
