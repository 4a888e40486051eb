// Counts how many of some vectors have each bit set, for all 512 bits at once.
import ./layout { Lanes, lane_count }

const digit_count = 7

// The counts are in binary, with each digit in a vector of its own.
pub type BitCounts { digits: [Lanes; digit_count] }

// This is Harley and Seal's method, which takes about two instructions for each vector.
pub inline fn count(vectors: [Lanes]) -> BitCounts {
  require vectors.size % 8 == 0, vectors.size < 1 << digit_count

  var digits = [[u8(0); lane_count]; digit_count]
  for at in 0..vectors.size by 8 {
    eight = vectors[at..at + 8]
    var fours = [[u8(0); lane_count]; 2]
    for half in 0..2 {
      twos = add_two(edit digits[0], eight[half * 4], eight[half * 4 + 1])
      more_twos = add_two(edit digits[0], eight[half * 4 + 2], eight[half * 4 + 3])
      fours[half] = add_two(edit digits[1], twos, more_twos)
    }

    var carry = add_two(edit digits[2], fours[0], fours[1])
    for place in 3..digit_count {
      for k in 0..lane_count {
        (digits[place][k], carry[k]) = (digits[place][k] ^ carry[k], digits[place][k] & carry[k])
      }
    }
  }

  BitCounts { digits }
}

// Adds two bits to each bit of a digit, and returns the carries.
inline fn add_two(edit digit: Lanes, a: Lanes, b: Lanes) -> Lanes {
  var carry = [u8(0); lane_count]
  for k in 0..lane_count { carry[k] = (a[k] & b[k]) | (digit[k] & (a[k] ^ b[k])) }
  for k in 0..lane_count { digit[k] = digit[k] ^ a[k] ^ b[k] }
  carry
}

// Returns each lane's count for the one bit that's set in `mask`.
pub inline fn BitCounts.of_bit(self, mask: u8) -> Lanes {
  var found = [u8(0); lane_count]
  for place in 0..digit_count {
    for k in 0..lane_count {
      found[k] |= if @digits[place][k] & mask != 0 { u8(1) << place } else { 0 }
    }
  }

  found
}
