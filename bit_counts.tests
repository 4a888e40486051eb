import random

test "it counts each bit of each lane, up to the most that it allows" {
  var rng = random.new(1)
  share = each(0.1, 0.5, 1.0)
  vectors = List.filled_by(each(0, 8, 64, 120), _ => {
    var vector = [u8(0); lane_count]
    for edit byte in vector {
      byte = if rng.chance(share) { 255 } else { u8(rng.below(256)) }
    }

    vector
  })

  counts = count(vectors)
  for bit in 0..8 {
    for lane, found in counts.of_bit(bit) {
      expect found == vectors.count(vector => (vector[lane] >> bit) & 1 == 1)
    }
  }
}
