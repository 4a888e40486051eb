part of bank

spec fn is_half(lanes: [List<OptionId>], examined: [List<OptionId>], first: Int) -> Bool {
  lanes.size == examined.size and every lane, options in lanes {
    every bit in 0..8 { options.get(bit) == examined[lane].get(first + bit) }
  }
}

spec fn are_apart(
  starts: [u32; lane_count],
  examined: [List<OptionId>],
  count: Int,
  size: Int,
) -> Bool {
  0 <= count <= min(lane_count, examined.size) and every j in 0..count {
    starts[j] + (1 << examined[j].size) <= size
      and every i in 0..j { starts[i] + (1 << examined[i].size) <= starts[j] }
  }
}

proof fn bits_of_key(found: LaneKeys, lane: Size) {
  require lane < lane_count
  claim every bit in 0..32 {
    word_has(found.at(lane), bit)
      == (bit_of(found.low[lane], bit) == 1 or bit_of(found.high[lane], bit - 8) == 1)
  }
}
