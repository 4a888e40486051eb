test "each lane finds its own answer for a car's key, and keeps a new one" {
  width = each(3, 12)
  var members = List.filled(lane_count, Member.blank())
  members[2] = Member { examined: [990], answers: [7, unknown] }
  members[63] = Member {
    examined: List.filled_by(width, bit => Size(990 * bit / (width - 1))),
    answers: List.filled(1 << width, unknown),
  }

  var bank = Bank.new(members), asked = List<(Int, u32)>()
  expect bank.is_narrow == (width == 3)
  top_key = u32(1 + (1 << (width - 1)))
  for _ in 0..2 {
    for (options, expected) in [([0, 1], [0, 7, 1]), ([0, 990], [0, 1, Int(top_key % 20)])] {
      wanted = bank.keys_of(OptionSet.of(options.map(it => u32(it)), 1000))
      for lane, answer in bank.look_up(wanted) {
        if answer != unknown { continue }
        asked.push((lane, wanted.at(lane)))
        bank.remember(lane, wanted.at(lane), u8(wanted.at(lane) % 20))
      }

      expect [0, 2, 63].map(lane => Int(bank.look_up(wanted)[lane])) == expected
    }
  }

  expect asked == [(63, 1), (2, 1), (63, top_key)]
  expect bank.answers_of(2, 1) == [7, 1]
}
