test "each lane is asked once about each key, and its answer is kept" {
  wide = List.filled_by(12, bit => Size(bit * 90))
  narrow: List<OptionId> = [990]
  var bank = Bank.new([
    Member { lane: 63, examined: wide, answers: List.filled(4096, unknown) },
    Member { lane: 2, examined: narrow, answers: [7, unknown] },
  ])

  var asked = List<(Size, u32)>()
  for _ in 0..2 {
    for (options, expected) in [([0, 1], [0, 7, 1]), ([0, 990], [0, 1, 9])] {
      chosen = bank.choose(OptionSet.of(options.map(it => u32(it)), 1000), (lane, key) => {
        asked.push((lane, key))
        key % 20
      })

      expect [0, 2, 63].map(lane => Int(chosen[lane])) == expected
    }
  }

  expect asked == [(63, 1), (2, 1), (63, 2049)]
  expect bank.answers_of(2, 1) == [7, 1]
}
