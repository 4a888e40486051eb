part of catalog

spec fn are_apart(families: Families) -> Bool {
  is_distinct_by(families.entry_list(), it => it.value.field.place)
}

spec fn is_in_bank(member: Family, banks: [Bank?]) -> Bool {
  member.field.place is :lane(lane)
    and banks.get(lane / lane_count) is some(some(home))
    and is_in_lane(member, home, lane % lane_count)
}

spec fn is_in_lane(member: Family, home: Bank, k: Int) -> Bool {
  0 <= k < lane_count and home.examined[k] == member.decision.examined and every key: u32 {
    if home.has_key(k, key) {
      home.answer(k, key) == bank.unknown or home.answer(k, key) == member.decision.answer([key])
    }
  }
}

spec fn has_lanes(families: Families, family_in_lane: [u32?]) -> Bool {
  (every at, entry in families.entry_list() {
    if entry.value.bank_lane() is some(lane) {
      family_in_lane.get(lane) is some(some(position)) and position == at
    }
  })
    and every lane, position in family_in_lane {
      if position is some(at) {
        at < families.size
          and families.entry_list()[at].value.bank_lane() is some(own)
          and own == lane
      }
    }
}

spec fn has_loners(families: Families, loners: [Loner], words: [List<OptionId>]) -> Bool {
  (every loner in loners { is_loner(loner, families, words) })
    and every at, entry in families.entry_list() {
      entry.value.bank_lane() is not none or any loner in loners { loner.family == at }
    }
}

spec fn is_loner(loner: Loner, families: Families, words: [List<OptionId>]) -> Bool {
  families.entry_list().get(loner.family) is some(entry)
    and entry.value.bank_lane() is none
    and loner.place == entry.value.field.place
    and has_words(words, loner.key_start, loner.key_end, entry.value.decision.examined)
}

spec fn has_words(words: [List<OptionId>], start: Int, end: Int, examined: [OptionId]) -> Bool {
  0 <= start
    and end <= words.size
    and end - start == max(1, examined.size.ceil_div(32))
    and every at in start..end {
      every bit in 0..32 { words[at].get(bit) == examined.get((at - start) * 32 + bit) }
    }
}

// Says whether the same families are in the same order, and differ in no more than their answers.
spec fn are_alike(families: Families, earlier: Families) -> Bool {
  families.size == earlier.size and every at, entry in families.entry_list() {
    entry.key == earlier.entry_list()[at].key
      and entry.value.is_like(earlier.entry_list()[at].value)
  }
}

spec fn Catalog.is_like(self, earlier: Catalog) -> Bool {
  are_alike(@families, earlier.families)
    and @banks.size == earlier.banks.size
    and identical(@squeezer, earlier.squeezer)
    and @family_in_lane == earlier.family_in_lane
    and @loners == earlier.loners
}

spec fn Catalog.is_spared_from(self, earlier: Catalog) -> Bool {
  @families.size == earlier.families.size and every at, entry in @families.entry_list() {
    was = earlier.families.entry_list()[at]
    entry.key == was.key and is_spared(entry.value, @banks, was.value, earlier.banks)
  }
}

proof fn moves_to_bank(
  now: Family,
  banks: [Bank?],
  was: Family,
  earlier_banks: [Bank?],
  member: Member,
  lane: u32,
) {
  require now.is_moved(was), was.bank_lane() == lane, is_member(member, was, earlier_banks)
  require was.answers is not none or is_in_bank(was, earlier_banks)
  require banks.get(lane / lane_count) is some(some(home))
    and home.examined[lane % lane_count] == member.examined
    and every key, answer in member.answers { home.answer(lane % lane_count, key) == answer }
  claim is_in_bank(now, banks), is_spared(now, banks, was, earlier_banks)

  prove every key: List<u32> {
    remembered(now, banks, key) == remembered(was, earlier_banks, key)
  } by {
    if key.size == 1 { prove key == [key[0]] }
  }
}

spec fn is_member(member: Member, source: Family, banks: [Bank?]) -> Bool {
  member.examined == source.decision.examined
    and member.examined.size <= 12
    and member.answers.size == 1 << member.examined.size
    and every key, answer in member.answers {
      remembered(source, banks, [u32(key)])
        == if answer == bank.unknown { none } else { Int(answer) }
    }
}

spec fn is_chosen(record: Record, member: Family, car: [u32]) -> Bool {
  record.choice(member.field.place) == first_match(member.rules, car)
}
