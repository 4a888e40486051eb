// Finds the rule that each family chooses for a car.
import bitset { BitSet }
import ./answers { Answers }
import ./decision { Choice, Decision }
import ./keys { Squeezer, words_for }
import ./rules { Quantity, Rule }

// Every choice of every family has a slot, in which cars are counted. A family's slots are side by
// side, with one for each rule and then one for the cars that match none.
pub type Slot = u32

// A family's rules never change, so its answers can't go stale. An edit makes a new Family.
pub type Family {
  pub readonly name: Text,
  pub readonly rules: List<Rule>,
  pub readonly decision: Decision,
  pub readonly answers: Answers,
  pub readonly evaluations: Int = 0,
}

pub fn Family.new(take name: Text, take rules: List<Rule>) -> Family {
  decision = Decision.new(rules)
  Family { name, rules, answers: Answers.new(decision.examined.size), decision }
}

pub fn Family.slot_count(self) -> Size { @rules.size + 1 }

pub fn Family.key_words(self) -> Size { words_for(@decision.examined.size) }

inline fn Family.choose(edit self, key: [u64]) -> Choice { @answers.get(key) else @evaluate(key) }

fn Family.evaluate(edit self, key: [u64]) -> Choice {
  choice = @decision.choose(key)
  @answers.put(key, choice)
  @evaluations += 1
  choice
}

// Each car that's counted in this slot needs this many of some part.
pub data Source { slot: Slot, quantity: Quantity }

// Where to find a family, its key and its slots.
type Place { family: u32, key_start: u32, key_end: u32, first_slot: Slot }

inline fn Place.key_in(self, keys: [u64]) -> [u64] { keys[@key_start..@key_end] }

pub type Catalog {
  pub readonly families: List<Family>,
  pub readonly slot_count: Size,
  pub readonly sources: Map<Text, List<Source>>,  // For each part, in order of name.
  squeezer: Squeezer,
  direct: List<Place>,
  hashed: List<Place>,
  chosen: List<Slot>,
}

pub fn Catalog.new(take families: List<Family>) -> Catalog {
  var squeezer = Squeezer.new(), sources = Map<Text, List<Source>>(), slot_count: Size = 0
  var direct = List<Place>(), hashed = List<Place>()
  for position, family in families {
    key_start = u32(squeezer.keys.size)
    squeezer.add_family(family.decision.examined)
    key_end = u32(squeezer.keys.size)
    place = Place { family: u32(position), key_start, key_end, first_slot: u32(slot_count) }
    if family.answers is :direct(_) { direct.push(place) } else { hashed.push(place) }

    for choice, rule in family.rules {
      for usage in rule.parts {
        source = Source { slot: u32(slot_count + choice), quantity: usage.quantity }
        sources.get_or_insert(usage.part, []).push(source)
      }
    }

    slot_count += family.slot_count()
  }

  by_part = Map.of_pairs(sources.into_list().sorted_by(entry => entry.0[..]))
  chosen = List.filled(families.size, u32(0))
  Catalog { families, slot_count, sources: by_part, squeezer, direct, hashed, chosen }
}

pub data SlotRange { start: Size, end: Size }

// Drops the named families, and puts the added ones after those that are left. Returns the old
// slots of the families that are left, which have now closed up.
pub fn Catalog.replace_families(
  edit self,
  dropped: Set<Text>,
  take added: Catalog,
) -> List<SlotRange> {
  var families = List<Family>(), kept = [SlotRange { start: 0, end: 0 }].list(), start: Size = 0
  for family in @families.take() {
    end = start + family.slot_count()
    if dropped.has(family.name) {
      kept.push(SlotRange { start: end, end })
    } else {
      kept[kept.size - 1].end = end
      families.push(family)
    }

    start = end
  }

  families.append(take added.families)
  self = Catalog.new(families)
  kept
}

// Returns the car's slot in each family.
pub fn Catalog.classify(edit self, car: BitSet) -> edit [Slot] {
  @squeezer.squeeze(car)

  // A hash table's slot is seldom in the cache. Asking for all of them first lets the waits overlap
  // each other and the work on the direct arrays.
  for place in @hashed {
    @families[place.family].answers.prefetch(place.key_in(@squeezer.keys))
  }

  choose_slots(edit @families, @direct, @squeezer.keys, edit @chosen)
  choose_slots(edit @families, @hashed, @squeezer.keys, edit @chosen)
  @chosen
}

fn choose_slots(edit families: [Family], places: [Place], keys: [u64], edit chosen: [Slot]) {
  for place in places {
    chosen[place.family] = place.first_slot + families[place.family].choose(place.key_in(keys))
  }
}
