// Finds the rule that each family chooses for a car.
import bitset { BitSet }
import ./answers { Answers }
import ./choices { Field, Record }
import ./decision { Choice, Decision }
import ./keys { Squeezer }
import ./rules { Rule }

// A family's rules never change, so its answers can't go stale. An edit makes a new Family.
pub type Family {
  pub readonly rules: List<Rule>,
  pub readonly decision: Decision,
  pub readonly field: Field,
  pub readonly answers: Answers,
  pub readonly evaluations: Int = 0,
}

pub fn Family.new(take rules: List<Rule>, take decision: Decision, field: Field) -> Family {
  Family {
    rules,
    answers: Answers.new(decision.examined.size, decision.choice_count),
    decision,
    field,
  }
}

pub inline fn Family.choose(edit self, key: [u32]) -> Choice {
  @answers.get(key) else @evaluate(key)
}

fn Family.evaluate(edit self, key: [u32]) -> Choice {
  choice = @decision.choose(key)
  @answers.put(key, choice)
  @evaluations += 1
  choice
}

// Where to find a family and its key.
type Place { family: u32, key_start: u32, key_end: u32 }

inline fn Place.key_in(self, keys: [u32]) -> [u32] { keys[@key_start..@key_end] }

pub type Catalog {
  pub readonly families: Map<Text, Family> = Map(),
  squeezer: Squeezer = Squeezer.new(),
  direct: List<Place> = [],
  hashed: List<Place> = [],
  record: Record = Record {},
}

pub fn Catalog.new() -> Catalog { Catalog {} }

// Drops the named families, and adds others. `blank` has to have the fields of them all.
pub fn Catalog.replace(
  edit self,
  dropped: [Text],
  take added: List<(Text, Family)>,
  take blank: Record,
) {
  for name in dropped { @families.swap_remove(name) }
  for (name, family) in take added { @families.put(name, family) }

  @record = blank
  @squeezer = Squeezer.new()
  @direct.clear()
  @hashed.clear()
  for position in 0..@families.size {
    family = @families.value_at(position)
    key_start = u32(@squeezer.keys.size)
    @squeezer.add_family(family.decision.examined)
    place = Place { family: u32(position), key_start, key_end: u32(@squeezer.keys.size) }
    if family.answers is :direct(_) { @direct.push(place) } else { @hashed.push(place) }
  }
}

// Returns the car's choice in each family.
pub fn Catalog.classify(edit self, car: BitSet) -> edit Record {
  @squeezer.squeeze(car)

  // A hash table's slot is seldom in the cache. Asking for all of them first lets the waits overlap
  // each other and the work on the direct arrays.
  for place in @hashed {
    @families.value_at(place.family).answers.prefetch(place.key_in(@squeezer.keys))
  }

  choose_all(edit @families, @direct, @squeezer.keys, edit @record)
  choose_all(edit @families, @hashed, @squeezer.keys, edit @record)
  @record
}

fn choose_all(edit families: Map<Text, Family>, places: [Place], keys: [u32], edit record: Record) {
  for place in places {
    edit family = families.value_at(place.family)
    choice = family.choose(place.key_in(keys))
    record.set(family.field.place, choice)
  }
}
