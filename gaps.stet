// Finds the scheduled cars that have no valid part in a family, and clusters them by options.
part of demand

// A combination of options for which none of a family's rules gives a part. Each option that the
// family examines is either in `fitted` or in `absent`. All three lists are in order of name.
pub data Gap { family: Text, fitted: List<Text>, absent: List<Text>, orders: List<Text> }

spec fn has_no_part(rules: [Rule], options: [u32]) -> Bool {
  first_match(rules, options) == rules.size
}

// Says whether a gap names just those of the family's options that a car has, and that it lacks.
spec fn Plant.describes(self, gap: Gap, rules: [Rule], options: [u32]) -> Bool {
  every name: Text {
    if @options.get(name) is some(option) and examines(rules, option) {
      gap.fitted.has(name) == has_option(options, option)
        and gap.absent.has(name) != has_option(options, option)
    } else {
      not gap.fitted.has(name) and not gap.absent.has(name)
    }
  }
}

// Says whether a gap has orders, and each has no valid part and the options that it describes.
spec fn Plant.is_gap(self, gap: Gap) -> Bool {
  @catalog.families.get(gap.family) is some(member)
    and gap.orders.size > 0
    and every id in gap.orders {
      @orders.get(id) is some(order)
        and has_no_part(member.rules, order.options)
        and @describes(gap, member.rules, order.options)
    }
}

// Says whether every order that has no valid part in this family is in one of these gaps.
spec fn Plant.is_reported(self, name: Text, gaps: [Gap]) -> Bool {
  member = @catalog.families.get(name) else return true
  every id, order in @orders {
    if has_no_part(member.rules, order.options) {
      any gap in gaps { gap.family == name and gap.orders.has(id) }
    }
  }
}

// Lists the combinations with no valid part that scheduled cars have, in order of family and then
// of their first order. If there are any, this looks at every order.
pub fn Plant.gaps(self) -> List<Gap> {
  claim every gap in result { @is_gap(gap) }
  claim every name: Text { @is_reported(name, result) }

  missing = @bills.missing.quantities(@counts_between(Int.min_value(), Int.max_value()))
  prove every name: Text { missing.has(name) or @is_reported(name, []) } by {
    none_are_missing(self, name)
  }

  if missing.is_empty() { return [] }

  ids = @ids_by_car()
  names = missing.keys()
  var found = parallel.map(names, name => @gaps_in(name, ids))
  spec by_family = found
  var gaps = List<Gap>()
  for at, some_gaps in take found {
    invariant every i in 0..at {
      every gap in by_family[i] { gaps.has(gap) }
    }

    gaps.append(some_gaps)
  }

  prove every at, name in names { @is_reported(name, gaps) } by {
    prove @is_reported(name, by_family[at])
  }

  gaps
}

// Returns each scheduled car's id, by its number.
fn Plant.ids_by_car(self) -> List<Str> {
  claim @are_ids(result)

  var ids = List<Str>.filled(@tally.car_count(), "")
  for id, order in @orders { ids[order.car] = id }
  ids
}

// This and `describe` are called through `parallel.map`, where an importing program may be unable
// to prove a `proved require`. So what they rely on is a condition of their claims.
fn Plant.gaps_in(self, name: Text, ids: [Str]) -> List<Gap> {
  claim if @are_ids(ids) {
    @is_reported(name, result) and every gap in result { @is_gap(gap) }
  }

  clusters = @cluster_gaps(name)
  gaps = parallel.map(clusters, cluster => @describe(name, cluster, ids))
  prove if @are_ids(ids) { @is_reported(name, gaps) }
  gaps.sorted_by(gap => gap.orders[0][..])
}

// Some cars that have the same key.
type Cluster { key: List<u32>, cars: List<Car> }

// A table of answers also serves to number the clusters' keys.
type Clustering { numbers: Answers, clusters: List<Cluster> = [] }
  claim every key: List<u32> {
    if @numbers.answer(key) is some(number) {
      @clusters.get(number) is some(cluster) and cluster.key == key
    }
  }

fn Clustering.add(edit self, car: Car, key: [u32]) {
  proved require key.size == @numbers.key_words()
  claim @numbers.key_words() == (old @numbers).key_words()
  claim every other: Int {
    if other == car or is_in_cluster(other, old @clusters) { is_in_cluster(other, @clusters) }
  }

  claim every at, cluster in @clusters {
    was = (old @clusters).get(at)
    cluster == was
      or (cluster.key == key
        and if was is some(earlier) {
          earlier.key == key and cluster.cars == earlier.cars + [car]
        } else {
          cluster.cars == [car]
        })
  }

  if @numbers.get(key) is some(number) { return @clusters[number].cars.push(car) }
  @numbers.put(key, u32(@clusters.size))
  @clusters.push(Cluster { key: key.list(), cars: [car] })
}

fn Plant.cluster_gaps(self, name: Text) -> List<Cluster> {
  claim @catalog.families.get(name) is some(member)
    and are_clusters(result, Int.max_value(), member, @fittings)

  member = @catalog.families[name]
  examined = member.decision.examined
  var clustering = Clustering { numbers: Answers.new(examined.size, @tally.car_count()) }
  var found = TileKeys.new(examined.size)
  for tile in 0..@fittings.tile_count() {
    invariant clustering.numbers.key_words() == max(1, examined.size.ceil_div(32))

    @fittings.squeeze(tile, examined, edit found)
    for k in 0..tile_size {
      invariant are_clusters(clustering.clusters, tile * tile_size + k, member, @fittings)

      if not found.has(k) { continue }
      key = found.key(k)
      proof decision.answer_is_first_match(
        member.decision,
        member.rules,
        key,
        @fittings.options[tile * tile_size + k],
      )
      if @catalog.recall(member, key) == member.decision.no_match {
        clustering.add(u32(tile * tile_size + k), key)
      }
    }
  }

  take clustering.clusters
}

fn Plant.describe(self, name: Text, cluster: Cluster, ids: [Str]) -> Gap {
  spec is_of_family =
    @catalog.families.get(name) is some(member) and is_cluster(cluster, member, @fittings)
  claim if is_of_family and @are_ids(ids) {
    @is_gap(result) and result.family == name and lists_cars(result.orders, cluster.cars, ids)
  }

  member = @catalog.families[name]
  (fitted, absent) = keys.expand(cluster.key, member.decision.examined)
  gap = Gap {
    family: name,
    fitted: @names_of(fitted),
    absent: @names_of(absent),
    orders: sorted_ids(cluster.cars, ids),
  }

  proof if is_of_family {
    prove every car in cluster.cars { @describes(gap, member.rules, @fittings.options[car]) } by {
      key_describes(self, gap, member, cluster.key, fitted, absent, @fittings.options[car])
    }
  }

  gap
}

fn sorted_ids(cars: [Car], ids: [Str]) -> List<Text> {
  claim if every car in cars { car < ids.size } { lists_cars(result, cars, ids) }

  parallel.map(cars.sorted_by(car => ids[car]), car => copy ids[car])
}
