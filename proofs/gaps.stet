part of demand

proof fn none_are_missing(plant: Plant, name: Text) {
  claim plant.needed(:missing(name), Int.min_value(), Int.max_value()) != 0
    or plant.is_reported(name, [])

  if plant.catalog.families.get(name) is some(member) {
    plans = plant.catalog.plans()
    prove every entry in plant.orders.entry_list() {
      entry.value.needs(:missing(name), Int.min_value(), Int.max_value(), plans)
        >= Int(has_no_part(member.rules, entry.value.options))
    } by {
      // No other family can take away from what this one adds.
      is_counted_as_missing(plans, plan_of(name, member), entry.value.options)
    }
  }
}

proof fn is_counted_as_missing(plans: [Plan], plan: Plan, options: [u32]) {
  require plans.has(plan)
  claim car_needs(:missing(plan.name), options, plans) >= Int(has_no_part(plan.rules, options))
}

proof fn key_describes(
  plant: Plant,
  gap: Gap,
  member: Family,
  key: [u32],
  fitted: [OptionId],
  absent: [OptionId],
  options: [u32],
) {
  require is_key(key, member.decision.examined, options)
  require plant.are_names_of(gap.fitted, fitted), plant.are_names_of(gap.absent, absent)
  require every option: OptionId {
    fitted.has(option)
      == any at, other in member.decision.examined { other == option and keys.key_has(key, at) }
  }

  require every option: OptionId {
    absent.has(option)
      == any at, other in member.decision.examined { other == option and not keys.key_has(key, at) }
  }

  claim plant.describes(gap, member.rules, options)

  prove every at, option in member.decision.examined {
    keys.key_has(key, at) == has_option(options, option)
  }
}

spec fn Plant.are_ids(self, ids: [Str]) -> Bool {
  every id, order in @orders { order.car < ids.size and ids[order.car] == id }
}

spec fn is_cluster(cluster: Cluster, member: Family, fittings: Fittings) -> Bool {
  cluster.cars.size > 0 and every car in cluster.cars {
    fittings.options.get(car) is some(options)
      and has_no_part(member.rules, options)
      and is_key(cluster.key, member.decision.examined, options)
  }
}

spec fn is_in_cluster(car: Int, clusters: [Cluster]) -> Bool {
  any cluster in clusters {
    any own in cluster.cars { own == car }
  }
}

// Says whether the clusters have just the cars below this number that have no valid part.
spec fn are_clusters(
  clusters: [Cluster],
  car_count: Int,
  member: Family,
  fittings: Fittings,
) -> Bool {
  (every cluster in clusters { is_cluster(cluster, member, fittings) }) and every car: Int {
    if car < car_count
        and fittings.options.get(car) is some(options)
        and has_no_part(member.rules, options) {
      is_in_cluster(car, clusters)
    }
  }
}

spec fn lists_cars(orders: [Text], cars: [Car], ids: [Str]) -> Bool {
  orders.size == cars.size
    and (every car in cars { car < ids.size and orders.has(ids[car]) })
    and every id in orders {
      any car in cars { ids[car] == id }
    }
}
