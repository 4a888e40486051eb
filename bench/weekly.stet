// Makes up the deliveries for both benchmarks.
import demand { Delivery, Plant }

const days_per_week = 5

// Each week's parts come on its first day. A part that's ever needed has a delivery for every week,
// which may be of none.
pub fn deliveries(plant: Plant, day_count: Int) -> Map<Text, List<Delivery>> {
  week_count = day_count.ceil_div(days_per_week)
  blank = List.filled_by(week_count, week => Delivery { day: week * days_per_week, quantity: 0 })
  var by_part = Map<Text, List<Delivery>>()
  for week, delivery in blank {
    last_day = delivery.day + days_per_week - 1
    for part, quantity in plant.demand_between(delivery.day, last_day).parts {
      by_part.get_or_insert_by(part, () => copy blank)[week].quantity = quantity
    }
  }

  by_part
}
