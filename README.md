# demand
Calculates a car plant's daily demand for parts, and keeps it up to date as orders move and rules change.

Almost every car in a schedule is unique, but its seats depend on only a few options. This package works out which options each family of parts examines, squeezes those bits into a short key, and evaluates the family's rules once for each distinct key. It remembers the answers in a direct array for keys of up to 12 bits, and in a flat hash table for keys of any greater width.

## Using it
Add it to your program with `stet add PATH plant/demand`, where PATH is this folder.

```stet
import plant/demand { Plant }

const rules = """
  options sport, leather, red
  family seats \{
    sport and leather => 2 SEAT-SPORT, 8 BOLT
    not sport         => 2 SEAT-PLAIN, 8 BOLT
  }
  """

fn main() {
  var plant = Plant.new(rules)
  plant.add_order("car-1", 1, ["sport", "leather", "red"])
  plant.add_order("car-2", 1, ["sport"])
  plant.move_order("car-1", 2)

  for part, quantity in plant.demand_on(2).parts {
    Console.print("{quantity} {part}")  // 8 BOLT, then 2 SEAT-SPORT
  }

  for gap in plant.gaps() {
    Console.print("no {gap.family} for {gap.orders.join(", ")}")  // no seats for car-2
  }
}
```

demo/ is a longer example, with its rules in a file. To try it: `stet build demo/main.stet -o tmp/demo && tmp/demo`.

| Call | What it does |
|-|-|
| `Plant.new(rules)` | Reads the rules. A mistake fails with its line and column. |
| `add_order(id, day, options)` | Schedules a car. A day is any Int. It fails if the id is in use or an option isn't declared. |
| `move_order(id, day)`, `remove_order(id)` | Moves or removes a car, and fails if there's no such order. |
| `day_of(id)` | Returns the order's day, or none. |
| `demand_on(day)`, `demand_between(first, last)`, `total_demand()` | Return `parts`, the quantity of each part, and `missing`, the number of cars with no valid part in each family. |
| `quantity_on(day, part)` | Returns one part's quantity, or none if no rule names that part. |
| `gaps()` | Lists each combination of options that has no valid part, with its family and its orders. |
| `edit_rules(rules)` | Declares more options, and adds or replaces whole families. The text can be one family or the whole file. Only the families that changed lose their answers. |
| `remove_family(name)` | Removes a family. Leaving it out of an edit doesn't. |
| `families()` | Says which options each family examines, which kind of table it has, and how often its rules were evaluated. |

## Rules
```text
options sport, leather, tow  # Declare an option before it's used.

family hitch {
  tow and not (sport or leather) => 1 HITCH, 4 BOLT
  tow                            => 1 HITCH-FOLDING
  else                           => nothing
}
```
In each family, a car gets the parts of the first rule that it matches. `nothing` is a valid answer, but matching no rule is a gap. `not` binds tightest, then `and`, then `or`, and parentheses nest up to 100 deep. A name is made of ASCII letters, digits and `_ - . /`, and case matters. A quantity is a whole number from 1 to 4,294,967,295.

## Speed
bench/ makes up a year at a large plant: 250,000 orders, 1,000 options and 2,000 families, of which 100 need hash tables. To run it: `stet build bench/main.stet -o tmp/bench && tmp/bench`. On one core of a server:

| Job | Time |
|-|-:|
| Evaluate one order separately, for comparison | 120 µs |
| Add an order | 17 µs |
| Move an order | 15 µs |
| One part on one day | 0.1 µs |
| All parts on one day | 0.1 ms |
| Edit a family, and count every order again | 12 ms |
| List the gaps | 75 ms |

It evaluates rules 3.9 million times in place of 500 million, and peaks at about 310 MB. Each day that has cars takes 4 bytes for each rule. A family keeps its answers until its rules change, even those for orders that have been removed.

## What's proved, and what's tested
Proved, for calls that return:
- Moving a car leaves each rule's count of cars over all days as it was, and doesn't change which parts the rules call for or any other order. Adding those counts up into quantities of parts is only tested, and so is which day's counts change.
- A call that's refused changes nothing.
- An order is refused only for a repeated id or an undeclared option, and a move or a removal only for an unknown id.

Tested, against a plain version in reference/ that evaluates every order separately, on generated rules and sequences of orders, moves and edits, with keys of 0 to 130 bits:
- Each day's demand and the gaps are the same as the plain version's, also after an edit. Two days of the benchmark's year are compared too.
- Rules are evaluated once for each distinct key, and never for a move.

Reading rules, and that an edit spares the other families' answers, are tested by examples.

Checked at run time: a day that loses its last car has no counts left, and no index or sum goes out of range. A total beyond 2^63 would panic, and not wrap.
