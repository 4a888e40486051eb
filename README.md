# demand
Calculates a car plant's daily demand for parts, and keeps it up to date as orders move and rules change.

Almost every car in a schedule is unique, but its seats depend on only a few options. This package works out which options each family of parts examines, squeezes those bits into a short key, and evaluates the family's rules once for each distinct key. It remembers the answers in a direct array for keys of up to 12 bits, and in a flat hash table for keys of any greater width.

## Using it
Add it to your program with `stet add PATH plant/demand`, where PATH is this folder.

```stet
import plant/demand { Plant }

const rules = """
  options sport, leather, red
  family seats \{
    sport and leather => 2 SEAT-SPORT, 8 BOLT
    not sport         => 2 SEAT-PLAIN, 8 BOLT
  }
  """

fn main() {
  var plant = Plant.new(rules)
  plant.add_order("car-1", 1, ["sport", "leather", "red"])
  plant.add_order("car-2", 1, ["sport"])
  plant.move_order("car-1", 2)

  for part, quantity in plant.demand_on(2).parts {
    Console.print("{quantity} {part}")  // 8 BOLT, then 2 SEAT-SPORT
  }

  for gap in plant.gaps() {
    Console.print("no {gap.family} for {gap.orders.join(", ")}")  // no seats for car-2
  }
}
```

demo/ is a longer example, with its rules in a file. To try it: `stet build demo/main.stet -o tmp/demo && tmp/demo`.

| Call | What it does |
|-|-|
| `Plant.new(rules)` | Reads the rules. A mistake fails with its line and column. |
| `add_order(id, day, options)` | Schedules a car. A day is any Int. It fails if the id is in use or an option isn't declared. |
| `move_order(id, day)`, `remove_order(id)` | Moves or removes a car, and fails if there's no such order. |
| `day_of(id)` | Returns the order's day, or none. |
| `demand_on(day)`, `demand_between(first, last)`, `total_demand()` | Return `parts`, the quantity of each part, and `missing`, the number of cars with no valid part in each family. |
| `quantity_on(day, part)` | Returns one part's quantity, or none if no rule names that part. |
| `gaps()` | Lists each combination of options that has no valid part, with its family and its orders. |
| `edit_rules(rules)` | Declares more options, and adds or replaces whole families. The text can be one family or the whole file. Only the families that changed lose their answers. |
| `remove_family(name)` | Removes a family. Leaving it out of an edit doesn't. |
| `families()` | Says which options each family examines, which kind of table it has, and how often its rules were evaluated. |

## Rules
```text
options sport, leather, tow  # Declare an option before it's used.

family hitch {
  tow and not (sport or leather) => 1 HITCH, 4 BOLT
  tow                            => 1 HITCH-FOLDING
  else                           => nothing
}
```
In each family, a car gets the parts of the first rule that it matches. `nothing` is a valid answer, but matching no rule is a gap. `not` binds tightest, then `and`, then `or`, and parentheses nest up to 100 deep. A name is made of ASCII letters, digits and `_ - . /`, and case matters. A quantity is a whole number from 1 to 4,294,967,295.

## Speed
bench/ makes up a year at a large plant, with 2,000 families, 1,000 options, 10,000 parts and 250,000 orders, and then mixes a scheduler's moves, reads and edits. To run it: `stet build bench/main.stet -o tmp/bench && tmp/bench`. On four cores of a server with AVX-512:

| Job | Calls | Each | In all |
|-|-:|-:|-:|
| Read the rules | 1 | 15 ms | 0.02 s |
| Add an order | 250,000 | 6.5 µs | 1.6 s |
| Move an order | 500,000 | 0.6 µs | 0.32 s |
| Remove an order, and add another | 20,000 | 13 µs | 0.26 s |
| All parts on one day | 5,000 | 170 µs | 0.87 s |
| One part on one day | 100,000 | 1 µs | 0.1 s |
| All parts on 20 days, or on all days | 200 | 0.45 or 0.2 ms | 0.07 s |
| Edit a family, alone or in the whole file | 100 | 2.3 or 2.7 ms | 0.23 s |
| List the gaps, which name 356,000 orders | 20 | 14 ms | 0.28 s |

That's 3.7 s in all, and it evaluates rules 1.8 million times for 540 million choices. It takes about 4.1 s on one core, and 5 s with only AVX2. Most of the time for a day's demand goes on building the Map that's returned.

- **A move is quick because each car's choices are stored.** It only notes the car in two days, and the notes are counted in batches. So the times are averages, and now and then a call counts many days' batches.
- **Those batches, edits and gaps use `parallel` loops,** so a program that imports the package starts threads. `STET_CORES=1` keeps it to one.
- **Memory peaks at about 330 MB,** of which 35 MB is for listing the gaps. Each car takes 1 bit for each option, and in each family the bits that it takes to number the rules, which comes to about 800 bytes here. A busy day takes 4 to 8 bytes for each rule.
- **Some memory is kept.** A family keeps its answers until its rules change, even those for orders that have been removed. The space of a removed order or family is used again, but isn't given back.

## What's proved, and what's tested
Proved, for calls that return:
- Moving a car gives it its new day, and doesn't change any other order, which parts the rules call for, or the counts that are kept for the overall total. Each day's counts are kept apart from those, and that they still add up to the same total is only tested. So is turning counts into quantities of parts.
- A call that's refused changes nothing.
- An order is refused if its id is in use, and otherwise only for an undeclared option. That an undeclared option is always refused is only tested.
- A move or a removal is refused just when the id is unknown.

Tested, against a plain version in reference/ that evaluates every order separately, on generated rules and sequences of orders, moves and edits, with keys of 0 to 130 bits:
- Each day's demand, the total and the gaps are the same as the plain version's, also after an edit. Two days of the benchmark's year are compared too, and a checksum of its answers is compared with the one from before the package was tuned.
- Rules are evaluated once for each distinct key, and never for a move.

Reading rules, and that an edit spares the other families' answers, are tested by examples.

Checked at run time: a day that loses its last car has no counts left, and no index or sum goes out of range. A total beyond 2^63 would panic, and not wrap.
