# demand
Calculates a car plant's daily demand for parts, and keeps it up to date as orders move and rules change. Given the deliveries, it also says which parts run short and which orders have to wait.

Almost every car in a schedule is unique, but its seats depend on only a few options. This package works out which options each family of parts examines, squeezes those bits into a short key, and evaluates the family's rules once for each distinct key. It remembers the answers in a direct array for keys of up to 12 bits, and in a flat hash table for keys of any greater width.

## Using it
Add it to your program with `stet add PATH plant/demand`, where PATH is this folder.

```stet
import plant/demand { Plant }

const rules = """
  options sport, leather, red
  family seats \{
    sport and leather => 2 SEAT-SPORT, 8 BOLT
    not sport         => 2 SEAT-PLAIN, 8 BOLT
  }
  """

fn main() {
  var plant = Plant.new(rules)
  plant.add_order("car-1", 1, ["sport", "leather", "red"])
  plant.add_order("car-2", 1, ["sport"])
  plant.move_order("car-1", 2)

  for part, quantity in plant.demand_on(2).parts {
    Console.print("{quantity} {part}")  // 8 BOLT, then 2 SEAT-SPORT
  }

  for gap in plant.gaps() {
    Console.print("no {gap.family} for {gap.orders.join(", ")}")  // no seats for car-2
  }
}
```

demo/ is a longer example, with its rules in a file. To try it: `stet build demo/main.stet -o tmp/demo && tmp/demo`.

| Call | What it does |
|-|-|
| `Plant.new(rules)` | Reads the rules. A mistake fails with its line and column. |
| `add_order(id, day, options)` | Schedules a car. A day is any Int. It fails if the id is in use, an option isn't declared or the day is closed. |
| `move_order(id, day)`, `remove_order(id)` | Moves or removes a car, and fails if there's no such order. A move also fails if the day is closed. |
| `day_of(id)` | Returns the order's day, or none. |
| `close_day(day)`, `open_day(day)` | Closes or opens a day, which may be that way already. Every day starts open. Closing fails if the day has orders. |
| `closed_days(first, last)` | Lists the closed days, earliest first. |
| `demand_on(day)`, `demand_between(first, last)`, `total_demand()` | Return `parts`, the quantity of each part, and `missing`, the number of cars with no valid part in each family. |
| `quantity_on(day, part)` | Returns one part's quantity, or none if no rule names that part. |
| `gaps()` | Lists each combination of options that has no valid part, with its family and its orders. |
| `orders_needing(part, first, last)` | Lists each order that needs the part, with its `id`, `day` and `quantity`. Returns none if no rule names that part. |
| `set_supply(part, deliveries)` | Replaces a part's deliveries. It fails if no rule names the part, or a quantity isn't from 0 to 4,294,967,295. |
| `clear_supply(part)` | Makes a part unlimited again, and fails if its supply isn't set. |
| `shortages(first, last)` | Lists each `part` that's short, with its `first_day` and `largest_shortfall` in that range, by that day and then by name. |
| `held_up_orders(first, last)` | Lists each order that has to wait, with its `id` and `day`, the parts that it's `lacking` on that day, and its `ready_day`, the first open day on which it has them all. That's none if a part never comes, or no open day is left. |
| `replace_rules(rules)` | Takes your whole file, and reads it as for a new plant. The families that it leaves out are removed, and only those that changed lose their answers. Orders, supplies and closed days stay. It fails if the text has a mistake, or else if it leaves out an option that's already declared. |
| `edit_rules(rules)` | Takes a piece of a file, which declares more options, and adds or replaces whole families. Only the families that changed lose their answers. |
| `remove_family(name)` | Removes a family. Leaving it out of an edit doesn't. |
| `families()` | Says which options each family examines, which kind of table it has, and how often its rules were evaluated. |

## Shortages
```stet
import plant/demand { Delivery, Plant }

// Removes the orders that can't be built, and moves the other held-up ones to their ready days.
fn reschedule(edit plant: Plant) {
  // Ready days are only safe if no held-up order is left out, so this asks about all days.
  (first, last) = (Int.min_value(), Int.max_value())
  var held_up = plant.held_up_orders(first, last)

  // Removing an order frees its parts, which may be all that a later one needs.
  while held_up.first_where(order => order.ready_day is none) is some(order) {
    plant.remove_order(order.id)
    held_up = plant.held_up_orders(first, last)
  }

  for order in held_up {
    day = order.ready_day else panic("each order that's left has a ready day")
    Console.print("{order.id} waits until day {day}")  // car-2 waits until day 7
    plant.move_order(order.id, day)
  }
}

fn main() {
  var plant = Plant.new("options tow  family hitch \{ tow => 1 HITCH  else => nothing }")
  plant.add_order("car-1", 1, ["tow"])
  plant.add_order("car-2", 2, ["tow"])
  plant.set_supply("HITCH", [Delivery { day: 0, quantity: 1 }, Delivery { day: 7, quantity: 1 }])

  for it in plant.shortages(1, 9) {
    // HITCH is short from day 2, by at most 1
    Console.print("{it.part} is short from day {it.first_day}, by at most {it.largest_shortfall}")
  }

  reschedule(edit plant)
  Console.print("{plant.shortages(1, 9).size} parts are short")  // 0 parts are short
}
```
Deliveries can be in any order, and can be used on the day that they come. Stock on hand is just an early delivery. An empty list means that none is coming, and a part whose supply isn't set is unlimited. A supply outlasts edits, even while no rule names its part. **A renamed part is a new part,** so it's unlimited until you set its supply.

**Removing an order frees its parts.** So when you remove a car that has been built, lower the supplies too, or its parts count as stock again and may hide a shortage.

A part is short on a day if its demand up to and including that day is more than its deliveries. Each part is handed out along the *queue*, which is all the orders by day and then in byte order of id, so `car-10` is ahead of `car-9`. Orders are listed that way too. A range only picks what's listed: earlier orders still use up parts, and later deliveries still arrive.

**A held-up order keeps its place in the queue for all its parts, even if it's never ready.** So an order behind it may be told to wait for parts that the first can't use yet. It may even have no ready day until the first is removed, which is why the example removes one order at a time. A ready day may not be the earliest possible, so ask again once you've moved or removed some orders.

**Ready days are safe only if you move or remove every held-up order,** including those outside the range that you asked about. Otherwise an order that you move can end up behind one that takes its parts.

**A delivery can come on a closed day, but a ready day is always open,** so that the order can be moved there. If the parts come on a Saturday and the weekend is closed, the order is ready on Monday.

## Rules
```text
options sport, leather, tow  # Declare an option before it's used.

family hitch {
  tow and not (sport or leather) => 1 HITCH, 4 BOLT
  tow                            => 1 HITCH-FOLDING
  else                           => nothing
}
```
In each family, a car gets the parts of the first rule that it matches. A rule that can never apply, such as one that an earlier rule covers, is accepted. `nothing` is a valid answer, but matching no rule is a gap. `not` binds tightest, then `and`, then `or`, and parentheses nest up to 100 deep. A name is made of ASCII letters, digits and `_ - . /`, and case matters. A line ends with LF, CR LF or CR. A quantity is a whole number from 1 to 4,294,967,295.

A `#` starts a comment, which runs to the end of its line and may contain anything. But a `#` that comes straight after a character that a name can have is a mistake. **So a code can't have a `#`, and has to be written another way, such as `SCREW-10`.** `1 SCREW#10` is refused, and `1 SCREW #10, 2 NUT` is just `1 SCREW` and a comment.

### Changing the rules
**Send a whole file to `replace_rules`.** Demand and gaps are then what a new plant would give with that text and the same orders. `edit_rules` can't tell a whole file from a piece of one, so it would keep a renamed family beside the new one, and count both.

**An option can't be renamed or removed,** since the orders that have it would lose their parts. `replace_rules` refuses a file that leaves one out, whether or not any order has it, and its `OptionLeftOut` has the first such `name` in byte order. To `edit_rules`, a renamed option is just a new one, which no order has yet.

## Speed
bench/ makes up a year at a large plant, with 2,000 families, 1,000 options, 10,000 parts and 250,000 orders, closes the 300 days after it, and then mixes a scheduler's moves, reads and edits. To run it: `stet build bench/main.stet -o tmp/bench && tmp/bench`. On four cores of a server with AVX-512:

| Job | Calls | Each | In all |
|-|-:|-:|-:|
| Read the rules | 1 | 15 ms | 0.02 s |
| Add an order | 250,000 | 6.5 µs | 1.6 s |
| Move an order | 500,000 | 0.6 µs | 0.32 s |
| Remove an order, and add another | 20,000 | 13 µs | 0.26 s |
| All parts on one day | 5,000 | 170 µs | 0.87 s |
| One part on one day | 100,000 | 1 µs | 0.1 s |
| All parts on 20 days, or on all days | 200 | 0.45 or 0.2 ms | 0.07 s |
| Edit a family, alone or in the whole file | 100 | 2.3 or 2.7 ms | 0.23 s |
| List the gaps, which name 356,000 orders | 20 | 14 ms | 0.28 s |

That's 3.7 s in all, and it evaluates rules 1.8 million times for 540 million choices. It takes about 4.1 s on one core, and 5 s with only AVX2. Most of the time for a day's demand goes on building the Map that's returned.

The benchmark then gives every part weekly deliveries, and makes 32 parts run short, which holds up 50,000 orders. On a server where the jobs above take 5 s:

| Job | Each |
|-|-:|
| Set a part's supply | 1.6 µs |
| The orders that need a part, in the whole year | 60 ms |
| The year's shortages | 90 ms |
| The year's held-up orders | 0.4 s |

- **Held-up orders take a pass for each part that's short, from its first short day to the end of the range.** So the year takes 0.4 s if 7,300 parts run short on its last day, as in bench/late_parts.stet, but far longer if they do on its first. A pass takes longer if many families name the part, up to 0.4 s for one that all 2,000 do. A huge answer takes longer too: if every order lacks 40 parts, it takes 2.5 s and nearly 1 GB. Ask about fewer days in that case, unless you're going to move orders to their ready days.
- **Shortages and held-up orders take longer if days are numbered very finely.** With a day for each of the 250,000 cars they take 4 to 5 s, or about 20 s if every part is short.
- **Tens of thousands of rules in one family are slow, and so are tens of thousands of short parts.** With 65,536 rules in a family, adding the year's orders or editing that family takes over 40 s. With 40,000 short parts and 80,000 to 300,000 rules, one day's held-up orders take 9 to 23 s.
- **Gaps take gigabytes if most families have them,** since each gap names its orders. Without the benchmark's `else` rules, listing the year's gaps takes 7.6 GB.
- **`replace_rules` reads the whole text each time,** which adds about 10 ms to an edit here. A renamed family takes as long as a new one, so renaming all 2,000 takes about 4 s.
- **Closed days add one lookup to an add or a move,** which is too little to measure here. Listing them looks at them all, and so does listing held-up orders. That takes microseconds for a few hundred, and 0.2 s and 1.5 s for five million.
- **A move is quick because each car's choices are stored.** It only notes the car in two days, and the notes are counted in batches. So the times are averages, and now and then a call counts many days' batches.
- **Those batches, edits, gaps and the lists of orders use `parallel` loops,** so a program that imports the package starts threads. `STET_CORES=1` keeps it to one.
- **Memory peaks at about 330 MB,** of which 35 MB is for listing the gaps, or at 400 MB with the supplies and their questions. Each car takes 1 bit for each option, and in each family the bits that it takes to number the rules, which comes to about 800 bytes here. A day that has had 48 cars at once can also take 4 to 8 bytes for each rule, until its last car leaves. Any other day just lists its cars.
- **Some memory is kept.** A family keeps its answers until its rules change, even those for orders that have been removed. With the benchmark's rules, that's about 100 bytes for each order that was ever added. The space of a removed order or family is used again, but isn't given back.

## What's proved, and what's tested
The proofs are about the tuned code itself, after any sequence of calls. meaning.stet says what rules mean for one car, and the claims in demand.stet, gaps.stet, queue.stet, shortages.stet and held_up.stet compare the package with that. The lemmas are in proofs/.

Proved, for calls that return:
- **Demand is what evaluating every order separately gives.** That covers each part's quantity and each family's missing cars in `demand_on`, `demand_between` and `total_demand`, and the number from `quantity_on`.
- **An add, a move or a removal changes the demand of just its own days,** by just that car's parts, and changes no other order. An added car has just the options that it named, and keeps them.
- **A move never changes the overall total** of any part.
- **An edit gives each changed family its new rules,** and no answer from the old ones is used again. A removed family's answers aren't used again either. In both cases, every other family keeps its rules and its remembered answers. Telling which families have changed is only tested.
- **After `replace_rules`, the families are just those that the text defines,** and each is changed or kept as by an edit. No order changes, and none has an option that the text doesn't declare.
- **Every scheduled car with no valid part in a family is in one of that family's gaps, and no other car is.** A gap names just the options that the family's rules name, as fitted or absent as they are on each of its cars.
- **A family never evaluates its rules again for an answer that it has kept,** and a move or a removal evaluates none. The full rule is just one evaluation for each combination of the options that the rules examine, until they change. That also needs every new answer to be kept, which is only tested.
- **A call that's refused changes nothing.** These calls are refused for just these reasons:
  - `add_order`: the id is in use, an option isn't declared or the day is closed.
  - `move_order`: the id is unknown or the day is closed.
  - `remove_order` and `remove_family`: there's no such order or family.
  - `close_day`: the day has an order.
  - `clear_supply`: the part's supply isn't set.
  - `Plant.new` and `edit_rules`: the text can't be read.
  - `replace_rules`: the text can't be read, or else it leaves out a declared option.
- **No order is ever on a closed day.** An add or a move to one fails with an error that names the closed day, unless the call has another mistake too.
- **Closing or opening a day changes just whether that day is closed,** so it never moves an order, or changes demand or gaps. Every day starts open, and no other call closes or opens one. `closed_days` lists just the closed days in its range, once each and in order.
- **The orders that need a part are just those that do when each is evaluated separately,** in queue order and with the right quantities, which add up to the part's demand for those days.
- **Every part that's short in a range is listed once, and no other is,** in order, with the first short day and the largest shortfall that trying every day would give.
- **Every held-up order in a range is listed once, and no other is,** in queue order, with just the parts that it lacks, how many of each, and the first open day on which it has them all.
- **Over all days, some order is held up just when some part is short. Once each is moved to its ready day, or removed if it has none, no part is short on any day.** proofs/waiting.stet makes those calls.
- **Setting or clearing a supply changes just that part's supply,** and no other call changes any. So a supply never changes demand or gaps, or refuses an order or a move. A supply with a quantity that's out of range is refused.
- **Rules in which a `#` comes straight after a name, outside a comment, are refused,** for a new plant and in an edit, and that check refuses no other text. Which characters a name can have is only tested, and so are the mistake's place and message.

The proofs stop at these, which are only tested:
- **Reading rules.** Apart from the check for a `#`, the proofs trust the parser for what a text means, whether it can be read, and which families it defines and changes. The parser is tested on examples, on generated rules with any spacing and line endings, and on generated series of edits.
- **That `replace_rules` agrees with a new plant.** It reads the text twice, as for a new plant and then as an edit. That the two readings agree, in what they accept and what they mean, is tested on generated series of files.
- **That the example's `reschedule` removes only orders that can't be built,** and leaves nothing short. demo/waiting.tests runs that very code on generated orders and deliveries.
- **Whether any rule names a part.** That decides when `set_supply` refuses a part as unknown, and when `quantity_on` and `orders_needing` give none in place of 0 or an empty list.
- **That a call returns.** No proof rules out a panic or an endless loop.
- **Memory.** tests/memory.tests makes every kind of call under a limit, with thousands of days and a very large family. All that's proved is that a day doesn't take memory for each rule until it has had 48 cars at once.
- **The form of an answer:** the order of names in demand and gaps, that a combination has only one gap and an order is listed in it only once, and what `families()` reports.
- **What an error says:** its message, which mistake it reports, and the name or day in it, such as the day in `DayHasOrders`. The exceptions are `closed_day` and `OptionLeftOut`: when each is given, and its day or name, are proved.

Those tests include a comparison with a plain version in reference/, which evaluates every order separately. It runs generated rules and sequences of orders, moves, edits, whole files, new options, supplies and closed days, with keys of 0 to 130 bits, and compares the demand, the gaps, the needs, the shortages, the held-up orders, the closed days and the number of evaluations. test/full_year.sh runs the benchmark's year with real threads and vector instructions. It compares two days with the plain version, and a checksum of the answers with the one from before the package was tuned. It then moves every held-up order, and checks that nothing is short. test/late_parts.sh checks the time that the year's held-up orders take when parts run short near its end.

slow/release.sh adds the package to new programs and releases them: the two examples above, one that makes every call, and one for each call alone. It's too slow for `stet test --scripts`, so run it after any change to a claim or a proof.

Checked at run time, with a panic if it fails: a choice fits its field, a key fits its table, a batch fits its counters, each scheduled car's key has an answer when the gaps are listed, a rule names each part that's short, and no index or sum goes out of range. A total beyond 2^63 would panic, and not wrap.
