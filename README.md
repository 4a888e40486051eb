# demand
This package works out how many of each part a car plant needs on each day, and keeps that up to date as orders move and rules change. Given the deliveries, it also says which parts run short and which orders have to wait.

Almost every car in a schedule is unique, but a *family* of parts, such as the seats, depends on only a few options. The package squeezes those options into a short key, evaluates the family's rules once for each key, and remembers the answer.

## Working out demand
Add the package to your program with `stet add PATH plant/demand`, where PATH is this folder. Then give a plant its rules and its orders.

```stet
import plant/demand { Plant }

const rules = """
  options sport, leather, red
  family seats \{
    sport and leather => 2 SEAT-SPORT, 8 BOLT
    not sport         => 2 SEAT-PLAIN, 8 BOLT
  }
  """

fn main() {
  var plant = Plant.new(rules)
  plant.add_order("car-1", 1, ["sport", "leather", "red"])
  plant.add_order("car-2", 1, ["sport"])
  plant.move_order("car-1", 2)

  for part, quantity in plant.demand_on(2).parts {
    Console.print("{quantity} {part}")  // 8 BOLT, then 2 SEAT-SPORT
  }

  for gap in plant.gaps() {
    Console.print("no {gap.family} for {gap.orders.join(", ")}")  // no seats for car-2
  }
}
```

No rule gives car-2 any seats, so it's reported as a *gap*. There's a longer example in demo/, which you can run with `stet build demo/main.stet -o tmp/demo && tmp/demo`.

### The calls
A day is any Int. A range of days includes both ends, and is empty if the first is after the last.

| Call | What it does |
|-|-|
| `Plant.new(rules)` | Reads the rules. A mistake fails with its line and column. |
| `add_order(id, day, options)` | Schedules a car. It fails if the id is in use, an option isn't declared or the day is closed. |
| `move_order(id, day)`, `remove_order(id)` | Moves or removes a car. Both fail if there's no such order, and a move fails if the day is closed. |
| `day_of(id)` | Returns the order's day, or none. |
| `close_day(day)`, `open_day(day)` | Closes or opens a day, which may be that way already. Every day starts open. Closing fails if the day has any order. |
| `closed_days(first, last)` | Lists the closed days, earliest first. |
| `demand_on(day)`, `demand_between(first, last)`, `total_demand()` | Return the quantity of each part in `parts`, and each family's number of cars with no valid part in `missing`. |
| `quantity_on(day, part)` | Returns one part's quantity, or none if no rule names that part. |
| `gaps()` | Lists each combination of options that a scheduled car has and that has no valid part, with its family and its orders. |
| `orders_needing(part, first, last)` | Lists the `id`, `day` and `quantity` of each order that needs the part, or returns none if no rule names it. |
| `set_supply(part, deliveries)` | Replaces a part's deliveries. It fails if no rule names the part, or a quantity isn't from 0 to 4,294,967,295. |
| `clear_supply(part)` | Makes a part unlimited again. It fails if the supply isn't set. |
| `shortages(first, last)` | Lists each `part` that's short, with its `first_day` and `largest_shortfall` in that range, by that day and then by name. |
| `held_up_orders(first, last)` | Lists each order that has to wait, with its `id`, its `day`, the parts that it's `lacking` and its `ready_day`. |
| `replace_rules(rules)` | Takes your whole file, and removes the families that it leaves out. It fails if the text has a mistake, or else if it leaves out a declared option. |
| `edit_rules(rules)` | Takes a piece of a file, which declares more options, and adds or replaces whole families. It fails if the text has a mistake. |
| `remove_family(name)` | Removes a family. It fails if there's no such family. |
| `families()` | Says which options each family examines, which kind of table it has, and how often its rules were evaluated. |

### Writing rules
```text
options sport, leather, tow  # Declare an option before it's used.

family hitch {
  tow and not (sport or leather) => 1 HITCH, 4 BOLT
  tow                            => 1 HITCH-FOLDING
  else                           => nothing
}
```
In each family, a car gets the parts of the first rule that it matches. Rules may overlap, and one that can never apply is accepted. `nothing` is a valid answer, but matching no rule is a gap.

`not` binds tightest, then `and`, then `or`, and parentheses nest up to 100 deep. A name is made of ASCII letters, digits and `_ - . /`, and case matters. A quantity is a whole number from 1 to 4,294,967,295. A line ends with LF, CR LF or CR.

A `#` starts a comment, which runs to the end of its line and may contain anything. But a `#` straight after any word or number is a mistake. **So a code can't have a `#`, and has to be written another way, such as `SCREW-10`.** `1 SCREW#10` is refused, and `1 SCREW #10, 2 NUT` is just `1 SCREW` and a comment.

### Changing the rules
Only the families that change lose their remembered answers. Orders, supplies and closed days stay, even the supply of a part that no rule names any more.

**Send a whole file to `replace_rules`.** Demand and gaps are then what a new plant would give with that text and the same orders. `edit_rules` never removes a family, so it would keep a renamed one beside the new one, and count both.

**An option can't be renamed or removed,** since the orders that have it would lose their parts. `replace_rules` refuses a file that leaves one out, even if no order has it, and its `OptionLeftOut` has the first such `name` in byte order. To `edit_rules`, a renamed option is just a new one, and no earlier order has a new option.

**A renamed part is a new part,** so it's unlimited until you set its supply.

### Finding shortages
```stet
import plant/demand { Delivery, Plant }

// Removes the orders that can't be built, and moves the other held-up ones to their ready days.
fn reschedule(edit plant: Plant) {
  // Ready days are only safe if no held-up order is left out, so this asks about all days.
  (first, last) = (Int.min_value(), Int.max_value())
  var held_up = plant.held_up_orders(first, last)

  // Removing an order frees its parts, which may be all that a later one needs.
  while held_up.first_where(order => order.ready_day is none) is some(order) {
    plant.remove_order(order.id)
    held_up = plant.held_up_orders(first, last)
  }

  for order in held_up {
    day = order.ready_day else panic("each order that's left has a ready day")
    Console.print("{order.id} waits until day {day}")  // car-2 waits until day 7
    plant.move_order(order.id, day)
  }
}

fn main() {
  var plant = Plant.new("options tow  family hitch \{ tow => 1 HITCH  else => nothing }")
  plant.add_order("car-1", 1, ["tow"])
  plant.add_order("car-2", 2, ["tow"])
  plant.set_supply("HITCH", [Delivery { day: 0, quantity: 1 }, Delivery { day: 7, quantity: 1 }])

  for it in plant.shortages(1, 9) {
    // HITCH is short from day 2, by at most 1
    Console.print("{it.part} is short from day {it.first_day}, by at most {it.largest_shortfall}")
  }

  reschedule(edit plant)
  Console.print("{plant.shortages(1, 9).size} parts are short")  // 0 parts are short
}
```

Deliveries can be in any order, and can be used on the day that they come. Stock on hand is just an early delivery. An empty list means that none is coming, and a part whose supply isn't set is unlimited.

A part is short on a day if its demand up to and including that day is more than its deliveries. Each part is handed out along the *queue*, which is all the orders by day and then in byte order of id, so `car-10` is ahead of `car-9`. Orders that need a part or are held up are listed that way too. A range only picks what's listed: earlier orders still use up parts, and later deliveries still arrive.

An order's *ready day* is the first open day on which it has all its parts. It has none if a part never comes, or no open day is left. A delivery can come on a closed day, so if the parts come on a Saturday and the weekend is closed, the order is ready on Monday.

**Removing an order frees its parts.** When you remove a car that has been built, lower the supplies too, or its parts count as stock again and may hide a shortage.

**A held-up order keeps its place in the queue for all its parts, even if it's never ready.** An order behind it may be told to wait for parts that the first can't use yet. It may even have no ready day until the first is removed, which is why the example removes one order at a time. A ready day may not be the earliest possible, so ask again once you've moved or removed some orders.

**Ready days are safe only if you move or remove every held-up order,** including those outside the range that you asked about. Otherwise an order that you move can end up behind one that takes its parts.

## What's proved, and what's only tested
The proofs are about the real code, after any sequence of calls that return. They trust the parser for what a text of rules means.

### The rules in SPEC.md
- **Demand is what evaluating every order separately gives.** This is proved for one part or all of them, over any days, and for the cars that have no valid part.
- **Moving a car never changes the overall total** of any part. This is proved.
- **Editing a rule discards that family's answers.** It's proved that no answer from a changed or removed family is used again, and that the other families keep theirs. Telling which families have changed is only tested.
- **Combinations with no valid part are reported.** It's proved that a family's gaps list just the cars that have no valid part in it, with the options that its rules name, fitted or absent.
- **Rules are evaluated once for each key.** It's proved that an answer that has been kept is never worked out again, and that a move or a removal evaluates nothing. That every new answer is kept is only tested.

### Also proved
- An add, a move or a removal changes the demand of just its own days, by just that car's parts, and changes no other order. A car keeps the options that it was ordered with.
- A call that's refused changes nothing. Every call but `set_supply` is refused for just the reasons in the table, and that one always refuses a quantity that's out of range.
- After `replace_rules`, the families are just those that the text defines. No order changes, and none has an option that the text doesn't declare.
- No order is ever on a closed day. Only `close_day` and `open_day` change which days are closed, and they change nothing else. `closed_days` lists just those in its range, in order.
- Only `set_supply` and `clear_supply` change a supply, and they change nothing else.
- `orders_needing`, `shortages` and `held_up_orders` list just what evaluating every order separately gives, in order, with the right days and quantities. The orders that need a part add up to its demand.
- Over all days, some order is held up just when some part is short. Once each is moved to its ready day, or removed if it has none, no part is short on any day.
- A `#` straight after a name, outside a comment, is refused, and that check refuses no other text.

### Only tested
- The parser is only tested, apart from that check. This includes which characters a name can have, and that `replace_rules` agrees with a new plant.
- Whether any rule names a part is only tested. That decides when `set_supply` refuses a part, and when `quantity_on` and `orders_needing` return none.
- What an error says is only tested. The exceptions are `closed_day` and `OptionLeftOut`, which are proved to have the right day or name.
- What `families()` reports is only tested, and so is the form of demand and gaps: that names are in order, and that no gap or order is repeated.
- That the example's `reschedule` removes only orders that can't be built, and leaves nothing short, is only tested.
- Memory is only tested. All that's proved is that a day doesn't take memory for each rule until it has had 48 cars at once. tests/memory.tests changes and asks about rules, orders and supplies under a limit, but never closes or opens a day.
- No proof rules out a panic or an endless loop. Indexes, sums and the sizes of tables are checked as the code runs, so a total beyond 2^63 would panic, and not wrap.

Most of this is tested by making generated calls on both the package and a plain version, which evaluates every order separately, and comparing their answers. The scripts in test/ run a full year with real threads and vector instructions.

## Speed and limits
The benchmark makes up a year at a large plant, with 2,000 families, 1,000 options, 10,000 parts and 250,000 orders. It mixes a scheduler's moves, reads and edits, and then makes 32 parts run short, which holds up 50,000 orders. You can run it with `stet build bench/main.stet -o tmp/bench && tmp/bench`. These times are from one run, on four cores of a server with AVX-512.

| Job | Calls | Each |
|-|-:|-:|
| Read the rules | 1 | 13 ms |
| Close a day | 300 | 0.02 µs |
| Add an order | 250,000 | 5.1 µs |
| Move an order | 500,000 | 0.7 µs |
| Remove an order, and add another | 20,000 | 13 µs |
| One part on one day | 100,000 | 1.1 µs |
| All parts on one day | 5,000 | 160 µs |
| All parts on 20 days | 100 | 450 µs |
| All parts on all days | 100 | 190 µs |
| Edit a family | 90 | 2.4 ms |
| Edit a family, in the whole file | 10 | 2.9 ms |
| List the gaps | 20 | 15 ms |
| Set a part's supply | 9,570 | 0.9 µs |
| The year's orders that need a part | 39 | 39 ms |
| The year's shortages | 1 | 73 ms |
| The year's held-up orders | 1 | 270 ms |

That run took 5.3 s in these calls, and its memory peaked at 376 MB. The times are averages, since moves are counted in batches, and now and then one call counts many of them. The package starts threads, unless you set `STET_CORES=1`.

A car takes about 800 bytes here, and a day that has had 48 cars at once can take 4 to 8 bytes for each rule. A family keeps its answers until its rules change, even those for removed orders, which comes to about 100 bytes for each order that was ever added. The space of a removed order or family is used again, but isn't given back.

Some plants are much slower. These figures were measured separately, so take them as rough.
- **Held-up orders take a pass for each short part,** from its first short day to the end of the range. A pass takes up to 0.4 s if every family names the part. Thousands of parts that run short on the year's last day are quick, but take far longer if they do on its first. If every order lacks 40 parts, the answer takes 2.5 s and nearly 1 GB. Ask about fewer days then, unless you're going to move orders to their ready days.
- **Finely numbered days slow down shortages and held-up orders.** With a day for each car they take 4 to 5 s, or 20 s if every part is short.
- **Tens of thousands of rules in one family are slow.** With 65,536, adding the year's orders or editing that family takes over 40 s.
- **Tens of thousands of short parts are slow.** With 40,000 of them and 80,000 to 300,000 rules, one day's held-up orders take 9 to 23 s.
- **Gaps take gigabytes if most families have them,** since each gap names its orders. Without the benchmark's `else` rules, they take 7.6 GB.
- **`replace_rules` reads the whole text each time,** which adds about 10 ms. A renamed family takes as long as a new one, so renaming all 2,000 takes 4 s.
- **Millions of closed days are slow to list.** Five million take 0.2 s, and add 1.5 s to the held-up orders.

## A map of the code
demand.stet has `Plant` and the calls that return demand. The rest of that module is in a file for each job: `orders`, `closed_days`, `deliveries`, `edits`, `gaps`, `queue`, `shortages` and `held_up`. After an edit, `reclassify` brings the scheduled cars up to date.

The other modules take an order to its demand in four stages.
1. **Read the rules.** `rules` parses the text, and `decision` compiles a family's rules so that they read a key.
2. **Choose each family's rule for a car.** `option_index` numbers the car's options, and `keys` squeezes them into keys. The `catalog` holds every `family`, whose `answers` are in a direct array for keys of up to 12 bits, and otherwise in one of the `hash_tables`. A `bank` holds up to 64 families' arrays, and looks in them all at once. `fittings` keeps each car's options for later edits and gaps.
3. **Count the cars.** `layout` gives each rule a *slot* to be counted in, and `choices` stores the rules that each car matched. A `ledger` counts some cars by slot, with the help of `counting` and `bit_counts`. The `calendar` has a ledger for each day, and the `tally` holds the choices, the calendar and a ledger for all days.
4. **Turn counts into parts.** A `bill` says how many of what each slot calls for. `bills` keeps one for parts and one for missing parts. `supply` has a part's deliveries, to compare with its demand.

The claims are stated in the terms of `meaning` and `ordering`, and their lemmas are in proofs/. The plain version is in reference/, and must never share code with the package. Each module's tests are beside it, and tests/ has those of the whole package and the shared helpers.

To check a change, run `stet prove --thorough` and `stet test --thorough --scripts`. After any change to a claim or a proof, run `sh slow/release.sh` too. It checks that a program can be released whichever calls it makes, and that both examples print what they say.
