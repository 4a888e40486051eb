# Reviews

## 2027-01-09, at f762595 (closed days)
**No bug was found.**

### What I tried
All of it went through a separate program that imports the package, and isn't committed.
- **5.5 million generated calls, each compared with a model written afresh in Python.** Every answer and count of evaluations agreed, with and without AVX-512. The calls had up to 2,200 options, keys of 0 to 130 bits, families of 0 to 300 rules, bursts of 47 to 65 cars on a day, edits, removed families, supplies, closed days, the lowest and highest days, empty and non-ASCII ids, and copies of a plant. Moving the held-up orders always ended every shortage.
- **Reading rules:** 47 odd texts, a file cut at every byte, and 60,000 damaged files. None panicked, and the line, column and offset agreed in each damaged file that was refused.
- **The benchmark's year of 250,000 orders,** with a day for each car, all cars on one day, nearly every family edited at once, and every family and order removed. Also 250,000 orders in nearly as many gaps, with as many closed days and deliveries.
- README.md's two examples and the demo, which print what they should.

### For the owner to decide
README.md or NOTES.md allows each of these, but they could hurt a user. The worst is first.
1. **Renaming a family doubles its demand, with no warning.** Schedule one car with tow under `family hitch { tow => 1 HITCH, 4 BOLT  else => nothing }`. Change `hitch` to `towbar` in the file, and give the whole file to `edit_rules`. Demand goes from 1 HITCH and 4 BOLT to 2 and 8, since the old family stays. A typo in a family's name does the same. Should there be an edit that replaces the whole file, or one that says which families it added?
2. **Renaming a part hides its shortage.** With that car, and an empty supply of HITCH, HITCH is short. Edit the rule to say `HITCH-B`, and nothing is short or held up, since a part with no supply is unlimited. Should a call list the parts that are needed and have no supply?
3. **`held_up_orders` for a year is slow if the deliveries run out just before the orders do.** In the benchmark's year, give every part exact weekly deliveries, but make one of each that day 249 needs come on day 250. Days 249 to 249 take 0.14 s. Days 0 to 249 give the same 634 orders, and take 11 s, or 21 s if all of that day's parts are late. If the last week's deliveries aren't entered yet, it takes 14 s and 1 GB. At that rate, entering only a quarter's deliveries would take over 25 GB, which I didn't run. Is "ask about fewer days" enough?
4. **An order can be told to wait for a part that's in stock.** On day 1, car-1 needs a HITCH and a RACK, and car-2 just a HITCH. There's one HITCH, and no RACK is coming. Neither has a ready day, so the loop in README.md's example would remove both, though car-2 can be built. The ticket asked for that queue. Should the example ask again after each removal?
5. **A family with very many rules is slow, and README.md doesn't say so.** Give one family a rule for each of the 65,536 combinations of 16 options. Adding 250,000 cars with random options takes 44 s, and an edit of just its quantities takes 42 s. Does any real family come near that size?

## 2027-01-09, at feb8164 (a second review)
**One bug was found.** No call gave a wrong answer or panicked.

### Bug: a program that lists gaps, shortages or held-up orders can't be released
**Input.** Run `stet new app tool`, and in it `stet add PATH plant/demand`. Delete the starter's src/rules.stet, src/main.tests and test/, and put either of README.md's examples in src/main.stet. Then run `stet release`.

**Right answer.** It writes out/main. SPEC.md asks for a package that other programs import, and these are README.md's own examples.

**What it did.** It exits with 1 and builds nothing, because some of the package's claims "aren't proved". `stet prove` fails there too. In a program that adds one order and then makes one of these calls:

| Call | What isn't proved, in deps/plant.demand/ |
|-|-|
| `gaps` | gaps.stet:128 |
| `shortages` | proofs/queue.stet:58 and proofs/shortages.stet:68 |
| `held_up_orders` | Those two, and held_up.stet:160 |

Programs that make only the other calls are released. `--thorough`, `--fresh` and running `stet prove deps` first don't help. `stet build` works, and the examples then print what they should, but that build isn't for shipping.

**The project's own checks don't see it.** Here, `stet prove --thorough` passes, and so do releases of the package and of demo/. So does `stet prove deps` in the importing program. I used stet 20270105-b000e3838, and don't know whether the package or the toolchain is at fault.

### What I tried
None of it is committed.
- **Other builds.** Six series of 6,000 mixed calls gave the same answers in plain, `--dev`, `--min` and `--no-avx512` builds, and with `STET_CORES` at 1, 2 and 33. Two of the series, and rules nested 100 deep, also passed as JavaScript and Wasm.
- **Several callers at once:** plants on separate threads, 16 parallel reads of one plant, and 20 tasks that move orders in one plant.
- **Ten years of a rolling 60-day schedule** with the benchmark's rules: 2.5 million orders and 10,000 edits. Each year took 5 to 6 s, memory peaked at 173 MB, and one day in each year agreed with the plain version.
- **Other shapes of plant:** rules that come after the orders, all at once or a family at a time, 2,000 families of 31 to 150 rules, and days that are numbered in milliseconds or 2^32 apart.
- **34 slips that a person might type in a rule,** such as `1,000`, `4 x BOLT`, `//` and a lost comma or brace. Each was refused, or read as README.md says.

### For the owner to decide
README.md or NOTES.md allows each of these, but they could hurt a user. The worst is first. In 1, 2 and 4, the rules are `family hitch { tow => 1 HITCH  else => nothing }`, and both cars have tow.
1. **Removing a car that has been built hides a shortage.** One HITCH comes on day 0, car-1 is on day 1 and car-2 on day 2, so car-2 is held up. Remove car-1 once it's built, and nothing is short, since its hitch goes back into stock. Keeping built cars has its own trap: change the rule to `HITCH-B`, with one coming on day 2, and car-1 takes that one too, so car-2 is never ready. Should there be a way to mark a car as built, or should README.md say to remove it and lower the supplies together?
2. **Renaming an option drops its cars' parts, with no gap.** Change `tow` to `towbar` throughout the file, and give the whole file to `edit_rules`. Demand goes from 2 HITCH to nothing. A new order with `tow` is still accepted, and gets no hitch either. Should a whole file that leaves out an option in use be refused?
3. **A rule that can never apply is accepted in silence.** With `tow => 1 HITCH` and then `tow and roof => 1 HITCH-LONG`, a car with both gets a HITCH. With `tow => 1 HITCH` and then `tow => 4 BOLT`, no bolts are ever needed. Should such a rule be reported?
4. **A ready day is only safe if later held-up orders are moved too.** car-1 is on day 2, car-2 on day 10, and one HITCH comes on day 12. README.md's loop, for days 1 to 9, moves car-1 to day 12. There it's behind car-2, and is never ready. README.md says both that "the ready days are safe" and to "ask about fewer days". Should it warn of this?
5. **`gaps()` can take gigabytes, just when the rules are worst.** Leave the `else` lines out of the benchmark's rules. With the year's orders, memory goes from 280 MB to 7.6 GB, to name 181 million orders in 62,766 gaps. Should it take a family or a range of days?
6. **`held_up_orders` for even one day is slow if there are many rules and many short parts.** With 250,000 orders, 80,000 rules and 40,000 parts that are each short by one, the last day's 981 orders take 9 s, where the year's `shortages` takes 0.2 s. With 20,000 orders and 300,000 rules, the last day takes 23 s. Is any real catalog that large?
