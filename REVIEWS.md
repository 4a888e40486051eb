# Reviews

## 2027-01-09, at f762595 (closed days)
**No bug was found.**

### What I tried
All of it went through a separate program that imports the package, and isn't committed.
- **5.5 million generated calls, each compared with a model written afresh in Python.** Every answer and count of evaluations agreed, with and without AVX-512. The calls had up to 2,200 options, keys of 0 to 130 bits, families of 0 to 300 rules, bursts of 47 to 65 cars on a day, edits, removed families, supplies, closed days, the lowest and highest days, empty and non-ASCII ids, and copies of a plant. Moving the held-up orders always ended every shortage.
- **Reading rules:** 47 odd texts, a file cut at every byte, and 60,000 damaged files. None panicked, and the line, column and offset agreed in each damaged file that was refused.
- **The benchmark's year of 250,000 orders,** with a day for each car, all cars on one day, nearly every family edited at once, and every family and order removed. Also 250,000 orders in nearly as many gaps, with as many closed days and deliveries.
- README.md's two examples and the demo, which print what they should.

### For the owner to decide
README.md or NOTES.md allows each of these, but they could hurt a user. The worst is first.
1. **Renaming a family doubles its demand, with no warning.** Schedule one car with tow under `family hitch { tow => 1 HITCH, 4 BOLT  else => nothing }`. Change `hitch` to `towbar` in the file, and give the whole file to `edit_rules`. Demand goes from 1 HITCH and 4 BOLT to 2 and 8, since the old family stays. A typo in a family's name does the same. Should there be an edit that replaces the whole file, or one that says which families it added?
2. **Renaming a part hides its shortage.** With that car, and an empty supply of HITCH, HITCH is short. Edit the rule to say `HITCH-B`, and nothing is short or held up, since a part with no supply is unlimited. Should a call list the parts that are needed and have no supply?
3. **`held_up_orders` for a year is slow if the deliveries run out just before the orders do.** In the benchmark's year, give every part exact weekly deliveries, but make one of each that day 249 needs come on day 250. Days 249 to 249 take 0.14 s. Days 0 to 249 give the same 634 orders, and take 11 s, or 21 s if all of that day's parts are late. If the last week's deliveries aren't entered yet, it takes 14 s and 1 GB. At that rate, entering only a quarter's deliveries would take over 25 GB, which I didn't run. Is "ask about fewer days" enough?
4. **An order can be told to wait for a part that's in stock.** On day 1, car-1 needs a HITCH and a RACK, and car-2 just a HITCH. There's one HITCH, and no RACK is coming. Neither has a ready day, so the loop in README.md's example would remove both, though car-2 can be built. The ticket asked for that queue. Should the example ask again after each removal?
5. **A family with very many rules is slow, and README.md doesn't say so.** Give one family a rule for each of the 65,536 combinations of 16 options. Adding 250,000 cars with random options takes 44 s, and an edit of just its quantities takes 42 s. Does any real family come near that size?
