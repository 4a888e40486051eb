# Notes

## Rules that must always hold
1. The demand that I'm given for any day is what I'd get by working out each of that day's cars separately.
2. Moving a car to another day never changes how many of any part I need overall.
3. Once I've edited a rule, no answer from the old rule is ever used again, and the other families keep theirs.
4. If a car has no valid part in some family, I'm told which family, which options and which orders.
5. A family's rules are evaluated only once for each combination of the options that they examine.
6. An order, an edit, a change of supply or the closing of a day changes nothing if it's refused.
7. A name in my rules is never cut short in silence by a `#` that touches it.
8. If I move every held-up order over all days to its ready day, and remove those that have none, no part is short on any day.
9. Over all days, some order is held up just when some part is short.
10. The orders listed as needing a part add up to its demand for those days.
11. Supply never changes demand or gaps, and never refuses an order or a move.
12. What I'm told about needs, shortages and held-up orders always follows the present orders, rules, supply and closed days.
13. No order is ever on a closed day.
14. Closing or opening a day never moves an order, and never changes demand or gaps.
15. A program can be released whichever of the package's calls it makes.
16. Once I've given all my rules, demand and gaps are what a new plant would give with that text and the same orders.

## Other rules
- A name can't have a `#`. Outside a comment, one that comes straight after any word or quantity is a mistake, and is reported at the `#`. A mistake on an earlier line is reported in its place, but another on the same line isn't.
- If several of a family's rules match a car, the first one wins, and the overlap isn't a mistake.
- Gaps cover only the combinations that scheduled cars have.
- A family keeps its answers until its rules change, even those for removed orders. The growth that README.md gives is acceptable.
- A car with no valid part in one family is still scheduled, and its other parts are counted.
- `else` has to be a family's last rule. A family with no rules has no valid part for any car.
- `and`, `or`, `not` and `else` can't be names.
- An option may be declared again, or listed twice in an order. A part that's listed twice is added up. A family that's defined twice in one text is refused.
- An option can't be undeclared, and the cars that were ordered before it was declared don't have it.
- A renamed family is a new one, and starts with no answers.
- A family examines every option that its rules name, even one that can't change the answer.
- A change to spacing or comments isn't an edit, but a change to just a quantity or a part is.
- A range of days includes both ends, and is empty if the first is after the last.
- Parts, families, options and orders are listed in byte order of their names. But the orders that need a part or are held up are listed by day first, and so are shortages.
- A supply outlasts edits and removed families. While no rule names its part, it can be cleared but not set.
- If a supply has both an unknown part and a quantity that's out of range, the error is for the part.
- A rule names its parts even if it can never apply.
- A gap doesn't hold an order up, and the order still needs its other parts.
- An order never waits for a part that it doesn't need, however short that part is.
- A day can't be closed while it has an order, even one that needs no parts.
- Closing a closed day, or opening an open one, is accepted and changes nothing.
- A day stays closed until it's opened, whatever happens to rules, orders or supply.
- An id that's in use or unknown, or an option that isn't declared, is reported in place of a closed day.
- A closed day is like any day with no orders when it's asked about, so a shortage's first day can be closed. A delivery on a closed day counts from that day.
