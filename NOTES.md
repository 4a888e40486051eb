# Notes

## Rules that must always hold
1. The demand that I'm given for any day is what I'd get by working out each of that day's cars separately.
2. Moving a car to another day never changes how many of any part I need overall.
3. Once I've edited a rule, no answer from the old rule is ever used again, and the other families keep theirs.
4. If a car has no valid part in some family, I'm told which family, which options and which orders.
5. A family's rules are evaluated only once for each combination of the options that they examine.
6. An order, an edit, a change of supply or the closing of a day changes nothing if it's refused.
7. A name in my rules is never cut short in silence by a `#` that touches it.
8. If I move every held-up order over all days to its ready day, and remove those that have none, no part is short on any day.
9. Over all days, some order is held up just when some part is short.
10. The orders listed as needing a part add up to its demand for those days.
11. Changing a supply, or closing or opening a day, never moves an order or changes demand or gaps. A supply never refuses an order or a move.
12. What I'm told about needs, shortages and held-up orders always follows the present orders, rules, supply and closed days.
13. No order is ever on a closed day.
14. A program can be released whichever of the package's calls it makes.
15. Once I've given all my rules, demand and gaps are what a new plant would give with that text and the same orders.

## Other rules
- `else` has to be a family's last rule. A family with no rules has no valid part for any car.
- `and`, `or`, `not` and `else` can't be names.
- An option may be declared again, or listed twice in an order. A part that's listed twice is added up. A family that's defined twice in one text is refused.
- A `#` that touches a word or a quantity is reported at the `#`. A mistake on an earlier line is reported in its place, but another on the same line isn't.
- A rule names its options and its parts even if it can never apply. A family examines every option that its rules name, even one that can't change the answer.
- A change to spacing or comments isn't an edit, but a change to just a quantity or a part is. A renamed family is a new one, and starts with no answers.
- A car with no valid part in one family is still scheduled, and still needs its other parts. The gap doesn't hold it up.
- An order never waits for a part that it doesn't need, however short that part is.
- A closed day is like any day with no orders when it's asked about, so a shortage's first day can be closed.
- Where README.md gives no other order, parts, families, options and orders are listed in byte order of their names.
- If a call has two mistakes, an unknown part is reported in place of a quantity that's out of range. An id that's in use or unknown, or an option that isn't declared, is reported in place of a closed day.
