# Notes

## Open questions about the spec
- **What if several of a family's rules match a car?** The first one wins, and the overlap isn't reported. A rule can list several parts, and a part that's fitted whatever else is fitted gets a family of its own.
- **Which combinations with no valid part are reported?** Those that a car in the schedule has. Nothing says which of the others could be ordered, and a wide family has too many to list.
- **Can a part's code have a `#` in it?** Not now: a `#` starts a comment even straight after a name, so `1 BOLT#10, 2 NUT` is read as `1 BOLT`, with no error. If real codes have one, a `#` that touches a name should be refused, or be part of the name.
- **Should answers ever be forgotten without an edit?** They aren't, since rules are evaluated once for each key. So a plant that runs for years with the same rules keeps growing, by about 26 MB a year at the benchmark's size. The alternative is to drop the keys that no scheduled car has, and evaluate them again if they come back.

## Rules that must always hold
1. The demand that I'm given for any day is what I'd get by working out each of that day's cars separately.
2. Moving a car to another day never changes how many of any part I need overall.
3. Once I've edited a rule, no answer from the old rule is ever used again, and the other families keep theirs.
4. If a car has no valid part in some family, I'm told which family, which options and which orders.
5. A family's rules are evaluated only once for each combination of the options that they examine.
6. An order or an edit that's refused changes nothing.

## Other rules
- A car with no valid part in one family is still scheduled, and its other parts are counted.
- `else` has to be a family's last rule. A family with no rules has no valid part for any car.
- `and`, `or`, `not` and `else` can't be names.
- An option may be declared again, or listed twice in an order. A part that's listed twice is added up. A family that's defined twice in one text is refused.
- An option can't be undeclared, and the cars that were ordered before it was declared don't have it.
- A family examines every option that its rules name, even one that can't change the answer.
- A change to spacing or comments isn't an edit, but a change to just a quantity or a part is.
- A range of days includes both ends, and is empty if the first is after the last.
- Parts, families, options and orders are listed in byte order of their names.
