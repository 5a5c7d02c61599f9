# Notes

## Open questions about the spec
- **Is a station its own neighbor?** Taken as no: `within` covers the other stations. A trigger can
  add the station's own count, as in `bikes + sum(bikes within 500m)`.
- **What is a division by zero, or the minimum or maximum of no stations?** The spec has only three
  outcomes, and an uncertain one has to name offline stations. So such a number has no value, and
  every comparison with it is false. `not` makes that true, so `not (min(…) < 3)` fires at a station
  with no neighbors, where `min(…) >= 3` is quiet.
- **What is quiet?** Taken as the mirror of fired: the condition is false for every possible count.
- **When do the known counts "settle" a comparison?** Taken as: when the least and the greatest that
  each side can be settle it. `2 * sum(…) == 41` is never true, but only because counts are whole, and
  in general that's as hard as subset sum. So it's left to the search, which may give up.
  So is a limit that turns on just how close to zero a divisor can come, such as
  `10 / (sum(…) - 20.5) <= 20`. The case that a dispatcher is likeliest to meet is a share, as in
  `sum(bikes …) / sum(capacity …) != 0.5`. With an odd capacity it's always true, but beside four
  offline stations it may be uncertain. Is that worth a special rule?
- **Should a snapshot that may have been cut short be refused?** Today the last line needn't end with
  a line break, so a count of 15 that's cut to 1 is believed. A header with no stations gives no
  results, and isn't a mistake.
- **How long may a run take?** The spec gives no limit. On 2,000 stations,
  `min(sum(bikes within 500m) within 50km)` takes a minute, and with nine in ten offline,
  `sum(bikes within 500m) / sum(bikes within 1km) > 0.5` takes over two.

## Rules that must always hold
1. A van is never sent on a guess: a trigger fires only if its condition holds for every count that
   the offline stations could have.
2. A need is never hidden: a trigger is quiet only if its condition fails for every such count.
3. Putting `not` before an uncertain condition leaves it uncertain.
4. An offline station doesn't block a trigger when the known counts already settle the comparison.
5. An uncertain result names the stations behind it: at least one, all of them offline, and every
   one whose count could change the answer.
6. A mistake in either file is reported with its line, and no trigger gets a result.

## Other rules
- Results come in the order of the triggers, and then of the snapshot's stations.
- Only the first mistake is reported, and the snapshot is checked before the triggers.
- Naming a station that the snapshot lacks is a mistake, and so is using a trigger's name twice.
- A line of a trigger file may end with LF, CR LF, CR or any other of Unicode's line breaks, so a
  trigger can't name a station whose name contains one. The snapshot's lines end with LF or CR LF.
- A trigger's name has letters, digits, `_` and `-`. Combining marks, such as Hindi's vowel signs,
  don't count as letters.
- Station names match exactly, including case, once the spaces around a CSV cell are dropped. Column
  names and `offline` may be in any case.
- A snapshot may repeat the name of a column that's ignored, but not of one that's needed.
- A blank count is a mistake, and isn't taken to mean offline. So is a count above the capacity.
- An offline station with a capacity of 0 is known to be empty.
- Distances are measured on a sphere with the Earth's mean radius, and aren't rounded.
- A file with no triggers gives no results, and isn't a mistake.
- A condition that's nested about 200 levels deep is refused, so that it can't overflow the stack.
