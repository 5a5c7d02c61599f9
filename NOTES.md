# Notes

## Open questions about the spec
None.

## Rules that must always hold
1. A van is never sent on a guess: a trigger fires only if its condition holds for every count that
   the offline stations could have.
2. A need is never hidden: a trigger is quiet only if its condition fails for every such count.
3. Putting `not` before an uncertain condition leaves it uncertain.
4. An offline station doesn't block a trigger when the known counts already settle the comparison,
   which is when the least and the greatest that each side can be settle it.
   - If one unknown count appears twice, the comparison may be left to the search, as SPEC.md allows,
     and run out of combinations. So may a comparison that has a filter.
   - But a comparison of a plain filtered number with a known one by `<`, `<=`, `>=` or `>` is never
     blocked if it has only one possible answer, and nor is a simple comparison. README.md says what
     is plain and what is simple.
5. An uncertain result names the stations behind it: at least one, all of them offline, and every
   one whose count could change the answer, if only by passing or failing a filter.
6. A mistake in either file is reported at the line that's wrong, and no trigger gets a result. If
   there's no mistake, every row of the snapshot becomes a station.
7. A neighbor that a filter leaves out adds nothing to the number, not even a missing value. It
   counts neither toward an average's total nor toward how many that's divided by.

## Other rules
- Results come in the order of the triggers, and then of the snapshot's stations. A file with no
  triggers, or a header with no stations, gives no results and isn't a mistake.
- Only the first mistake is reported, and the snapshot is checked before the triggers. If a trigger
  file ends where more was expected, the mistake points just after the last word or sign, whatever
  comments or blank lines follow.
- A trigger's name has letters, digits, `_` and `-`, and may be a word of the language, such as
  `count`. Combining marks, such as Hindi's vowel signs, don't count as letters. Using a name twice is
  a mistake.
- Station names match exactly, including case, once the spaces around a CSV cell are dropped. Naming
  a station that the snapshot lacks is a mistake.
- A line of a trigger file may end with LF, CR LF, CR or any other of Unicode's line breaks, so a
  trigger can't name a station whose name contains one. The snapshot's lines end with LF or CR LF,
  so a lone CR inside quotes is part of the cell.
- Column names and `offline` may be in any case. A snapshot may repeat the name of a column that's
  ignored, but not of one that's needed.
- A count that's blank or above the capacity is a mistake, and isn't taken to mean offline.
- An offline station with a capacity of 0 is known to be empty.
- Distances are measured on a sphere with the Earth's mean radius, and aren't rounded.
- A condition that's nested about 200 levels deep is refused, so that it can't overflow the stack.
- For remarks, the known counts leave out an offline neighbor that fails the filter at each of its
  own counts. If it has over 1,000 docks, or the filter turns on another offline station, that may
  go unnoticed. The filtered number may then make a remark there, and the line may not say that no
  neighbors pass.
