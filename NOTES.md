# Notes

## Open questions about the spec
None.

## Rules that must always hold
1. A market is cleared or flagged only when its entire bound supports that verdict.
2. Whatever the true sales are, within the ranges that I gave, the true concentration and increase are inside the bounds. That holds however many unlisted owners there are, and however their sales are divided within what I gave, including `one_at_least`.
3. Commonly owned firms count as one, and no sales are counted twice or left out.
4. When every figure is exact, the upper and lower bounds are equal. An entry in `others` counts as exact only if its total is 0.
5. When a data request says that an answer would clear or flag a market, it would. That includes a request about the others. If I enter a whole range that it lists, the next report gives the promised verdict, unless its splits run out.
6. Rounding never changes a verdict, and never makes a range look narrower than it is.
7. An unresolved market always has something to request.
8. Spellings that differ only in case, spaces, control characters, invisible characters, or the apostrophes and dashes that README.md lists never change a bound or a verdict.

## Other rules
These are the ones that neither SPEC.md nor README.md gives.

### Reading a case
- Firms and holding companies aren't declared. A misspelled firm in `sales` is a new rival, a misspelled `owner` a holding company, and a misspelled segment in `others` a new segment. A firm with no sales needs a figure of 0, unless it owns another.
- Naming a subsidiary in the merger brings in its whole group, so the sale of one subsidiary can't be described. If the parties already have one owner, the increase is zero, and the report says why.
- Figures vary independently. A known market total can't be given, and a range needs both ends.
- A number may have up to 5,000 digits, and an exponent of up to 5,000 either way.
- A segment that a market lists twice counts once. A segment may have only others, whose sales count as the market's.
- A `one_at_least` of 0 is the same as leaving it out, and neither report shows it.
- The dot of a Turkish i counts, as an accent does, so "IŞIK" isn't "Işık".
- These are refused:
  - an unknown key, or an unknown name in `merger`, `firms` or `segments`
  - a figure that's listed twice, or a second entry in `others` for a segment
  - an `each_at_most` that's missing or not above 0
  - a `one_at_least` that's negative, above `each_at_most` or above the total's high
  - a circle of owners, or a firm that two owners both list, whether it's a joint venture or is listed by both its parent and its parent's owner
  - a market whose sales are all zero

### Bounds and verdicts
- A market's "entire bound" is the pair of bounds that the report prints. It stays unresolved if they straddle a threshold, even when no single set of sales crosses it, or a request shows that every answer would clear it.
- The bounds are the narrowest that cover every total and division of the others. An end that can only be approached counts as tight, and a verdict goes by that end.
- If every range in a market starts at zero, the bounds cover the cases in which something is sold.

### Requests
- The largest of the others is requested from `one_at_least` to the lesser of `each_at_most` and the total's high.
- Each of the others is requested once for each of the market's entries whose total isn't 0. That request promises no verdict, and counts as settling and narrowing nothing.
- Going up from a figure's low end, a settling tenth joins the range just before it only if their bounds, taken together, still give that verdict. Otherwise it starts a new range. That changes no percentage or rank.
- Requests have one order, in a market and across markets. README.md gives its start: the most settling tenths, and then the most narrowing.
  - In a full tie, listed firms come first, in the order in which they're requested. The others' totals and largest follow, in the order of their entries, with a total before its largest.
  - Requests for each of the others come last, however many markets make them. They go by the entry's total times its largest owner's sales, greatest first, and equal ones by their entries.
  - For the figure most worth requesting, each figure's tenths and narrowing are added up over the unresolved markets. If all ten tenths of a figure give a market the same verdict, that market counts only when no other is in doubt.

### Reports
- Names are printed as they were first spelled. A segment is spelled as in `sales` if it's there.
- Both reports list the entries of `others` in order, after the groups, and don't mention them if there are none. Among the segments in no market, one that has only others is named after those from `sales`.
- Bounds are printed to two places, rounded outward, and one value is rounded to the nearest. Either gets more places if it needs them to show which side of a limit it's on.
