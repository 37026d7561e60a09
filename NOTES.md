# Notes

## Open questions about the spec
None.

## Rules that must always hold
1. A market is cleared or flagged only when its entire bound supports that verdict.
2. Whatever the true sales are, within the ranges that I gave, the true concentration and increase are inside the bounds. That holds however many unlisted owners there are, and however their sales are divided within what I gave, including `one_at_least`.
3. Commonly owned firms count as one, and no sales are counted twice or left out.
4. When every figure is exact, the upper and lower bounds are equal. An entry in `others` counts as exact only if its total is 0.
5. When a data request says that an answer would clear or flag a market, it would. That includes a request about the others. If I enter a whole range that it lists, the next report gives the promised verdict, unless its splits run out.
6. Rounding never changes a verdict, and never makes a range look narrower than it is.
7. An unresolved market always has something to request.
8. Spellings that differ only in case, spaces, control characters, invisible characters, or the apostrophes and dashes that README.md lists never change a bound or a verdict.

## Other rules
- A market's "entire bound" is the pair of bounds that the report prints. It stays unresolved if they straddle a threshold, even when no single set of sales crosses it, or a request shows that every answer would clear it.
- Going up from a figure's low end, a settling tenth joins the range just before it only if their bounds, taken together, still give that verdict. Otherwise it starts a new range. That changes no percentage or rank.
- A market that's already clear or flagged gets no data requests. If every market is settled, `--json` has no `most_worth_requesting`.
- Naming a subsidiary in the merger brings in its whole group, so the sale of one subsidiary can't be described.
- A firm that two owners both list is refused, whether it's a joint venture or is listed by both its parent and its parent's owner.
- Firms and holding companies aren't declared. A misspelled firm in `sales` is a new rival, a misspelled `owner` a holding company, and a misspelled segment in `others` a new segment, which both reports name as in no market.
- Figures vary independently. A known market total can't be given, and a range needs both ends.
- Each entry in `sales` is one firm. Unlisted firms go in `others`, which gives their total in a segment, and the most that any one of their owners sells there.
- There may be any number of unlisted owners. None is a party or shares an owner with a listed firm. One may sell in several segments, up to its limit in each, and counts once in a market that joins them.
- The bounds are the narrowest that cover every total and division of the others. At the low end they add sales and no squares. An end that can only be approached counts as tight, and a verdict goes by that end.
- A segment may have only others, whose sales count as the market's. It's spelled as in `sales` if it's there. If it's in no market, it's named after those from `sales`.
- A second entry in `others` for a segment is refused, and so is an `each_at_most` that's missing or not above 0.
- `one_at_least` says that one unlisted owner sells at least that much in the segment. Those of two segments may or may not be the same owner. A 0 is the same as leaving it out, and neither report shows it.
- A `one_at_least` above the total's low becomes that low, in both reports and in requests. One that's negative, above `each_at_most` or above the total's high is refused.
- An entry in `others` has up to two missing figures: its total, and its largest owner's sales, from `one_at_least` to the lesser of `each_at_most` and the total's high. Neither is requested if its range is one value. An answer of 3 to 3.5 for the largest means that one owner sells at least 3 there, so the total is at least 3, and that none sells more than 3.5.
- Only an unresolved market with no missing figure requests each of the others, once for each entry whose total isn't 0. That request promises no verdict, and counts as settling and narrowing nothing.
- Both reports list the entries of `others` in order, after the groups. If there are none, or the list is empty, neither mentions them.
- Names are printed as they were first spelled. The dot of a Turkish i counts, as an accent does, so "IŞIK" isn't "Işık".
- A figure that's listed twice, an unknown key, an unknown name in `merger`, `firms` or `segments`, a circle of owners and a market whose sales are all zero are refused. A firm with no sales needs a figure of 0, unless it owns another.
- A segment that a market lists twice counts once. Both reports name any segment that's in no market.
- If every range in a market starts at zero, the bounds cover the cases in which something is sold.
- If the parties already have one owner, the increase is zero, and the report says why.
- A number may have up to 5,000 digits, and an exponent of up to 5,000 either way.
- Bounds are printed to two places, rounded outward, and one value is rounded to the nearest. Either gets more places if it needs them to show which side of a limit it's on.
- The text report shows a market's three best requests. The figure most worth requesting has the most settling tenths over all the unresolved markets, and a full tie goes to the listed firm that's requested first. If all ten tenths of a figure give a market the same verdict, that market counts only when no other is in doubt.
- In a full tie, in one market or across them, the others follow the listed firms, in the order of their entries, with a total before its largest.
- Requests for each of the others come after every other kind. They go by the entry's total times its largest owner's sales, greatest first, and equal ones by their entries. The figure most worth requesting uses that order too, however many markets ask for each.
