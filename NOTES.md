# Notes

## Open questions about the spec
- **Is "its entire bound" the pair of bounds that the report prints?** It's taken to be, so a reader can check each verdict against them. The cost is that a market stays unresolved when its concentration can pass a threshold and so can its increase, even if no single set of sales passes both. Its data requests may then show that every answer would clear it, as they did for 58 of 743 random unresolved markets with limits of 1800 and 100. Such a request is true of any one number, but the range that it lists stays unresolved. The alternative is to clear a market when every tenth of a range is clear, though its printed bounds would still straddle the threshold.
- **Does naming a subsidiary in the merger bring in its whole group?** It does, since commonly owned firms count as one. The sale of one subsidiary out of a group can't be described.
- **Who owns a joint venture?** A firm that two owners both list is refused. Joining the two parents silently could turn a merger between them into no change at all. That also refuses a firm that's listed by both its parent and its parent's owner, which could be accepted.
- **Should firms and holding companies have to be declared?** They aren't, so a misspelled firm in `sales` is taken for a new rival, and a misspelled `owner` for a holding company. Either can clear a merger that should be flagged. Both reports list each group, which shows the second slip but not the first.
- **Does a market that's already clear or flagged need data requests?** It gets none, since no figure within the ranges could change its verdict.

## Rules that must always hold
1. A market is cleared or flagged only when its entire bound supports that verdict.
2. Whatever the true sales are, within the ranges that I gave, the true concentration and increase are inside the bounds.
3. Commonly owned firms count as one, and no sales are counted twice or left out.
4. When every figure is exact, the upper and lower bounds are equal.
5. When a data request says that an answer would clear or flag a market, it would.
6. Rounding never changes a verdict, and never makes a range look narrower than it is.

## Other rules
- Figures vary independently. A known market total can't be given, and a range needs both ends.
- Each entry in `sales` is one firm. An "all others" entry counts as a single owner, which overstates concentration.
- Names match whatever their case, their spacing and any invisible characters, and are printed as they were first spelled. Accents and punctuation count, and so does the dot of a Turkish i, so "IŞIK" isn't "Işık".
- A figure that's listed twice, an unknown key, an unknown name in `merger`, `firms` or `segments`, a circle of owners and a market whose sales are all zero are refused. A firm with no sales needs a figure of 0, unless it owns another.
- A segment that a market lists twice counts once. Both reports name any segment that's in no market.
- If every range in a market starts at zero, the bounds cover the cases in which something is sold.
- If the parties already have one owner, the increase is zero, and the report says why.
- A number may have up to 5,000 digits, and an exponent of up to 5,000 either way.
- Bounds are printed to two places, rounded outward, and one value is rounded to the nearest. Either gets more places if it needs them to show which side of a limit it's on.
- The text report shows a market's three best requests. The figure most worth requesting has the most settling tenths over all the unresolved markets, and a full tie goes to the one that's requested first. If a request shows that every answer gives a market the same verdict, that market counts only when no other is in doubt.
