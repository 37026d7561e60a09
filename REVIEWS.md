# Reviews

## 2027-01-07, at a0754a1
I found two bugs. No bound or verdict was wrong for a case as the program had read it.

### What I tried
- 4,696 random cases against a separate model, with groups, zeros, joined tails and `one_at_least`. Every bound matched, in both reports, and `--splits` of 0 or 1 never failed a check. I entered 2,771 of their promised answers, as a range or as one of its ends. Two ranges stayed unresolved (bug 2).
- 3,714 cases with up to five tails and figures from 1 to a billion. None failed, ran out of splits or took over 5 seconds.
- The edges of `one_at_least`, numbers of nearly 5,000 digits, repeated keys, nulls, and names with odd spaces, accents and control characters.
- A file that's empty, cut short, doubled or linked, the report piped back in, a full disk, and Python killed during a run.
- 300 missing figures (11 s), 100 tails (2 to 18 s), 1,000 markets (8 s) and 30,000 subsidiaries (0.5 s).

### Bug 1: "P&G" and "P & G" count as two firms, which clears a market that should be flagged

    {"sales": [{"firm": "A", "segment": "milk", "value": 20}, {"firm": "B", "segment": "milk", "value": 10},
               {"firm": "P&G", "segment": "milk", "value": 18}, {"firm": "P & G", "segment": "cream", "value": 18}],
     "others": [{"segment": "milk", "value": 34, "each_at_most": 2}],
     "merger": ["A", "B"], "markets": [{"name": "Dairy", "segments": ["milk", "cream"]}],
     "thresholds": [{"concentration_above": 1800, "increase_above": 100}]}

**Right answer:** flagged, with an HHI after of 2196 to 2264, as when both are spelled "P&G". NOTES.md says that names match "whatever their case, their spacing and any invisible characters", and these differ only in spacing.

**What it did:** `Dairy: clear`, with 1548.00 to 1616.00, and "Every market is settled". Neither spelling is in the report, so nothing warns the reader. "Cedar Co" and "CedarCo" don't match either, nor do "明治 乳業" and "明治乳業". If the owner means such names to differ, it's the rule in NOTES.md that's wrong.

### Bug 2: entering the answer that was promised to clear a market leaves it unresolved

    {"sales": [{"firm": "A", "segment": "milk", "value": 11}, {"firm": "B", "segment": "milk", "value": 2},
               {"firm": "C", "segment": "milk", "value": 11}, {"firm": "D", "segment": "milk", "value": 10},
               {"firm": "E", "segment": "milk", "value": 10}, {"firm": "F", "segment": "milk", "value": 10}],
     "others": [{"segment": "milk", "low": 0, "high": 20, "each_at_most": 20}],
     "merger": ["A", "B"], "markets": [{"name": "Milk", "segments": ["milk"]}],
     "thresholds": [{"concentration_above": 1800, "increase_above": 100}]}

The report says "clear if it's 6 to 20" of the largest of the others. Enter that answer as README.md shows, by adding `"one_at_least": 6`.

**Right answer:** a request and the next report that agree. Rule 5 in NOTES.md is "When a data request says that an answer would clear or flag a market, it would", and NOTES.md, README.md and the ticket all take such a range as an answer.

**What it did,** even with `--splits 100000`, was to ask again for the same range, with the same promise:

    Milk: unresolved
      ...
      Ask for     the largest of the others in milk (6 to 20): 100% of that range would settle it
                    clear if it's 6 to 20

The same happens with the others' total, and with a listed firm's range. The merger really does cross no threshold, so the harm is a wasted request. NOTES.md allows the second report taken alone (its first "other rule"), but rule 5 makes no exception for it.

### For the owner to decide
These follow the notes, but could hurt a user. Each has A 20, B 10 and C 25 in milk, A merging with B, one market of all the segments, and a threshold of 1800 with an increase of 100, unless it says otherwise.

1. **Should a request for "each of the others" ask for their sales in the market's other segments too?** Use a limit of 1900, and others of "10, at most 10 each, one at least 10" in cream and "35, at most 8 each, one at least 8" in milk. Most worth requesting is each of the others in cream, whose only possible answer is one owner with 10. Moving that to `sales` clears the market (at most 1890), since a listed owner is taken to be none of milk's others. If it's also one of four who sell 8 in milk, the truth is 2050, and flagged.
2. **Should requests for "each of the others" be ranked?** List others of "0.01, at most 0.01 each, one at least 0.01" in three segments, and then "45, at most 12 each, one at least 12" in milk. The text asks for the three tiny ones, calls the first most worth requesting, and never asks for milk's, which alone can settle it.
3. **Should a useless figure hide that request?** With just those others in milk, make C 25 to 25.01. The only request is for C, which "would narrow the doubt by about 0%". Nothing says that the doubt is in how the others divide their sales.
