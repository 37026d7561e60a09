# Reviews

## 2027-01-07, at a0754a1
I found two bugs. No bound or verdict was wrong for a case as the program had read it.

### What I tried
- 4,696 random cases against a separate model, with groups, zeros, joined tails and `one_at_least`. Every bound matched, in both reports, and `--splits` of 0 or 1 never failed a check. I entered 2,771 of their promised answers, as a range or as one of its ends. Two ranges stayed unresolved (bug 2).
- 3,714 cases with up to five tails and figures from 1 to a billion. None failed, ran out of splits or took over 5 seconds.
- The edges of `one_at_least`, numbers of nearly 5,000 digits, repeated keys, nulls, and names with odd spaces, accents and control characters.
- A file that's empty, cut short, doubled or linked, the report piped back in, a full disk, and Python killed during a run.
- 300 missing figures (11 s), 100 tails (2 to 18 s), 1,000 markets (8 s) and 30,000 subsidiaries (0.5 s).

### Bug 1: "P&G" and "P & G" count as two firms, which clears a market that should be flagged

    {"sales": [{"firm": "A", "segment": "milk", "value": 20}, {"firm": "B", "segment": "milk", "value": 10},
               {"firm": "P&G", "segment": "milk", "value": 18}, {"firm": "P & G", "segment": "cream", "value": 18}],
     "others": [{"segment": "milk", "value": 34, "each_at_most": 2}],
     "merger": ["A", "B"], "markets": [{"name": "Dairy", "segments": ["milk", "cream"]}],
     "thresholds": [{"concentration_above": 1800, "increase_above": 100}]}

**Right answer:** flagged, with an HHI after of 2196 to 2264, as when both are spelled "P&G". NOTES.md says that names match "whatever their case, their spacing and any invisible characters", and these differ only in spacing.

**What it did:** `Dairy: clear`, with 1548.00 to 1616.00, and "Every market is settled". Neither spelling is in the report, so nothing warns the reader. "Cedar Co" and "CedarCo" don't match either, nor do "明治 乳業" and "明治乳業". If the owner means such names to differ, it's the rule in NOTES.md that's wrong.

### Bug 2: entering the answer that was promised to clear a market leaves it unresolved

    {"sales": [{"firm": "A", "segment": "milk", "value": 11}, {"firm": "B", "segment": "milk", "value": 2},
               {"firm": "C", "segment": "milk", "value": 11}, {"firm": "D", "segment": "milk", "value": 10},
               {"firm": "E", "segment": "milk", "value": 10}, {"firm": "F", "segment": "milk", "value": 10}],
     "others": [{"segment": "milk", "low": 0, "high": 20, "each_at_most": 20}],
     "merger": ["A", "B"], "markets": [{"name": "Milk", "segments": ["milk"]}],
     "thresholds": [{"concentration_above": 1800, "increase_above": 100}]}

The report says "clear if it's 6 to 20" of the largest of the others. Enter that answer as README.md shows, by adding `"one_at_least": 6`.

**Right answer:** a request and the next report that agree. Rule 5 in NOTES.md is "When a data request says that an answer would clear or flag a market, it would", and NOTES.md, README.md and the ticket all take such a range as an answer.

**What it did,** even with `--splits 100000`, was to ask again for the same range, with the same promise:

    Milk: unresolved
      ...
      Ask for     the largest of the others in milk (6 to 20): 100% of that range would settle it
                    clear if it's 6 to 20

The same happens with the others' total, and with a listed firm's range. The merger really does cross no threshold, so the harm is a wasted request. NOTES.md allows the second report taken alone (its first "other rule"), but rule 5 makes no exception for it.

### For the owner to decide
These follow the notes, but could hurt a user. Each has A 20, B 10 and C 25 in milk, A merging with B, one market of all the segments, and a threshold of 1800 with an increase of 100, unless it says otherwise.

1. **Should a request for "each of the others" ask for their sales in the market's other segments too?** Use a limit of 1900, and others of "10, at most 10 each, one at least 10" in cream and "35, at most 8 each, one at least 8" in milk. Most worth requesting is each of the others in cream, whose only possible answer is one owner with 10. Moving that to `sales` clears the market (at most 1890), since a listed owner is taken to be none of milk's others. If it's also one of four who sell 8 in milk, the truth is 2050, and flagged.
2. **Should requests for "each of the others" be ranked?** List others of "0.01, at most 0.01 each, one at least 0.01" in three segments, and then "45, at most 12 each, one at least 12" in milk. The text asks for the three tiny ones, calls the first most worth requesting, and never asks for milk's, which alone can settle it.
3. **Should a useless figure hide that request?** With just those others in milk, make C 25 to 25.01. The only request is for C, which "would narrow the doubt by about 0%". Nothing says that the doubt is in how the others divide their sales.

## 2027-01-07, a second review, at b6fe03b
I looked where the first review didn't, and found three more bugs. No bound or verdict was wrong for a case as the program had read it. The code hasn't changed, so the two bugs above are still open.

### What I tried
- 1,200 random cases with three markets, up to three thresholds and up to twelve parties. Shuffling the entries, changing the units, and moving sales to a subsidiary under two holding companies changed no bound and no request's settling share. Nor did screening a market alone. `--splits` of 2 to 6 never failed a check or gave a narrower bound.
- 77 markets whose search needs more than the 20 splits that a request gets. The first request was still the best by searches of 1,000 splits, and each end of each promised range, entered as one number, gave bounds with the promised verdict.
- Full ties across markets (bug 5), names that look alike (bug 3), quoted numbers, exponents of 5,000 and -5,000 together, a byte order mark, UTF-16 and Latin-1.
- Running it through a link, with no environment, beside stray Python modules, with closed streams, and with odd paths and options.
- 3,000 local markets of ten firms (1 s), 100,000 exact firms (1 s), 100 missing figures among 5,000 exact ones (11 s), and settled markets with up to 20,000 ranges (bug 4). Unresolved markets took 3 to 50 s with 300 missing figures, and 142 s with 2,000, which is the growth that README.md warns of.

### Bug 3: an invisible control character splits a firm in two, which clears a market that should be flagged

    {"sales": [{"firm": "A", "segment": "milk", "value": 20}, {"firm": "B", "segment": "milk", "value": 10},
               {"firm": "Cedar", "segment": "milk", "value": 18}, {"firm": "Cedar\u007f", "segment": "cream", "value": 18}],
     "others": [{"segment": "milk", "value": 34, "each_at_most": 2}],
     "merger": ["A", "B"], "markets": [{"name": "Dairy", "segments": ["milk", "cream"]}],
     "thresholds": [{"concentration_above": 1800, "increase_above": 100}]}

**Right answer:** flagged, with an HHI after of 2196 to 2264, as it is with a zero-width space (`\u200b`) in that place. NOTES.md says that names match "whatever their case, their spacing and any invisible characters".

**What it did:** `Dairy: clear`, with 1548.00 to 1616.00, and no warning. The same goes for `\u0000`, `\u001f`, `\u009d` and `\r\u0007`, which can come along when a script exports names from a database or a document. Unlike bug 1's, these names differ in nothing that's visible.

### Bug 4: a large market that's plainly clear takes minutes, for a report that takes 0.2 seconds

    import json
    sales = [{"firm": "A", "segment": "m", "value": 30}, {"firm": "B", "segment": "m", "value": 20}]
    sales += [{"firm": f"F{i}", "segment": "m", "low": 1 + i % 10, "high": 2 + i % 10 + i % 19} for i in range(20000)]
    print(json.dumps({"sales": sales, "merger": ["A", "B"], "markets": [{"name": "M", "segments": ["m"]}],
                      "thresholds": [{"concentration_above": 1800, "increase_above": 100}]}))

**Right answer:** clear, in seconds. `--splits 0` gives an HHI after of 0.51 to 0.96 in 0.2 s, against a limit of 1800. README.md warns of the time only for unresolved markets.

**What it did:** with the default 1,000 splits, it printed nothing for 222 s, and then the same bounds, to the last printed digit. 10,000 firms took 85 s, as did 10,000 with random small ranges, and 5,000 took 36 s. I ran up to four at a time, on four cores. It takes thousands of listed firms with ranges in small whole numbers, as from a register of farms, so few users will meet it.

### Bug 5: a full tie for the figure most worth requesting can go to the later firm

    {"sales": [{"firm": "A", "segment": "milk", "value": 20}, {"firm": "B", "segment": "milk", "value": 10},
               {"firm": "X", "segment": "cream", "low": 0, "high": 200}, {"firm": "Y", "segment": "juice", "low": 0, "high": 400}],
     "merger": ["A", "B"],
     "markets": [{"name": "With cream", "segments": ["milk", "cream"]}, {"name": "With juice", "segments": ["milk", "juice"]}],
     "thresholds": [{"increase_above": 100}]}

**Right answer:** X in cream. NOTES.md says that "a full tie goes to the listed firm that's requested first". Each figure has nine settling tenths. Each also narrows its market's bound on the increase by exactly 90% on average, since the bounds of its ten tenths lie end to end.

**What it did:** `Most worth requesting: Y in juice (0 to 400)`, and the same in `--json`. Y won in 23 of the 72 pairs of different highs from 200, 300, … 1,000. The harm is slight, since the two requests are equally good.

### For the owner to decide
4. **Should a market be flagged when the merger doesn't touch it?** Let A and B sell only milk, and C 60 and D 40 sell juice. With a threshold of just `concentration_above` 2500, the report says `Juice: flagged`, with 5200 both before and after. That follows README.md, but nothing says that neither party sells there.
5. **Should punctuation that looks the same match?** "McDonald's" with a straight apostrophe and with a curly one are two firms, and so are "Coca-Cola" with a plain hyphen and with a non-breaking one. NOTES.md says that punctuation counts, but pasting brings in such differences, and a split firm can clear a market without warning, as in bugs 1 and 3. On bug 1, note that a test in src/case_file.tests keeps "AcmeCo" and "Acme Co" apart on purpose.
6. **Should a figure of the wrong kind get a better message?** A range written as `"value": [10, 20]` is rightly refused, but with `must be a string`, though README.md shows only numbers. Writing `"10 to 20"` then gets `must be a number`.
