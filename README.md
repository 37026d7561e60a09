# Market Concentration Bounds

This command screens a merger when some firms' sales are known only as ranges. For each market that you define, it puts bounds on concentration, and on how much the merger increases it. Concentration is measured by the HHI, the sum of the squared market shares, which runs from 0 to 10,000. The command then says whether the market is clear, flagged or unresolved by your own thresholds, and which missing figure is most worth requesting.

## Screening a merger
Describe the merger in a JSON file. This one is [examples/dairies.json](examples/dairies.json):

    {
      "sales": [
        {"firm": "Alder", "segment": "milk", "value": 120},
        {"firm": "Alder Farms", "segment": "milk", "value": 30},
        {"firm": "Birch", "segment": "milk", "value": 110},
        {"firm": "Cedar", "segment": "milk", "low": 180, "high": 220},
        {"firm": "Dunmore", "segment": "milk", "value": 140},
        {"firm": "Birch", "segment": "oat drinks", "low": 10, "high": 20},
        {"firm": "Elm", "segment": "oat drinks", "low": 40, "high": 400},
        {"firm": "Fenwick", "segment": "oat drinks", "low": 90, "high": 130},
        {"firm": "Glen", "segment": "juice", "low": 300, "high": 380},
        {"firm": "Holly", "segment": "juice", "value": 310.5},
        {"firm": "Ivy", "segment": "juice", "value": 290}
      ],
      "groups": [{"owner": "Alder", "firms": ["Alder Farms"]}],
      "merger": ["Alder", "Birch"],
      "markets": [
        {"name": "Milk", "segments": ["milk"]},
        {"name": "Milk and substitutes", "segments": ["milk", "oat drinks"]},
        {"name": "Chilled drinks", "segments": ["milk", "oat drinks", "juice"]}
      ],
      "thresholds": [{"concentration_above": 2300, "increase_above": 100}]
    }

Build the program, which needs Python 3.11 or later and a C compiler, and give it that file:

    stet build
    tmp/main examples/dairies.json

It prints this report:

    Merger: Alder + Birch
    Counted as Alder: Alder, Alder Farms

    Milk: flagged
      HHI before  2574.31 to 2669.10
      HHI after   3527.50 to 3555.30
      Increase    858.48 to 980.98
      Crosses     HHI above 2300 with increase above 100

    Milk and substitutes: unresolved
      HHI before  1689.02 to 2203.37
      HHI after   2143.41 to 2632.83
      Increase    267.53 to 731.85
      May cross   HHI above 2300 with increase above 100
      Ask for     Elm in oat drinks (40 to 400): 40% of that range would settle it
                    flagged if it's 40 to 76
                    clear if it's 148 to 256
      Ask for     Fenwick in oat drinks (90 to 130): would narrow the doubt by about 19%
      Ask for     Birch in oat drinks (10 to 20): would narrow the doubt by about 4%

    Chilled drinks: clear
      HHI before  1239.44 to 1464.58
      HHI after   1344.53 to 1589.34
      Increase    78.57 to 146.70

    Most worth requesting: Elm in oat drinks (40 to 400)

The report begins with how the file was understood: who merges, who counts as one owner, and any segments that are in no market. Read that part, since a misspelled owner or segment can be valid and still change a verdict.

A market is **flagged** if it crosses a threshold everywhere within its bounds, and **clear** if it crosses none anywhere within them. Otherwise it's **unresolved**, and the report shows its three best requests. Here, learning that Elm sells 148 to 256 would clear the second market. When you get an answer, put it in the file and run the command again.

## What's proved, and what's only tested
The proofs hold for any true sales within the ranges and limits that you gave, as long as something is sold in the market. They take your word for who is who.

**These are checked on every run, by a check that's proved to be enough.** Python finds the bounds, and nothing is proved about its code. If one of its answers fails the check, the program shows no verdict.
- The true HHI before, HHI after and increase are inside their bounds, even if the search was cut short.
- In a market with no unlisted firms, some sales within the owners' ranges reach each end of a bound, unless the report says that more `--splits` may narrow it.
- When every figure in a market is exact, and its unlisted firms sell nothing, its upper and lower bounds are equal.

**These are proved,** for every answer that passes that check.
- A clear market really crosses no threshold, and a flagged one really crosses one. A market is unresolved only if its low ends cross none and its high ends cross one.
- If a request says that some answers would clear or flag a market, and the true figure is among them, that verdict is right. Each range that it lists has one pair of bounds that covers all of it and gives that verdict.
- An unresolved market has at least one request, and a settled one has none. The step that chooses them makes one for each missing figure and none for a known one, and asks for "each of the others" only if no figure is missing.
- A market is screened with one range for each listed owner, which is the sum of that owner's figures there. A firm has the same ultimate owner as its parent, and no firm has two figures in one segment. The merger makes the parties one owner, and leaves their rivals as they were.
- A range is rounded outward and never to one value, and the rounded numbers give the same verdict.

**These jobs are only tested,** most of them against a slow model on random cases.
- The file's numbers, groups, markets and thresholds are read and put together as you gave them. Names are matched, and bad files are refused.
- Python's answers pass the check, and the default search gives a small market its narrowest bounds, with or without unlisted firms.
- Requests list the ranges that settle a market, have the right percentages and come in the right order, and the right figure is called most worth requesting.
- When you enter a range that a request lists, the next report gives the promised verdict.
- The text and the JSON put each number in its place, and a rounded number is within 0.01 of the exact one.

## The case file
| Key | What each entry has |
|-|-|
| `sales` | It has one `firm` and a `segment`, with a `value`, or a `low` and a `high`. Give each firm's own sales, without its subsidiaries', in segments that don't overlap. |
| `others` | It describes a segment's unlisted firms, as shown below. This key is optional. |
| `groups` | It has an `owner` and its `firms`, which may own others in turn. This key is optional. |
| `merger` | It names a firm or an owner. Give two or more. |
| `markets` | It has a `name`, and the `segments` that the market includes. |
| `thresholds` | It has `concentration_above` (after the merger), `increase_above`, or both. A merger crosses a threshold if it's strictly above each limit there, and crossing any one threshold flags it. |

### Spellings
Names match whatever their case, spaces, control characters and invisible characters, so "P&G" is "P & G". The curly apostrophes (U+2018 and U+2019) match the straight one, and the dashes U+2010 to U+2015 match the hyphen. A name that has only ignored characters is refused as blank.

**Accents and other punctuation still count,** so "Elm Co." isn't "Elm Co". Those would be two firms, which can clear a market that should be flagged.

### Unlisted firms
In [examples/tail.json](examples/tail.json), the firms that aren't listed sell 45 between them, and none of their owners sells more than 20. The total could also be a `low` and a `high`.

    "others": [{"segment": "milk", "value": 45, "each_at_most": 20}]

There may be any number of these others. None is a party or shares an owner with a listed firm. One may sell in several segments, up to the limit in each, and counts once in a market that joins them. The bounds cover every way of dividing their sales, so even an exact total leaves a range.

The report may ask for their total, or for "the largest of the others". If you learn that the largest sells 18 to 20, enter that as [examples/tail_answered.json](examples/tail_answered.json) does:

    "others": [{"segment": "milk", "value": 45, "each_at_most": 20, "one_at_least": 18}]

That says that one owner sells at least 18, and none more than 20. A `one_at_least` above the total's low becomes that low. The owners that it describes in two segments may or may not be the same.

If a market is still unresolved with every figure, total and largest known, the report asks for "each of the others". Enter those owners in `sales`, and take their sales off the others' total. `one_at_least` and `each_at_most` then describe the owners that are left.

**Move an owner out of the others in every segment at once.** An owner with a figure in `sales` is taken to be none of the others anywhere. Any sales that you leave among them count as someone else's, which can clear a market that should be flagged. So if another entry in `others` can have a total above 0, the text asks for them "with their sales in every other segment". `--json` doesn't add those words, but the same holds.

## Options and exit codes
- `--json` prints exact fractions and every request. A request about the others has `"others"`, which is `"total"`, `"largest"` or `"each"`, in place of `"firm"`. There's no `most_worth_requesting` if every market is settled.
- `--splits N` limits how often the ranges are split in the search for each bound, which is 1,000 times by default. A bound that reaches the limit still holds, and the report says that it may be wider than it has to be.
- `-` in place of the file reads standard input.

The program exits with 0 whatever the verdicts, 1 if a bound fails its check, 2 for a bad file or option, 3 if output can't be written, 101 if Python's process dies, and 141 for a closed pipe. If you move it, keep the folder main.foreign beside it.

## How requests are found
Each missing figure's range is cut into tenths, and the market is screened again for each. The figure with the most tenths that settle the market comes first, and a tie goes to the one that narrows the undecided bounds most. A tenth gets at most 20 splits, so an answer that a request doesn't list may settle the market too.

Each range that a request lists gives its verdict when you enter all of it, unless the splits run out. Two ranges may touch, as in "clear if it's 6 to 18" and "clear if it's 18 to 20". An answer that spans both can leave the market unresolved, since its HHI and its increase are bounded separately.

## Limits
- A threshold with only `concentration_above` can flag a market in which neither party sells. The report doesn't point that out.
- An exact tie between two requests can go to the later figure, since narrowing is compared in floating point.
- A missing figure that narrows almost nothing is still requested in place of each of the others.
- A list in place of a number, such as `"value": [10, 20]`, is refused with the words "must be a string". Write a range with `low` and `high`.
- An unresolved market takes about 2 seconds with 100 missing figures, and the time grows with the square of that number. With 100 entries in `others` it takes about 10 seconds, however many firms they stand for.
- A settled market with 20,000 small ranges takes a few seconds at most. If over 10,000 of them differ and the splits run out, it takes 5 to 30 seconds and a gigabyte or more. A lower `--splits` cuts both.
- The splits can run out if a market joins others whose limits differ a millionfold or more.

[NOTES.md](NOTES.md) has the rules that must always hold, and the remaining fine points.

## Finding your way in the code
src/case_file.stet reads the case, and src/screening.stet screens each market. src/hhi.py finds the bounds in exact fractions, and src/bounds.stet checks its evidence. src/asking.stet chooses the requests, and src/ranking.stet orders them. src/truth.stet says what the claims mean by the true sales, and test/support/model.py is the slow model.
