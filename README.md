# Market Concentration Bounds

Screens a merger when some firms' sales are known only as ranges. For each definition of the market, it bounds concentration (the HHI, or sum of squared shares, from 0 to 10,000) and its increase. It then says whether the market is clear, flagged or unresolved, and which missing figure is most worth requesting.

Build it with `stet build`, which needs Python 3.11 or later and a C compiler. Keep the folder main.foreign beside the program.

    tmp/main examples/dairies.json

Part of that report is:

    Milk and substitutes: unresolved
      HHI before  1689.02 to 2203.37
      HHI after   2143.41 to 2632.83
      Increase    267.53 to 731.85
      May cross   HHI above 2300 with increase above 100
      Ask for     Elm in oat drinks (40 to 400): 40% of that range would settle it
                    flagged if it's 40 to 76
                    clear if it's 148 to 256

- `--json` prints exact fractions and every data request, where the text shows a market's three best. Like the text, it begins with how the file was understood: `merging_owners`, `groups`, `others` if there are any, and `segments_in_no_market`. Read those, since a misspelled owner or segment can be valid and still change a verdict. It has no `most_worth_requesting` if every market is settled.
- `--splits N` limits how often the ranges are split for each bound (1,000 by default). A bound that reaches the limit still holds, and the report says that it may be wider than it has to be.
- `-` in place of the file reads standard input.

It exits with 0 whatever the verdicts, 2 for a bad file or option, 1 if a bound fails its check, and 3 if output can't be written. A closed pipe ends it quietly with 141, and it exits with 101 if Python's process dies.

## The case file
[examples/dairies.json](examples/dairies.json) has every part but `others`, which is shown below.

| Key | What it lists |
|-|-|
| `sales` | A `firm` and a `segment`, with a `value`, or a `low` and a `high`. Give each firm's own sales, without its subsidiaries', in segments that don't overlap. |
| `others` | A `segment`, the unlisted firms' combined sales there (a `value`, or a `low` and a `high`), and `each_at_most`, the most that any one of their owners sells there. An entry may add `one_at_least`, if one of those owners is known to sell at least that much there. `others` is optional. |
| `groups` | An `owner` and its `firms`, which may own others in turn. This key is optional. |
| `merger` | Two or more firms or owners. |
| `markets` | A `name`, and the `segments` that the market includes. |
| `thresholds` | `concentration_above` (after the merger), `increase_above`, or both. A merger crosses a threshold if it's strictly above each limit there, and crossing any one threshold flags it. |

### Names
Wherever names are matched, case, spaces, control characters and invisible characters are ignored, so "P&G" is "P & G" and "AcmeCo" is "Acme Co". The curly apostrophes (U+2018 and U+2019) match the straight one, and the dashes U+2010 to U+2015 match the hyphen. A name that has only ignored characters is refused as blank.

Accents and other punctuation still count, so "Elm Co." isn't "Elm Co". Those would be two firms, which can clear a market that should be flagged.

### A tail of unlisted firms
In [examples/tail.json](examples/tail.json), three firms are listed, and the rest sell 45, none of them more than 20:

    "others": [{"segment": "milk", "value": 45, "each_at_most": 20}]

There may be any number of them. None is a party or shares an owner with a listed firm, and one that sells in several segments counts once in a market that joins them. The bounds cover every way of dividing their sales, so even an exact total leaves a range:

    Others in milk: 45, at most 20 each

    Milk: unresolved
      HHI before  1125.00 to 1950.00
      HHI after   1525.00 to 2350.00
      Increase    400.00
      May cross   HHI above 1800 with increase above 100
      Ask for     the largest of the others in milk (0 to 20): 40% of that range would settle it
                    clear if it's 0 to 6
                    flagged if it's 18 to 20

If their total is a range, that's requested too. In `--json`, these figures have `"others":"largest"` or `"others":"total"` in place of `firm`.

### Entering the answer
Say that the answer is 18 to 20: one unlisted owner sells at least 18, and none more than 20. [examples/tail_answered.json](examples/tail_answered.json) has its low end as `one_at_least`, and its high end as `each_at_most`:

    "others": [{"segment": "milk", "value": 45, "each_at_most": 20, "one_at_least": 18}]

That flags the market, as the request said it would:

    Others in milk: 45, at most 20 each, one at least 18

    Milk: flagged
      HHI before  1449.00 to 1950.00
      HHI after   1849.00 to 2350.00
      Increase    400.00
      Crosses     HHI above 1800 with increase above 100

Each range that a request lists gives its verdict when you enter all of it, unless the splits run out. Two ranges with one verdict may touch, as in "clear if it's 6 to 18" and "clear if it's 18 to 20". An answer that spans both can then leave the market unresolved, since its HHI and its increase are bounded separately.

`one_at_least` can't be negative, or above `each_at_most` or the total's high. If it's above the total's low, it becomes that low. The owners that it describes in two segments may or may not be the same. If a market is still unresolved, the largest is requested from `one_at_least` up, unless that leaves one value.

A market can stay unresolved with every figure, total and largest known, since the rest can still be divided in many ways. It then asks for "each of the others", which is `"others":"each"` in `--json`, starting with the entry whose total times its largest is greatest. Enter those owners in `sales`, and take their sales off the others' total. `one_at_least` and `each_at_most` then describe the owners that are left.

**Move an owner out of the others in every segment at once.** An owner with a figure in `sales` is taken to be none of the others anywhere. Any sales that you leave among them count as someone else's, which can clear a market that should be flagged. So if the file has another entry in `others` whose total can be above 0, the text asks for them "with their sales in every other segment". `--json` doesn't add those words, but the same holds.

## Limits
- A threshold with only `concentration_above` can flag a market in which neither party sells. The report doesn't point that out.
- An exact tie between two requests can go to the later figure, since narrowing is compared in floating point.
- A missing figure that narrows almost nothing is still requested in place of each of the others.
- A list in place of a number, such as `"value": [10, 20]`, is refused with the words "must be a string". Write a range with `low` and `high`.

## How it works
Python bounds each measure in exact fractions (src/hhi.py), and gives its evidence: where it found each end, and how it split the ranges. Stet reads the case, checks that evidence (src/bounds.stet) and decides. To rank requests, it cuts each missing figure's range into tenths and screens the market again for each. The figure with the most tenths that settle a market comes first, and a tie goes to the one that narrows the undecided bounds most. A tenth counts only if all of it settles the market within 20 splits, whatever higher limit `--splits` gives, so an answer that a request doesn't list may settle it too. An unresolved market takes about 2 seconds with 100 missing figures, and 15 with 300. The time grows with the square of that number.

A settled market with 20,000 small ranges takes about a second, or several if they share one midpoint. If over 10,000 of them differ and the splits run out, it takes 5 to 30 seconds and a gigabyte or more. A lower `--splits` cuts both.

The others are least concentrated as countless tiny firms, beside a separate owner for each `one_at_least`, and most concentrated when as few owners as possible sell all that they may, with the same owners first in every segment (src/packing.stet). Owners with the same range are searched as one crowd, so billions of them take about as long as ten. An unresolved market with 100 tails takes about 10 seconds. If a market joins tails whose limits differ a millionfold or more, the splits can run out, and the report says so.

## What's proved, checked and tested
The proofs about a market start from the case once it's been read, and end at the numbers that go into a report. "Whatever the true sales are" means any whole or fractional sales within your ranges, with any number of unlisted owners and any division of their sales within your limits, including `one_at_least`, as long as something is sold in the market. src/truth.stet, src/tail.stet and src/measures.stet define them. The proofs take your word for who is who: names that don't match are different firms, and an owner with a figure in `sales` isn't among the others in any segment.

**Checked on every call, by a check that's proved to be enough.** Nothing is proved about the Python. If one of its answers fails the check, the program exits with 1 and shows no verdict.
- Whatever the true sales are, the HHI before, the HHI after and the increase are inside their bounds, even if the search ran out of splits.
- In a market with no others, some sales within the owners' ranges reach each end of a tight bound. A bound is tight unless the report says that more `--splits` may narrow it.
- When every figure in a market is exact, and any others there have a total of 0, its upper and lower bounds are equal.

**Proved,** for every answer that passes that check:
- Whatever the true sales are, a market that's clear crosses no threshold, and one that's flagged crosses one. The same goes for every concentration and increase within its bounds. It's unresolved only if the low ends cross none and the high ends cross one.
- If a request says that some answers would clear or flag a market, and the true figure is among them, then the merger really does cross no threshold, or cross one, whatever the other figures are within their ranges. That includes a request for the others' total, or for their largest.
- Each range that a request lists has one pair of bounds that covers every answer in it, and every concentration and increase within those bounds gives the promised verdict. That the next report finds bounds as narrow is only tested.
- An unresolved market has at least one request, and a settled one has none.
- The step that ranks a market's requests makes one for each missing figure, including the others' total and their largest, and none for a figure whose range is one value. It asks for "each of the others" only if no such figure is missing.
- The step that cuts a range into parts covers it from one end to the other, with no gaps.
- A firm has the same ultimate owner as the firm that owns it, and a firm that nobody owns stays its own owner. No firm has two figures in one segment, and no segment has two entries in `others`.
- The step that reads `sales` gives each entry one figure, with its firm, its segment and that firm's ultimate owner. The step that reads `merger` gives the owners of the firms that it names. Putting those steps together into a case is only tested.
- A market is screened with one range for each listed owner, which is the sum of that owner's figures there. After the merger, the parties are one owner and their rivals are as they were.
- A range is rounded outward, and never to one value. Each rounded end is on the same side of each of its limits as the exact one, so the rounded numbers give the same verdict.

**Only tested:**
- That Python's answers pass the check, and that the default number of splits makes a small market's bounds tight.
- That a tight bound in a market with others is the narrowest. Its ends are checked against the others' most even and most uneven sales, but it isn't proved that real divisions reach or approach those.
- Reading the file: its numbers, others (including `one_at_least`, and the low that it raises), groups, markets and thresholds, matching its names, and what's refused.
- That a range's parts are exact tenths, that a request lists the tenths that settle its market, and that the ranked requests reach the report with the right percentages.
- That the next report gives the promised verdict if you enter a range that a request lists, or one number in it for a listed firm, and that tenths are joined wherever they can be.
- The order of the requests, and which figure is most worth requesting.
- Writing the text and the JSON, including how the file was understood, which number goes on which line, and that a rounded number is within 0.01 of the exact one.

test/random_cases.py and test/one_at_least.py compare the built program with a slow model on random cases, and cover most of those. test/answers.py enters every range that's listed for random cases. How much an answer would "narrow the doubt", and the refusals, are tested on examples.
