# Market Concentration Bounds

Screens a merger when some firms' sales are known only as ranges. For each definition of the market, it bounds concentration (the HHI, or sum of squared shares, from 0 to 10,000) and its increase. It then says whether the market is clear, flagged or unresolved, and which missing figure is most worth requesting.

Build it with `stet build`, which needs Python 3.11 or later and a C compiler. Keep the folder main.foreign beside the program.

    tmp/main examples/dairies.json

Part of that report is:

    Milk and substitutes: unresolved
      HHI before  1689.02 to 2203.37
      HHI after   2143.41 to 2632.83
      Increase    267.53 to 731.85
      May cross   HHI above 2300 with increase above 100
      Ask for     Elm in oat drinks (40 to 400): 40% of that range would settle it
                    flagged if it's 40 to 76
                    clear if it's 148 to 256

- `--json` prints exact fractions and every data request.
- `--splits N` limits how often the ranges are split for each bound (1,000 by default). A bound that reaches the limit still holds, and the report says that it may be wider than it has to be.
- `-` in place of the file reads standard input.

It exits with 0 whatever the verdicts, 2 for a bad file or option, 1 if a bound fails its check, and 3 if output is lost.

## The case file
[examples/dairies.json](examples/dairies.json) has every part.

| Key | What it lists |
|-|-|
| `sales` | A `firm` and a `segment`, with a `value`, or a `low` and a `high`. Give each firm's own sales, without its subsidiaries', in segments that don't overlap. |
| `groups` | An `owner` and its `firms`, which may own others in turn. This key is optional. |
| `merger` | Two or more firms or owners. |
| `markets` | A `name`, and the `segments` that the market includes. |
| `thresholds` | `concentration_above` (after the merger), `increase_above`, or both. A merger crosses a threshold if it's strictly above each limit there, and crossing any one threshold flags it. |

## How it works
Python bounds each measure in exact fractions (src/hhi.py). Stet reads the case, checks Python's answers and decides. To rank requests, it cuts each missing figure's range into tenths and screens the market again for each. The figure with the most tenths that settle a market comes first, and a tie goes to the one that narrows the undecided bounds most. An unresolved market takes about 3 seconds with 100 missing figures, and 25 with 300.

## What's proved, checked and tested
**Proved:**
- If a market is clear, no concentration and increase within its bounds cross a threshold. If it's flagged, they all cross one. It's unresolved only if the low ends cross none and the high ends cross one.
- A firm has the same ultimate owner as the firm that owns it, and a firm that nobody owns stays its own owner.
- An owner's sales are the sum of its figures. The parties' sales and the rivals' each add up to their figures in the market, and merging keeps the total. Reading the file, matching its names and labeling each figure with its owner are only tested.

**Checked on every call:** when every figure is exact, the upper and lower bounds are equal. Each bound also has to include the value with all sales at their lows, and with all at their highs. A printed bound is on the same side of each limit as the exact one.

**Only tested:** that Python's bounds include every other possible set of sales, and are no wider than they have to be. That's compared with slow models on random cases, as are the outcomes that data requests promise. The order of the requests and the reports are tested on examples.
