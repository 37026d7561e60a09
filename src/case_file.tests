import random
import unicode
import ./helpers { amount, exactly, range, tail_of }

const valid = `
  {
    "sales": [
      {"firm": "Acme", "segment": "north", "value": 12.5},
      {"firm": "Shop", "segment": "north", "low": 1, "high": 2},
      {"firm": "Bolt", "segment": "south", "value": 0}
    ],
    "groups": [{"owner": "Acme", "firms": ["Shop"]}],
    "merger": ["Shop", "Bolt"],
    "markets": [{"name": "All", "segments": ["north", "south"]}],
    "thresholds": [{"concentration_above": 1800, "increase_above": 100}]
  }
  `

fn changed(before: Str, after: Str) -> Case {
  expect valid.count(before) == 1
  read(valid.replace(before, after))
}

fn problem(before: Str, after: Str) -> Text {
  _ = changed(before, after) catch e { return e.message }
  "none"
}

test "a case is read into one unit, with each firm's owner" {
  expect read(valid) == Case {
    figures: [
      Figure { firm: "Acme", owner: "Acme", segment: "north", sales: exactly(1250) },
      Figure { firm: "Shop", owner: "Acme", segment: "north", sales: range(100, 200) },
      Figure { firm: "Bolt", owner: "Bolt", segment: "south", sales: exactly(0) },
    ],
    tails: [],
    places: 2,
    merging: Set<Text>.of(["Acme", "Bolt"]),
    markets: [Market { name: "All", segments: Set<Text>.of(["north", "south"]) }],
    thresholds: [Threshold { concentration_above: amount("1800"), increase_above: amount("100") }],
  }
}

test "saying the same thing again, or in another spelling, changes nothing" {
  expect changed(`["Shop"]`, `["SHOP ", "shop", "Acme"]`) == read(valid)
  expect changed(`["north", "south"]`, `["north", "South", "NORTH"]`) == read(valid)
}

test "a figure that's listed twice is refused, however it's spelled" {
  expect problem(`"Bolt", "segment": "south"`, `" acme", "segment": "North"`)
    == `sales of "Acme" in "north": they're listed twice`
}

// Each name has two words. Its first mention has a space between them, and the rest have a `~`.
const two_words = `
  {
    "sales": [
      {"firm": "Acme Co", "segment": "far north", "value": 1},
      {"firm": "Acme~Co", "segment": "far south", "value": 2},
      {"firm": "The Shop", "segment": "far~north", "value": 3},
      {"firm": "Bolt Co", "segment": "far~south", "value": 4}
    ],
    "groups": [
      {"owner": "Big Fund", "firms": ["Acme~Co"]},
      {"owner": "Big~Fund", "firms": ["The~Shop"]}
    ],
    "merger": ["Big~Fund", "Bolt~Co"],
    "markets": [{"name": "All", "segments": ["far~north", "far~south"]}],
    "thresholds": [{"increase_above": 100}]
  }
  `

// Returns each character that has a Unicode property, as it's written inside a JSON string.
fn characters(property: Str) -> List<Text> {
  ends = unicode.property_ranges(property) else panic("that's a property")
  var found = List<Text>()
  for at in 0..ends.size by 2 {
    for code in ends[at]..=ends[at + 1] {
      character = Char.of(u32(code)) else panic("it isn't a surrogate")
      found.push(if code < 32 { "\\u{code.hex(4)}" } else { "{character}" })
    }
  }

  found
}

fn ignored_characters() -> List<List<Text>> {
  ["White_Space", "Cc", "Default_Ignorable_Code_Point"].map(property => characters(property))
}

test "any ignored characters, or none, can stand for a space, and aren't a name by themselves" {
  plain = read(two_words.replace("~", " "))
  for ignored in ignored_characters().flat_map(kind => kind) + [""] {
    for gap in [ignored, " {ignored}", "{ignored} ", "{ignored} {ignored} "] {
      expect read(two_words.replace("~", gap)) == plain
      expect problem(`"All"`, "\"{gap}\"") == `"markets[0].name": can't be blank`
    }
  }
}

// A name is in each place where names are matched, and has a `|` on either side.
const every_mention = `
  {
    "sales": [
      {"firm": "|O'Hara & Co|", "segment": "|goat's milk|", "value": 1},
      {"firm": "|O'Hara & Co|", "segment": "|ice-cream|", "value": 2},
      {"firm": "|Co-op|", "segment": "|goat's milk|", "value": 4},
      {"firm": "|Café 7-9|", "segment": "|goat's milk|", "value": 8},
      {"firm": "|Café 7-9|", "segment": "|ice-cream|", "low": 16, "high": 32},
      {"firm": "|Elm|", "segment": "|ice-cream|", "value": 64}
    ],
    "others": [{"segment": "|ice-cream|", "value": 128, "each_at_most": 3}],
    "groups": [
      {"owner": "|Farmers' Fund|", "firms": ["|O'Hara & Co|"]},
      {"owner": "|Farmers' Fund|", "firms": ["|Co-op|"]}
    ],
    "merger": ["|Farmers' Fund|", "|Elm|"],
    "markets": [{"name": "All", "segments": ["|goat's milk|", "|ice-cream|"]}],
    "thresholds": [{"increase_above": 100}]
  }
  `

fn respelled(name: Str, ignored: [List<Text>], edit rng: random.Rng) -> Text {
  var spelling = ""
  for character in name.chars {
    alike: List<Text> = match character {
      ' ' => [" ", ""]
      '\'' => ["'", `\u2018`, `\u2019`]
      '-' => ["-", `\u2010`, `\u2011`, `\u2012`, `\u2013`, `\u2014`, `\u2015`]
      else => ["{unicode.lower_char(character)}", "{unicode.upper_char(character)}"]
    }

    spelling.add(alike[rng.below(alike.size)])
    while rng.below(4) == 0 {
      kind = ignored[rng.below(ignored.size)]
      spelling.add(kind[rng.below(kind.size)])
    }
  }

  spelling
}

test "however each mention of a name is spelled, the same sales are screened" (seed: u64) {
  ignored = ignored_characters()
  var rng = random.new(seed), source = ""
  for at, piece in every_mention.split('|').list() {
    source.add(if at % 2 == 0 { piece } else { respelled(piece, ignored, edit rng) })
  }

  case = read(source)
  lineup = case.markets[0].lineup(case.figures, case.tails, case.merging)
  expect lineup.parties == [exactly(70), exactly(640)] and lineup.rivals == [range(240, 400)]
  expect lineup.tails.map(tail => tail.total) == [exactly(1280)]
}

test "names that look different are different firms" {
  other = each("Acme'Co", "Acme-Co", "Acme Co.", "Acmé Co", "Co Acme")
  case = read(two_words.replace(`"firm": "Acme~Co"`, "\"firm\": \"{other}\"").replace("~", " "))
  expect case.figures.map(figure => figure.owner) == ["Big Fund", other, "Big Fund", "Bolt Co"]
}

test "a figure has to be one value or one range" {
  place = `sales of "Shop" in "north"`
  expect problem(`"low": 1`, `"low": 2.01`) == "{place}: the low is above the high"
  expect problem(`"low": 1,`, each("", `"low": 1, "value": 1,`))
    == "{place}: give either a value, or a low and a high"
  expect problem(`"low": 1`, `"low": -1`) == `"sales[1].low": can't be negative`
}

fn with_others(entries: Str) -> Text { "\"others\": [{entries}], \"groups\"" }

fn problem_with_others(entries: Str) -> Text { problem(`"groups"`, with_others(entries)) }

test "the others are read in order, into the case's unit, with the segments as in sales" {
  case = changed(`"groups"`, with_others(`
    {"segment": " East ", "value": 3, "each_at_most": 0.125},
    {"segment": "NORTH", "low": 5, "high": 6, "each_at_most": 70}
    `))
  expect case.places == 4 and case.figures[0].sales == exactly(125_000)
  expect case.tails
    == [tail_of("East", exactly(30_000), 1250), tail_of("north", range(50_000, 60_000), 700_000)]
  expect changed(`"groups"`, with_others("")) == read(valid)
}

test "the others' total is checked as a figure is" {
  place = `sales of the others in "north"`
  entry = `{"segment": "north", TOTAL "each_at_most": 1}`
  expect problem_with_others(entry.replace("TOTAL", `"low": 2, "high": 1,`))
    == "{place}: the low is above the high"
  expect problem_with_others(
    entry.replace("TOTAL", each("", `"low": 1,`, `"value": 1, "high": 1,`))
  ) == "{place}: give either a value, or a low and a high"
  expect problem_with_others(entry.replace("TOTAL", `"value": -1,`))
    == `"others[0].value": can't be negative`
  expect problem_with_others(entry.replace("TOTAL", `"value": 1, "firm": "Acme",`))
    .contains("isn't allowed here")
}

test "a second entry for a segment's others is refused, however it's spelled" {
  segment = each("north", "east")
  entry = `{"segment": "NAME", "value": 1, "each_at_most": 1}`
  expect problem_with_others(
    "{entry.replace("NAME", segment)}, {entry.replace("NAME", segment.upper_ascii())}"
  ) == "sales of the others in \"{segment}\": they're listed twice"
}

test "the others need a limit above zero" {
  entry = `{"segment": "north", "value": 0, "each_at_most": 1}`
  expect problem_with_others(entry.replace("1", each("0", "0.00", "-1")))
    == `"others[0].each_at_most": must be above 0`
  expect problem_with_others(entry.replace("1", "null")).contains("each_at_most")
  expect problem_with_others(`{"segment": "north", "value": 0}`).contains("each_at_most")
}

fn one_at_least(least: Str, each_at_most: Str) -> Text {
  entry = `{"segment": "north", "low": 5, "high": 9, "each_at_most": MOST, "one_at_least": LEAST}`
  entry.replace("LEAST", least).replace("MOST", each_at_most)
}

fn tails_of(entries: Str) -> List<Tail> { changed(`"groups"`, with_others(entries)).tails }

test "one_at_least is read into the case's unit, and raises a low that's below it" {
  expect tails_of(one_at_least("0.125", "7"))
    == [tail_of("north", range(50_000, 90_000), 70_000, 1250)]
  expect tails_of(one_at_least("7", "7")) == [tail_of("north", range(700, 900), 700, 700)]
  expect tails_of(one_at_least("9", "20")) == [tail_of("north", exactly(900), 2000, 900)]
}

test "a one_at_least of 0 is the same as none" {
  expect tails_of(one_at_least(each("0", "0.0", "-0"), "7"))
    == tails_of(`{"segment": "north", "low": 5, "high": 9, "each_at_most": 7}`)
}

test "a one_at_least that no owner could sell is refused" {
  place = `sales of the others in "north"`
  expect problem_with_others(one_at_least("-0.001", "7"))
    == `"others[0].one_at_least": can't be negative`
  expect problem_with_others(one_at_least("7.001", "7"))
    == "{place}: one_at_least is above each_at_most"
  expect problem_with_others(one_at_least("9.001", "20"))
    == "{place}: one_at_least is above the most that they sell in all"
}

test "the others' sales count as a market's" {
  source = valid
    .replace(`["north", "south"]`, `["south", "East"]`)
    .replace(`"groups"`, with_others(`{"segment": "east", "low": 0, "high": 7, "each_at_most": 1}`))
  expect read(source).markets[0].segments == Set<Text>.of(["south", "east"])
  expect read(source).segments_in_no_market() == ["north"]
  expect read(source.replace("7", "0")) fails Invalid {
    message: `the market "All": it has no sales, so it has no shares`,
  }
}

test "a segment with only others is left out after those from sales" {
  source = valid.replace(`["north", "south"]`, `["north"]`).replace(`"groups"`, with_others(`
    {"segment": "east", "value": 1, "each_at_most": 1}, {"segment": "South", "value": 1, "each_at_most": 1}
    `))
  expect read(source).segments_in_no_market() == ["south", "east"]
}

test "a misspelled name is refused" {
  expect problem(`["Shop"]`, `["Shpo"]`) == `the group "Acme": the firm "Shpo" has no sales listed`
  expect problem(`"Bolt"]`, `"Blot"]`) == `merger: the firm "Blot" has no sales listed`
  expect problem(`"south"]`, `"suoth"]`)
    == `the market "All": the segment "suoth" has no sales listed`
  expect problem("increase_above", "increase_over").contains("Did you mean increase_above?")
}

test "a misspelled party is refused, even if it's listed as a group of one" {
  source = valid.replace(`["Shop"]}`, `["Shop"]}, {"owner": "Blot", "firms": ["Blot"]}`)
  expect read(source.replace(`"Bolt"]`, `"Blot"]`)) fails Invalid {
    message: `groups: the firm "Blot" has no sales listed`,
  }
}

// The first three have sales in `valid`.
type Firm = acme | shop | bolt | fund | trust
type Listings = List<(Firm, Firm)> where it.size <= 5

test "a case is read just when each name has sales, or is above a firm that has" (
  listings: Listings,
  party: Firm,
) {
  // A firm has at most one owner, which comes later in Firm, but it may also list itself.
  var parents = Map<Firm, Firm>(), groups = List<Text>(), named: List<Firm> = [party]
  for (owner, firm) in listings {
    if Int(owner) < Int(firm) or (owner != firm and parents.has(firm)) { continue }
    if owner != firm { parents[firm] = owner }
    groups.push("\{\"owner\": \"{owner.name}\", \"firms\": [\"{firm.name}\"]}")
    named.append([owner, firm])
  }

  var with_sales = Set<Firm>()
  for seller in Firm.all[..3] {
    var firm = seller
    with_sales.add(firm)
    while parents.get(firm) is some(parent) {
      with_sales.add(parent)
      firm = parent
    }
  }

  source = valid
    .replace(`{"owner": "Acme", "firms": ["Shop"]}`, groups.join(", "))
    .replace(`"Bolt"]`, "\"Bolt\", \"{party.name}\"]")
  if named.all(firm => with_sales.has(firm)) {
    case = read(source)
    expect case.merging.all(owner => case.figures.any(figure => figure.owner == owner))
  } else {
    expect read(source) fails Invalid { .. }
  }
}

test "ownership has to be clear" {
  expect problem(`["Shop"]}`, `["Shop"]}, {"owner": "Bolt", "firms": ["Shop"]}`)
    == `groups: "Shop" has two owners`
  expect problem(`["Shop"]}`, `["Shop"]}, {"owner": "Shop", "firms": ["Acme"]}`)
    == `groups: "Acme" owns itself through other firms`
}

test "a merger needs two firms" {
  expect problem(`"Bolt"]`, `"shop"]`) == "merger: name at least two different firms"
}

test "a market needs sales and a name of its own" {
  expect problem(`["north", "south"]`, each(`["south"]`, "[]"))
    == `the market "All": it has no sales, so it has no shares`
  expect problem(`"south"]}`, `"south"]}, {"name": "all", "segments": ["north"]}`)
    == `the market "all": it's defined twice`
}

test "there has to be a threshold, with a limit that an index can have" {
  threshold = `{"concentration_above": 1800, "increase_above": 100}`
  expect problem(threshold, "").contains("needs at least one threshold")
  expect problem(threshold, `{}`) == `"thresholds[0]": needs a limit`
  expect problem("1800", each("10000.1", "-1"))
    == `"thresholds[0].concentration_above": must be from 0 to 10000`
}

test "damaged input is read or refused, and never panics" (position: u16, new_byte: u8?) {
  var input = copy valid.bytes
  index = Int(position) % input.size
  if new_byte is some(byte) { input[index] = byte } else { input.truncate(index) }
  _ = read(input) catch Invalid(_) { return }
}
