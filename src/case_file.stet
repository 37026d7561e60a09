// Reads the analyst's JSON file, and refuses anything that would have to be guessed at.
import big { Integer }
import json { Json }
import unicode
import ./exact { Amount, Fraction }
import ./market { Figure, Market }
import ./measures { monopoly }
import ./ownership { Holding, Ownership }
import ./range { Range }
import ./tail { Tail }
import ./verdict { Threshold }

pub data Case {
  figures: List<Figure>,
  tails: List<Tail>,
  places: Size,        // Every Range counts in units of this decimal place.
  merging: Set<Text>,  // the parties' ultimate owners
  markets: List<Market>,
  thresholds: List<Threshold>,
}

// Converts a Range's end back to the units of the file.
pub fn Case.amount(self, units: Integer) -> Amount { Amount { units, places: @places } }

// These firms' sales count as the owner's.
pub data Group { owner: Text, firms: List<Text> }

// Leaves out a firm that's alone and is its own owner.
pub fn Case.groups(self) -> List<Group> {
  var firms_by_owner = Map<Text, Set<Text>>()
  for figure in @figures {
    firms_by_owner.get_or_insert(figure.owner, Set()).add(figure.firm)
  }

  firms_by_owner
    .map((owner, firms) => Group { owner, firms: firms.keys() })
    .filter(group => group.firms.any(firm => firm != group.owner))
}

pub fn Case.segments_in_no_market(self) -> List<Text> {
  segments = Set.of(@figures.map(figure => figure.segment) + @tails.map(tail => tail.segment))
  segments.keys().filter(segment => not @markets.any(market => market.segments.has(segment)))
}

pub data Invalid { message: Text }

type Name = Text where not key_of(it).is_empty(), "can't be blank"
type Sales = Amount where not it.units.negative, "can't be negative"
type Limit = Amount where it.units.sign() > 0, "must be above 0"
type Points = Amount where is_points(it), "must be from 0 to 10000"

fn is_points(amount: Amount) -> Bool {
  not amount.units.negative and not amount.fraction().is_above(Fraction.of_int(monopoly))
}

data File {
  sales: List<SalesEntry>,
  others: List<OthersEntry> = [],
  groups: List<GroupEntry> = [],
  merger: List<Name>,
  markets: List<MarketEntry>,
  thresholds: List<ThresholdEntry>,
}
  where not markets.is_empty(), "needs at least one market",
    not thresholds.is_empty(), "needs at least one threshold"

data SalesEntry { firm: Name, segment: Name, value: Sales?, low: Sales?, high: Sales? }

data OthersEntry {
  segment: Name,
  value: Sales?,
  low: Sales?,
  high: Sales?,
  each_at_most: Limit,
  one_at_least: Sales?,
}

data GroupEntry { owner: Name, firms: List<Name> } where not firms.is_empty(), "needs a firm"
data MarketEntry { name: Name, segments: List<Name> }

data ThresholdEntry { concentration_above: Points?, increase_above: Points? }
  where concentration_above is not none or increase_above is not none, "needs a limit"

File is Json

pub fn read(source: [u8]) -> Case {
  claim if succeeds {
    has_no_repeats(result.figures) and has_one_per_segment(result.tails)
  }

  file = json.decode_strict<File>(source) catch e { fail Invalid { message: "{e}" } }

  var firms = Names { kind: "firm" }, segments = Names { kind: "segment" }
  for entry in file.sales {
    _ = firms.add(entry.firm)
    _ = segments.add(entry.segment)
  }

  for entry in file.others { _ = segments.add(entry.segment) }

  // Only a name that owns another can do without sales of its own.
  for group in file.groups {
    if group.firms.any(firm => key_of(firm) != key_of(group.owner)) { _ = firms.add(group.owner) }
  }

  ownership = read_groups(file.groups, firms)
  places = places_for(file)
  figures = read_figures(file.sales, places, firms, segments, ownership)
  tails = read_tails(file.others, places, segments)
  Case {
    figures,
    tails,
    places,
    merging: read_merger(file.merger, firms, ownership),
    markets: read_markets(file.markets, segments, figures, tails),
    thresholds: file.thresholds.map(entry => Threshold {
      concentration_above: entry.concentration_above,
      increase_above: entry.increase_above,
    }),
  }
}

// Two names are the same if they differ only in case, in spaces, in characters that can't be seen,
// or in the form of an apostrophe or a dash, all of which change when a name is typed or pasted.
fn key_of(name: Str) -> Text {
  var kept = ""
  for character in name.chars {
    if is_ignored(character) { continue }
    kept.push_char(match character {
      '\u{2018}' | '\u{2019}' => '\''
      '\u{2010}'..='\u{2015}' => '-'
      else => character
    })
  }

  unicode.name_key(kept)
}

fn is_ignored(character: Char) -> Bool {
  character.is_space()
    or unicode.category(character) is :control
    or unicode.is_default_ignorable(character)
}

// Gives each name the spelling that it first had, so that "ACME " can't pass for a second firm.
type Names { kind: Text, spellings: Map<Text, Text> = Map() }

// Returns true if the name is new.
fn Names.add(edit self, name: Str) -> Bool {
  key = key_of(name)
  if @spellings.has(key) { return false }
  @spellings[key] = unicode.trim(name)
  true
}

fn Names.find(self, name: Str, place: Str) -> Text {
  @spellings.get(key_of(name))
    else fail Invalid { message: "{place}: the {@kind} \"{name}\" has no sales listed" }
}

fn read_groups(groups: [GroupEntry], firms: Names) -> Ownership {
  var holdings = Set<Holding>()
  for group in groups {
    owner = firms.find(group.owner, "groups")
    for name in group.firms {
      firm = firms.find(name, "the group \"{owner}\"")
      if firm != owner { holdings.add(Holding { owner, firm }) }
    }
  }

  Ownership.of(holdings.keys()) catch e {
    fail Invalid {
      message: match e {
        :two_owners(firm) => "groups: \"{firm}\" has two owners"
        :owns_itself(firm) => "groups: \"{firm}\" owns itself through other firms"
      },
    }
  }
}

// This is one more than any figure has, so that a tenth of any range is a whole number of units.
fn places_for(file: File) -> Size {
  var most: Size = 0
  for entry in file.sales {
    for given in [entry.value, entry.low, entry.high] {
      if given is some(amount) { most = max(most, amount.places) }
    }
  }

  for entry in file.others {
    for given in [
      entry.value,
      entry.low,
      entry.high,
      some(entry.each_at_most),
      entry.one_at_least,
    ] {
      if given is some(amount) { most = max(most, amount.places) }
    }
  }

  most + 1
}

fn read_figures(
  entries: [SalesEntry],
  places: Size,
  firms: Names,
  segments: Names,
  ownership: Ownership,
) -> List<Figure> {
  // Each entry gives one figure, which has its firm and segment, and that firm's ultimate owner.
  claim if succeeds {
    result.size == entries.size and every i, figure in result {
      figure.firm == firms.find(entries[i].firm, "sales")
        and figure.segment == segments.find(entries[i].segment, "sales")
        and figure.owner == ownership.owner_of(figure.firm)
    }
  }

  claim if succeeds { has_no_repeats(result) }

  var figures = List<Figure>(), seen = Set<(Text, Text)>()
  for entry in entries {
    invariant every figure in figures { seen.has((figure.firm, figure.segment)) }

    firm = firms.find(entry.firm, "sales")
    segment = segments.find(entry.segment, "sales")
    place = "sales of \"{firm}\" in \"{segment}\""
    if seen.has((firm, segment)) { fail Invalid { message: "{place}: they're listed twice" } }
    seen.add((firm, segment))

    sales = read_range(entry.value, entry.low, entry.high, places, place)
    figures.push(Figure { firm, owner: ownership.owner_of(firm), segment, sales })
  }

  figures
}

// No firm has two figures for one segment.
spec fn has_no_repeats(figures: [Figure]) -> Bool {
  every j in 0..figures.size {
    every i in 0..j {
      figures[i].firm != figures[j].firm or figures[i].segment != figures[j].segment
    }
  }
}

fn read_tails(entries: [OthersEntry], places: Size, segments: Names) -> List<Tail> {
  // Each entry gives one tail, in its own segment.
  claim if succeeds {
    result.size == entries.size
      and every i, tail in result { tail.segment == segments.find(entries[i].segment, "others") }
  }

  claim if succeeds { has_one_per_segment(result) }

  var tails = List<Tail>(), seen = Set<Text>()
  for entry in entries {
    invariant every tail in tails { seen.has(tail.segment) }

    segment = segments.find(entry.segment, "others")
    place = "sales of the others in \"{segment}\""
    if seen.has(segment) { fail Invalid { message: "{place}: they're listed twice" } }
    seen.add(segment)

    tails.push(read_tail(entry, segment, places, place))
  }

  tails
}

fn read_tail(entry: OthersEntry, segment: Str, places: Size, place: Str) -> Tail {
  total = read_range(entry.value, entry.low, entry.high, places, place)
  each_at_most = entry.each_at_most.units_at(places)
  one_at_least = entry.one_at_least?.units_at(places) else Integer.from_int(0)
  if one_at_least.compare(each_at_most) > 0 {
    fail Invalid { message: "{place}: one_at_least is above each_at_most" }
  }

  if one_at_least.compare(total.high) > 0 {
    fail Invalid { message: "{place}: one_at_least is above the most that they sell in all" }
  }

  Tail { segment, total: total.at_least(one_at_least), each_at_most, one_at_least }
}

spec fn has_one_per_segment(tails: [Tail]) -> Bool {
  every j in 0..tails.size {
    every i in 0..j { tails[i].segment != tails[j].segment }
  }
}

fn read_range(exact: Sales?, from: Sales?, to: Sales?, places: Size, place: Str) -> Range {
  (low, high) = match (exact, from, to) {
    (some(value), none, none) => (value.units_at(places), value.units_at(places))
    (none, some(least), some(most)) => (least.units_at(places), most.units_at(places))
    else => fail Invalid { message: "{place}: give either a value, or a low and a high" }
  }

  if low.compare(high) > 0 {
    fail Invalid { message: "{place}: the low is above the high" }
  }

  Range { low, high }
}

fn read_merger(names: [Name], firms: Names, ownership: Ownership) -> Set<Text> {
  // Naming a firm brings in its ultimate owner, and nobody else merges.
  claim if succeeds {
    every owner: Text {
      result.has(owner)
        == any name in names { ownership.owner_of(firms.find(name, "merger")) == owner }
    }
  }

  parties = names.map(name => firms.find(name, "merger"))
  if Set.of(parties).size < 2 {
    fail Invalid { message: "merger: name at least two different firms" }
  }

  Set.of(parties.map(party => ownership.owner_of(party)))
}

fn read_markets(
  entries: [MarketEntry],
  segments: Names,
  figures: [Figure],
  tails: [Tail],
) -> List<Market> {
  var markets = List<Market>(), names = Names { kind: "market" }
  for entry in entries {
    name = unicode.trim(entry.name)
    place = "the market \"{name}\""
    if not names.add(name) { fail Invalid { message: "{place}: it's defined twice" } }

    market = Market {
      name,
      segments: Set.of(entry.segments.map(each => segments.find(each, place))),
    }

    has_sales = figures.any(figure => market.includes(figure) and not figure.sales.high.is_zero())
      or market.tails(tails).any(tail => not tail.total.high.is_zero())
    if not has_sales {
      fail Invalid { message: "{place}: it has no sales, so it has no shares" }
    }

    markets.push(market)
  }

  markets
}
