// Writes case files for the tests. Nothing is checked here, so a test can write one that's refused.
import json { Json }

// Unless a test says otherwise, Alder and Birch merge in a market for milk.
pub data CaseFile {
  sales: List<Sales>,
  others: List<Others>? = none,
  groups: List<Group>? = none,
  merger: List<Text> = ["Alder", "Birch"],
  markets: List<Market> = [Market { name: "Milk", segments: ["milk"] }],
  thresholds: List<Threshold> = [Threshold { concentration_above: 1800, increase_above: 100 }],
}

pub data Sales {
  firm: Text,
  segment: Text,
  value: F64? = none,
  low: F64? = none,
  high: F64? = none,
}

pub data Others {
  segment: Text,
  value: F64? = none,
  low: F64? = none,
  high: F64? = none,
  each_at_most: F64,
  one_at_least: F64? = none,
}

pub data Group { owner: Text, firms: List<Text> }
pub data Market { name: Text, segments: List<Text> }
pub data Threshold { concentration_above: F64? = none, increase_above: F64? = none }

CaseFile is Json

// A key that's none is left out, and a number has just the digits that the test gave it.
pub fn CaseFile.text(self) -> Text { json.encode(self) }

pub fn sells(firm: Str, segment: Str, value: F64) -> Sales { Sales { firm, segment, value } }

pub fn sells_between(firm: Str, segment: Str, low: F64, high: F64) -> Sales {
  Sales { firm, segment, low, high }
}
