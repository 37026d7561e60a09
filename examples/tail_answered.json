{
  "sales": [
    {"firm": "Alder", "segment": "milk", "value": 20},
    {"firm": "Birch", "segment": "milk", "value": 10},
    {"firm": "Cedar", "segment": "milk", "value": 25}
  ],
  "others": [{"segment": "milk", "value": 45, "each_at_most": 20, "one_at_least": 18}],
  "merger": ["Alder", "Birch"],
  "markets": [{"name": "Milk", "segments": ["milk"]}],
  "thresholds": [{"concentration_above": 1800, "increase_above": 100}]
}
