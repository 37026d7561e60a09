{
  "sales": [
    {"firm": "Alder", "segment": "milk", "value": 120},
    {"firm": "Alder Farms", "segment": "milk", "value": 30},
    {"firm": "Birch", "segment": "milk", "value": 110},
    {"firm": "Cedar", "segment": "milk", "low": 180, "high": 220},
    {"firm": "Dunmore", "segment": "milk", "value": 140},
    {"firm": "Birch", "segment": "oat drinks", "low": 10, "high": 20},
    {"firm": "Elm", "segment": "oat drinks", "low": 40, "high": 400},
    {"firm": "Fenwick", "segment": "oat drinks", "low": 90, "high": 130},
    {"firm": "Glen", "segment": "juice", "low": 300, "high": 380},
    {"firm": "Holly", "segment": "juice", "value": 310.5},
    {"firm": "Ivy", "segment": "juice", "value": 290}
  ],
  "groups": [{"owner": "Alder", "firms": ["Alder Farms"]}],
  "merger": ["Alder", "Birch"],
  "markets": [
    {"name": "Milk", "segments": ["milk"]},
    {"name": "Milk and substitutes", "segments": ["milk", "oat drinks"]},
    {"name": "Chilled drinks", "segments": ["milk", "oat drinks", "juice"]}
  ],
  "thresholds": [{"concentration_above": 2300, "increase_above": 100}]
}
