{
  "title": "The river floods",
  "scenario": {
    "world": {
      "items": {
        "water": {"shelf_life": 7, "price": 1, "lead_time": 1},
        "salts": {"shelf_life": 9, "price": 2, "lead_time": 1},
        "tarp": {"shelf_life": 36, "price": 8, "lead_time": 2},
        "blanket": {"shelf_life": 36, "price": 4, "lead_time": 1}
      },
      "kits": {
        "family": {"water": 6, "tarp": 1, "blanket": 2},
        "cholera": {"water": 2, "salts": 4}
      },
      "depots": {
        "capital": "national",
        "north": "regional",
        "south": "regional",
        "upland": "district",
        "riverside": "district",
        "delta": "district"
      },
      "roads": {
        "north-highway": {"between": ["capital", "north"], "months": 1},
        "south-highway": {"between": ["capital", "south"], "months": 1},
        "hill-track": {"between": ["north", "upland"], "months": 0},
        "river-road": {"between": ["north", "riverside"], "months": 0},
        "causeway": {"between": ["south", "delta"], "months": 0},
        "ferry": {"between": ["riverside", "delta"], "months": 1}
      },
      "emergency_delay": 1
    },
    "budgets": {"capital": 3000},
    "stock": [
      {"depot": "capital", "item": "water", "quantity": 200, "good_through": 5},
      {"depot": "capital", "item": "water", "quantity": 300, "good_through": 9},
      {"depot": "capital", "item": "salts", "quantity": 200, "good_through": 10},
      {"depot": "capital", "item": "tarp", "quantity": 80, "good_through": 30},
      {"depot": "north", "item": "water", "quantity": 150, "good_through": 3},
      {"depot": "north", "item": "blanket", "quantity": 160, "good_through": 30},
      {"depot": "south", "item": "salts", "quantity": 120, "good_through": 6},
      {"depot": "south", "item": "tarp", "quantity": 20, "good_through": 30},
      {"depot": "upland", "item": "water", "quantity": 60, "good_through": 4},
      {"depot": "riverside", "item": "water", "quantity": 60, "good_through": 2},
      {"depot": "delta", "item": "salts", "quantity": 30, "good_through": 3},
      {"depot": "delta", "item": "blanket", "quantity": 20, "good_through": 30}
    ],
    "script": [
      {"needs": [
        {"depot": "upland", "supply": "water", "quantity": 40},
        {"depot": "riverside", "supply": "water", "quantity": 30},
        {"depot": "delta", "supply": "salts", "quantity": 20}
      ]},
      {"needs": [
        {"depot": "upland", "supply": "water", "quantity": 40},
        {"depot": "riverside", "supply": "water", "quantity": 30},
        {"depot": "delta", "supply": "salts", "quantity": 20}
      ]},
      {"needs": [
        {"depot": "upland", "supply": "water", "quantity": 40},
        {"depot": "riverside", "supply": "water", "quantity": 30},
        {"depot": "delta", "supply": "salts", "quantity": 20}
      ]},
      {"closed_roads": ["hill-track"], "needs": [
        {"depot": "upland", "supply": "water", "quantity": 40},
        {"depot": "riverside", "supply": "water", "quantity": 30},
        {"depot": "delta", "supply": "salts", "quantity": 20}
      ]},
      {"needs": [
        {"depot": "upland", "supply": "water", "quantity": 40},
        {"depot": "riverside", "supply": "water", "quantity": 30},
        {"depot": "delta", "supply": "salts", "quantity": 20}
      ]},
      {"needs": [
        {"depot": "upland", "supply": "water", "quantity": 40},
        {"depot": "riverside", "supply": "water", "quantity": 30},
        {"depot": "delta", "supply": "salts", "quantity": 20}
      ]},
      {"emergency": true, "needs": [
        {"depot": "riverside", "supply": "family", "quantity": 40},
        {"depot": "delta", "supply": "family", "quantity": 20},
        {"depot": "upland", "supply": "water", "quantity": 40}
      ]},
      {"emergency": true, "closed_roads": ["causeway"], "needs": [
        {"depot": "riverside", "supply": "family", "quantity": 30},
        {"depot": "delta", "supply": "family", "quantity": 30},
        {"depot": "delta", "supply": "cholera", "quantity": 30}
      ]},
      {"emergency": true, "closed_roads": ["causeway", "river-road"], "needs": [
        {"depot": "delta", "supply": "cholera", "quantity": 50},
        {"depot": "riverside", "supply": "cholera", "quantity": 20}
      ]},
      {"needs": [
        {"depot": "delta", "supply": "family", "quantity": 20},
        {"depot": "delta", "supply": "cholera", "quantity": 20},
        {"depot": "upland", "supply": "water", "quantity": 40}
      ]}
    ]
  }
}
