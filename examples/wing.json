{
  "rooms": [
    {"name": "Corridor", "supply": 400, "exhaust": 0},
    {"name": "Chemistry", "supply": 300, "exhaust": 150},
    {"name": "Biology", "supply": 200, "exhaust": 220},
    {"name": "Store", "supply": 20, "exhaust": 30}
  ],
  "hoods": [
    {"name": "FH-1", "room": "Chemistry", "open_flow": 200, "closed_flow": 60},
    {"name": "FH-2", "room": "Chemistry", "open_flow": 200, "closed_flow": 60},
    {"name": "FH-3", "room": "Biology", "open_flow": 150, "closed_flow": 40}
  ],
  "doors": [
    {"name": "Entrance", "from": "outside", "to": {"room": "Corridor"}, "leakage": 50, "is_required": false},
    {"name": "D-101", "from": {"room": "Corridor"}, "to": {"room": "Chemistry"}, "leakage": 20, "is_required": true},
    {"name": "D-102", "from": {"room": "Corridor"}, "to": {"room": "Biology"}, "leakage": 12.5, "is_required": true}
  ],
  "cases": [
    {"name": "All closed", "other_hoods": "closed"},
    {"name": "All open", "other_hoods": "open"},
    {"name": "FH-1 only", "other_hoods": "closed", "hoods": {"FH-1": "open"}}
  ]
}
