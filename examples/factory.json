{
  "time_zone": "Asia/Taipei",
  "shift_changes": ["06:00", "14:00", "22:00"],
  "contact_timeout_seconds": 30,
  "stations": [
    {"name": "stocker", "exits": ["robot"]},
    {"name": "robot", "exits": ["etch", "wash"], "area": "transport"},
    {"name": "etch", "exits": ["robot"], "area": "wet"},
    {"name": "wash", "area": "wet"}
  ]
}
