{
  "name": "Calm",
  "vehicle_types": [
    {"name": "car", "length_m": 5, "check_in_seconds": {"fastest": 10, "typical": 20, "slowest": 60}}
  ],
  "traffic": [
    {"from": "07:00", "to": "07:30", "per_hour": 0, "mix": {"car": 1}}
  ],
  "ferries": [
    {"name": "Tern", "departs": ["08:00"], "deck": [{"length_m": 100}]},
    {"name": "Puffer", "departs": ["09:00"], "deck": []}
  ],
  "layouts": [
    {"name": "a", "booths": 1, "approach_m": 0, "lanes": [{"length_m": 50}]},
    {"name": "b", "booths": 2, "approach_m": 0, "lanes": [{"length_m": 50}]}
  ]
}
