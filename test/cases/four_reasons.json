{
  "name": "Ayre",
  "vehicle_types": [
    {"name": "car", "length_m": 5, "check_in_seconds": {"fastest": 30, "typical": 30, "slowest": 30}},
    {"name": "truck", "length_m": 18, "check_in_seconds": {"fastest": 60, "typical": 60, "slowest": 60}}
  ],
  "traffic": [
    {"from": "07:30", "to": "08:00", "per_hour": 24, "mix": {"car": 3, "truck": 1}}
  ],
  "ferries": [
    {"name": "Tern", "departs": ["08:00"], "deck": [{"length_m": 20, "takes": ["car"]}, {"length_m": 30}]},
    {"name": "Wren", "departs": ["08:30"], "deck": [{"length_m": 30}]}
  ],
  "layouts": [
    {"name": "shared", "booths": 1, "approach_m": 20, "lanes": [{"length_m": 60}]},
    {"name": "split", "booths": 1, "approach_m": 20, "lanes": [{"length_m": 10, "takes": ["car"]}, {"length_m": 18, "takes": ["truck"]}]}
  ]
}
