{
  "name": "Skerry",
  "vehicle_types": [
    {"name": "car", "length_m": 5, "check_in_seconds": {"fastest": 10, "typical": 20, "slowest": 60}},
    {"name": "truck", "length_m": 18, "check_in_seconds": {"fastest": 60, "typical": 90, "slowest": 200}}
  ],
  "traffic": [
    {"from": "07:00", "to": "09:50", "per_hour": 20, "mix": {"car": 4, "truck": 1}}
  ],
  "ferries": [
    {"name": "Tern", "departs": ["08:00", "09:00", "10:00"], "loading_minutes": 10, "deck": [{"length_m": 150}]},
    {"name": "Wren", "departs": ["11:00"], "loading_minutes": 30, "deck": [{"length_m": 600}]}
  ],
  "cutoff_minutes": 10,
  "layouts": [
    {"name": "long lane", "booths": 8, "approach_m": 1000, "lanes": [{"length_m": 400}]},
    {"name": "short lane", "booths": 8, "approach_m": 1000, "lanes": [{"length_m": 30}]}
  ]
}
