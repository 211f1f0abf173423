{
  "name": "Cove",
  "vehicle_types": [
    {"name": "car", "length_m": 5, "check_in_seconds": {"fastest": 10, "typical": 20, "slowest": 60}},
    {"name": "truck", "length_m": 18, "check_in_seconds": {"fastest": 60, "typical": 90, "slowest": 200}}
  ],
  "traffic": [{"from": "07:00", "to": "08:50", "per_hour": 20, "mix": {"car": 3, "truck": 1}}],
  "ferries": [{"name": "Tern", "deck": [{"length_m": 300}], "departs": ["09:00", "08:00"]}],
  "cutoff_minutes": 10,
  "layouts": [
    {"name": "old", "booths": 1, "approach_m": 20, "lanes": [{"length_m": 150, "takes": ["car"]}, {"length_m": 60, "takes": ["truck"]}]},
    {"name": "new", "booths": 1, "approach_m": 20, "lanes": [{"length_m": 210}], "loading": "longest_first"}
  ]
}
