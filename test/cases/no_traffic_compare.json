{
  "name": "Otter Bay",
  "vehicle_types": [
    {"name": "car", "length_m": 5, "check_in_seconds": {"fastest": 20, "typical": 40, "slowest": 90}},
    {"name": "truck", "length_m": 17.5, "check_in_seconds": {"fastest": 60, "typical": 110, "slowest": 240}}
  ],
  "traffic": [{"from": "07:00", "to": "09:55", "per_hour": 0, "mix": {"car": 9, "truck": 1}}],
  "ferries": [{"name": "Tern", "departs": ["00:30", "10:00"], "loading_minutes": 5, "deck": [{"length_m": 150}, {"length_m": 150}]}],
  "cutoff_minutes": 5,
  "layouts": [
    {"name": "today", "booths": 1, "approach_m": 20, "lanes": [{"length_m": 35, "takes": ["truck"]}, {"length_m": 150, "takes": ["car"]}]},
    {"name": "long approach", "booths": 1, "approach_m": 300, "lanes": [{"length_m": 35, "takes": ["truck"]}, {"length_m": 150, "takes": ["car"]}]}
  ]
}
