{
  "name": "Geo",
  "vehicle_types": [
    {"name": "car", "length_m": 5, "check_in_seconds": {"fastest": 10, "typical": 20, "slowest": 60}}
  ],
  "traffic": [
    {"from": "07:00", "to": "08:50", "per_hour": 40, "mix": {"car": 1}}
  ],
  "ferries": [
    {"name": "Tern", "departs": ["08:00", "09:00"], "deck": [{"length_m": 410}]}
  ],
  "cutoff_minutes": 10,
  "layouts": [
    {"name": "small", "booths": 1, "approach_m": 500, "lanes": [{"length_m": 60}]},
    {"name": "large", "booths": 1, "approach_m": 500, "lanes": [{"length_m": 400}]}
  ]
}
