{
  "name": "Holm",
  "vehicle_types": [
    {"name": "car", "length_m": 5, "check_in_seconds": {"fastest": 10, "typical": 20, "slowest": 60}},
    {"name": "truck", "length_m": 18, "check_in_seconds": {"fastest": 60, "typical": 90, "slowest": 200}}
  ],
  "traffic": [
    {"from": "08:00", "to": "08:40", "per_hour": 24, "mix": {"car": 1}},
    {"from": "08:40", "to": "09:00", "per_hour": 12, "mix": {"truck": 1}}
  ],
  "ferries": [{"name": "Tern", "departs": ["09:00", "10:00"], "deck": [{"length_m": 130}]}],
  "cutoff_minutes": 20,
  "layouts": [
    {"name": "in order", "booths": 3, "approach_m": 200, "lanes": [{"length_m": 300, "takes": ["car"]}, {"length_m": 300, "takes": ["truck"]}], "loading": "first_come"},
    {"name": "long first", "booths": 3, "approach_m": 200, "lanes": [{"length_m": 300, "takes": ["car"]}, {"length_m": 300, "takes": ["truck"]}], "loading": "longest_first"},
    {"name": "truck lane first", "booths": 3, "approach_m": 200, "lanes": [{"length_m": 300, "takes": ["truck"]}, {"length_m": 300, "takes": ["car"]}], "loading": "lane_by_lane"}
  ]
}
