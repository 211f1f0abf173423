{
  "name": "Holm",
  "vehicle_types": [
    {"name": "car", "length_m": 5, "check_in_seconds": {"fastest": 10, "typical": 20, "slowest": 60}},
    {"name": "truck", "length_m": 18, "check_in_seconds": {"fastest": 200, "typical": 300, "slowest": 400}}
  ],
  "traffic": [
    {"from": "08:43", "to": "08:45", "per_hour": 30, "mix": {"truck": 1}},
    {"from": "08:45", "to": "08:48", "per_hour": 30, "mix": {"car": 1}}
  ],
  "ferries": [
    {"name": "Tern", "departs": ["09:00"], "deck": [{"length_m": 20}]},
    {"name": "Wren", "departs": ["09:30"], "deck": [{"length_m": 200}]}
  ],
  "cutoff_minutes": 15,
  "layouts": [
    {"name": "one lane", "booths": 3, "approach_m": 200, "lanes": [{"length_m": 200}], "loading": "first_come"},
    {"name": "two lanes", "booths": 3, "approach_m": 200, "lanes": [{"length_m": 300, "takes": ["car"]}, {"length_m": 300, "takes": ["truck"]}], "loading": "first_come"}
  ]
}
