{
  "name": "Skerry",
  "vehicle_types": [
    {"name": "coach", "length_m": 18, "check_in_seconds": {"fastest": 60, "typical": 90, "slowest": 200}},
    {"name": "truck", "length_m": 18, "check_in_seconds": {"fastest": 60, "typical": 90, "slowest": 200}}
  ],
  "traffic": [{"from": "07:00", "to": "08:40", "per_hour": 8, "mix": {"coach": 1, "truck": 1}}],
  "ferries": [
    {"name": "Tern", "departs": ["09:00"], "deck": [{"length_m": 220}]},
    {"name": "Wren", "departs": ["11:00"], "deck": [{"length_m": 400, "takes": ["coach"]}]}
  ],
  "cutoff_minutes": 10,
  "layouts": [
    {"name": "coaches first", "booths": 3, "approach_m": 200, "lanes": [{"length_m": 400, "takes": ["coach"]}, {"length_m": 400, "takes": ["truck"]}], "loading": "lane_by_lane"},
    {"name": "trucks first", "booths": 3, "approach_m": 200, "lanes": [{"length_m": 400, "takes": ["truck"]}, {"length_m": 400, "takes": ["coach"]}], "loading": "lane_by_lane"}
  ]
}
