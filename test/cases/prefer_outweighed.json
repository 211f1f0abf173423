{
  "name": "Skerry",
  "vehicle_types": [
    {"name": "car", "length_m": 5, "check_in_seconds": {"fastest": 10, "typical": 20, "slowest": 60}},
    {"name": "truck", "length_m": 18, "check_in_seconds": {"fastest": 60, "typical": 90, "slowest": 200}}
  ],
  "traffic": [{"from": "07:00", "to": "08:40", "per_hour": 20, "mix": {"car": 4, "truck": 1}}],
  "ferries": [
    {"name": "Tern", "departs": ["09:00"], "deck": [{"length_m": 220}]},
    {"name": "Wren", "departs": ["11:00"], "deck": [{"length_m": 300, "takes": ["car"]}]}
  ],
  "cutoff_minutes": 10,
  "layouts": [
    {"name": "cars first", "booths": 3, "approach_m": 200, "lanes": [{"length_m": 300, "takes": ["car"]}, {"length_m": 300, "takes": ["truck"]}], "loading": "lane_by_lane"},
    {"name": "trucks first", "booths": 3, "approach_m": 200, "lanes": [{"length_m": 300, "takes": ["car"]}, {"length_m": 300, "takes": ["truck"]}], "loading": "longest_first"},
    {"name": "no approach", "booths": 1, "approach_m": 0, "lanes": [{"length_m": 300, "takes": ["car"]}, {"length_m": 300, "takes": ["truck"]}], "loading": "longest_first"}
  ]
}
