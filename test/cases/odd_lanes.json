{
  "name": "Voe",
  "vehicle_types": [
    {"name": "car", "length_m": 5, "check_in_seconds": {"fastest": 10, "typical": 20, "slowest": 60}},
    {"name": "van", "length_m": 7.25, "check_in_seconds": {"fastest": 20, "typical": 40, "slowest": 90}},
    {"name": "truck", "length_m": 18, "check_in_seconds": {"fastest": 60, "typical": 90, "slowest": 200}},
    {"name": "coach", "length_m": 13, "check_in_seconds": {"fastest": 60, "typical": 120, "slowest": 240}}
  ],
  "traffic": [
    {"from": "22:00", "to": "24:15", "per_hour": 26, "mix": {"car": 6, "van": 2, "truck": 1}}
  ],
  "daily_swing_percent": 30,
  "ferries": [
    {"name": "Skua", "departs": ["24:30", "22:45"], "loading_minutes": 5, "deck": [{"length_m": 70}, {"length_m": 60, "takes": ["van", "car"]}]},
    {"name": "Dunlin", "departs": ["23:30"], "deck": [{"length_m": 120, "takes": ["car", "van"]}]}
  ],
  "cutoff_minutes": 5,
  "layouts": [
    {"name": "old", "booths": 1, "approach_m": 30, "lanes": [{"length_m": 90}]},
    {"name": "new", "booths": 2, "approach_m": 30, "lanes": [{"length_m": 40, "takes": ["truck", "coach"]}, {"length_m": 62.5, "takes": ["van", "car"]}, {"length_m": 6}, {"length_m": 50, "takes": []}], "loading": "longest_first"},
    {"name": "wide", "booths": 2, "approach_m": 30, "lanes": [{"length_m": 60, "takes": ["truck"]}, {"length_m": 200, "takes": ["car", "van"]}], "loading": "lane_by_lane"}
  ]
}
