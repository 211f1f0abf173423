{
  "name": "Gannet Sound",
  "vehicle_types": [
    {"name": "car", "length_m": 5, "check_in_seconds": {"fastest": 15, "typical": 30, "slowest": 80}},
    {"name": "camper", "length_m": 8.5, "check_in_seconds": {"fastest": 25, "typical": 45, "slowest": 120}},
    {"name": "truck", "length_m": 17.5, "check_in_seconds": {"fastest": 60, "typical": 110, "slowest": 240}}
  ],
  "traffic": [
    {"from": "06:00", "to": "19:15", "per_hour": 34, "mix": {"car": 81, "camper": 10, "truck": 9}},
    {"from": "07:00", "to": "10:00", "per_hour": 2, "mix": {"truck": 1}},
    {"from": "16:00", "to": "17:45", "per_hour": 18, "mix": {"car": 9, "camper": 1}}
  ],
  "daily_swing_percent": 20,
  "ferries": [
    {"name": "Puffin", "departs": ["07:30", "10:30", "13:30", "16:30", "19:30"], "loading_minutes": 10, "deck": [{"length_m": 105}, {"length_m": 105}, {"length_m": 95, "takes": ["car", "camper"]}, {"length_m": 95, "takes": ["car", "camper"]}, {"length_m": 80, "takes": ["car"]}, {"length_m": 80, "takes": ["car"]}]},
    {"name": "Shearwater", "departs": ["09:00", "12:00", "15:00", "18:00"], "loading_minutes": 10, "deck": [{"length_m": 90}, {"length_m": 90}, {"length_m": 85, "takes": ["car", "camper"]}, {"length_m": 85, "takes": ["car", "camper"]}, {"length_m": 80, "takes": ["car"]}, {"length_m": 80, "takes": ["car"]}]}
  ],
  "cutoff_minutes": 10,
  "layouts": [
    {"name": "today", "booths": 2, "approach_m": 5000, "loading": "first_come", "lanes": [{"length_m": 90, "takes": ["truck"]}, {"length_m": 90, "takes": ["car", "camper"]}, {"length_m": 90, "takes": ["car", "camper"]}, {"length_m": 90, "takes": ["car", "camper"]}, {"length_m": 90, "takes": ["car", "camper"]}, {"length_m": 90, "takes": ["car", "camper"]}, {"length_m": 90, "takes": ["car", "camper"]}]},
    {"name": "two truck lanes", "booths": 2, "approach_m": 60, "loading": "first_come", "lanes": [{"length_m": 90, "takes": ["truck"]}, {"length_m": 90, "takes": ["truck"]}, {"length_m": 90, "takes": ["car", "camper"]}, {"length_m": 90, "takes": ["car", "camper"]}, {"length_m": 90, "takes": ["car", "camper"]}, {"length_m": 90, "takes": ["car", "camper"]}, {"length_m": 90, "takes": ["car", "camper"]}]},
    {"name": "extra booth", "booths": 3, "approach_m": 60, "loading": "first_come", "lanes": [{"length_m": 90, "takes": ["truck"]}, {"length_m": 90, "takes": ["car", "camper"]}, {"length_m": 90, "takes": ["car", "camper"]}, {"length_m": 90, "takes": ["car", "camper"]}, {"length_m": 90, "takes": ["car", "camper"]}, {"length_m": 90, "takes": ["car", "camper"]}, {"length_m": 90, "takes": ["car", "camper"]}]}
  ]
}
