{
  "hangar": {"bays": 1, "inspection_days": 2},
  "aircraft": [
    {"registration": "ET-AAA", "logged_minutes": 6030, "limit_minutes": 6000, "interval_minutes": 6000}
  ],
  "lessons": []
}
