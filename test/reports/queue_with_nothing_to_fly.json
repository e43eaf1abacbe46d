{
  "hangar": {"bays": 1, "inspection_days": 4},
  "aircraft": [
    {"registration": "ET-AAA",
     "logged_minutes": 6010, "limit_minutes": 6000, "interval_minutes": 6000},
    {"registration": "ET-AAB", "equipment": ["ifr"],
     "logged_minutes": 5980, "limit_minutes": 6000, "interval_minutes": 6000}
  ],
  "lessons": [
    {"id": "ifr-1", "date": "2027-01-11", "start": "08:00", "minutes": 60, "needs": ["ifr"]},
    {"id": "check-1", "date": "2027-01-15", "start": "08:00", "minutes": 60, "needs": ["ifr"], "priority": true}
  ]
}
