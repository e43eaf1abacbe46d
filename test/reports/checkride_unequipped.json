{
  "hangar": {"bays": 1, "inspection_days": 2},
  "aircraft": [
    {"registration": "ET-AAA", "equipment": ["ifr"],
     "logged_minutes": 12000, "limit_minutes": 18000, "interval_minutes": 6000},
    {"registration": "ET-AAB",
     "logged_minutes": 12600, "limit_minutes": 18600, "interval_minutes": 6000}
  ],
  "lessons": [
    {"id": "check-1", "date": "2027-01-11", "start": "08:00", "minutes": 60, "priority": true},
    {"id": "nav-1", "date": "2027-01-11", "start": "08:00", "minutes": 60, "needs": ["ifr"]},
    {"id": "check-2", "date": "2027-01-11", "start": "19:00", "minutes": 60, "needs": ["night"],
     "priority": true}
  ]
}
