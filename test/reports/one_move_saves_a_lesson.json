{
  "hangar": {"bays": 1, "inspection_days": 2},
  "aircraft": [
    {"registration": "ET-AAA", "equipment": ["ifr", "spin"],
     "logged_minutes": 0, "limit_minutes": 6000, "interval_minutes": 6000},
    {"registration": "ET-AAB", "equipment": ["spin"],
     "logged_minutes": 0, "limit_minutes": 6000, "interval_minutes": 6000},
    {"registration": "ET-AAC", "equipment": ["ifr", "night"],
     "logged_minutes": 0, "limit_minutes": 6000, "interval_minutes": 6000}
  ],
  "lessons": [
    {"id": "spin-1", "date": "2027-01-11", "start": "17:00", "minutes": 60, "needs": ["spin"]},
    {"id": "ifr-1", "date": "2027-01-11", "start": "17:00", "minutes": 60, "needs": ["ifr"]},
    {"id": "ifr-2", "date": "2027-01-11", "start": "17:30", "minutes": 90, "needs": ["ifr"]},
    {"id": "night-1", "date": "2027-01-11", "start": "18:30", "minutes": 60, "needs": ["night"]}
  ]
}
