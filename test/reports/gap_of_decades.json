{
  "hangar": {"bays": 1, "inspection_days": 2},
  "aircraft": [
    {"registration": "ET-AAA", "equipment": ["ifr"], "logged_minutes": 5990, "limit_minutes": 6000, "interval_minutes": 6000},
    {"registration": "ET-AAB", "equipment": ["spin"], "logged_minutes": 6000, "limit_minutes": 6000, "interval_minutes": 6000}
  ],
  "lessons": [
    {"id": "ifr-1", "date": "2027-01-11", "start": "08:00", "minutes": 60, "needs": ["ifr"]},
    {"id": "ifr-2", "date": "2072-01-11", "start": "08:00", "minutes": 60, "needs": ["ifr"]},
    {"id": "spin-1", "date": "2072-01-11", "start": "08:00", "minutes": 60, "needs": ["spin"]}
  ]
}
