{
  "hangar": {"bays": 1, "inspection_days": 2, "closed_weekdays": ["sunday"]},
  "aircraft": [
    {"registration": "ET-AAA", "logged_minutes": 11990, "limit_minutes": 12000, "interval_minutes": 6000, "equipment": ["ifr"]},
    {"registration": "ET-AAB", "logged_minutes": 11980, "limit_minutes": 12000, "interval_minutes": 6000, "equipment": ["spin"]}
  ],
  "lessons": [
    {"id": "fri", "date": "2027-01-15", "start": "08:00", "minutes": 60, "needs": ["ifr"]},
    {"id": "sun", "date": "2027-01-17", "start": "08:00", "minutes": 60, "needs": ["ifr"]},
    {"id": "wed-ifr", "date": "2027-01-20", "start": "08:00", "minutes": 60, "needs": ["ifr"]},
    {"id": "wed-spin", "date": "2027-01-20", "start": "08:00", "minutes": 60, "needs": ["spin"]}
  ]
}
