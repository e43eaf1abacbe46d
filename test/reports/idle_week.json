{
  "hangar": {"bays": 1, "inspection_days": 6},
  "aircraft": [
    {"registration": "ET-AAA",
     "logged_minutes": 5820, "limit_minutes": 6000, "interval_minutes": 6000}
  ],
  "lessons": [
    {"id": "nav-1", "date": "2027-01-16", "start": "08:00", "minutes": 60},
    {"id": "nav-2", "date": "2027-01-16", "start": "10:00", "minutes": 60},
    {"id": "nav-3", "date": "2027-01-23", "start": "08:00", "minutes": 60},
    {"id": "nav-4", "date": "2027-01-23", "start": "10:00", "minutes": 60}
  ]
}
