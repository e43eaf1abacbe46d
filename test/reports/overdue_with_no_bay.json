{
  "hangar": {"bays": 0, "inspection_days": 2},
  "aircraft": [
    {"registration": "ET-AAA", "logged_minutes": 6030, "limit_minutes": 6000, "interval_minutes": 6000},
    {"registration": "ET-AAB", "logged_minutes": 5400, "limit_minutes": 6000, "interval_minutes": 6000}
  ],
  "lessons": [
    {"id": "nav-1", "date": "2027-01-11", "start": "08:00", "minutes": 60},
    {"id": "nav-2", "date": "2027-01-11", "start": "09:00", "minutes": 60},
    {"id": "nav-3", "date": "2027-01-14", "start": "08:00", "minutes": 90},
    {"id": "nav-4", "date": "2027-01-14", "start": "08:30", "minutes": 90, "priority": true}
  ]
}
