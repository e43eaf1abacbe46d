{
  "hangar": {"bays": 0, "inspection_days": 2},
  "aircraft": [
    {"registration": "ET-AAA",
     "logged_minutes": 5800, "limit_minutes": 6000, "interval_minutes": 6000}
  ],
  "lessons": [
    {"id": "nav-1", "date": "2027-01-11", "start": "07:30", "minutes": 60},
    {"id": "check-1", "date": "2027-01-11", "start": "10:00", "minutes": 120, "priority": true},
    {"id": "check-2", "date": "2027-01-11", "start": "10:00", "minutes": 60, "priority": true},
    {"id": "check-3", "date": "2027-01-11", "start": "11:30", "minutes": 90, "priority": true}
  ]
}
