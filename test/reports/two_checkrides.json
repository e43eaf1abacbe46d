{
  "hangar": {"bays": 1, "inspection_days": 2},
  "aircraft": [
    {"registration": "ET-AAA",
     "logged_minutes": 12000, "limit_minutes": 18000, "interval_minutes": 6000}
  ],
  "lessons": [
    {"id": "circuits-1", "date": "2027-01-11", "start": "07:30", "minutes": 60},
    {"id": "check-1", "date": "2027-01-11", "start": "08:00", "minutes": 60, "priority": true},
    {"id": "check-2", "date": "2027-01-11", "start": "09:00", "minutes": 60, "priority": true},
    {"id": "circuits-2", "date": "2027-01-11", "start": "10:00", "minutes": 60}
  ]
}
