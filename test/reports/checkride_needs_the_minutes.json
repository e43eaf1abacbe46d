{
  "hangar": {"bays": 1, "inspection_days": 2},
  "aircraft": [
    {"registration": "ET-AAA",
     "logged_minutes": 12000, "limit_minutes": 12100, "interval_minutes": 6000}
  ],
  "lessons": [
    {"id": "circuits-1", "date": "2027-01-11", "start": "08:00", "minutes": 60, "priority": false},
    {"id": "check-1", "date": "2027-01-11", "start": "14:00", "minutes": 90, "priority": true}
  ]
}
