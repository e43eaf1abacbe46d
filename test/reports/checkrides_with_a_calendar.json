{
  "hangar": {"bays": 1, "inspection_days": 2, "closed_weekdays": ["sunday"]},
  "aircraft": [
    {"registration": "ET-AAA",
     "logged_minutes": 12000, "limit_minutes": 12000, "interval_minutes": 6000},
    {"registration": "ET-AAB", "bookings": [{"from": "2027-01-12", "back_on": "2027-01-13", "needs_bay": false}],
     "logged_minutes": 12600, "limit_minutes": 18600, "interval_minutes": 6000}
  ],
  "lessons": [
    {"id": "circuits-1", "date": "2027-01-11", "start": "08:00", "minutes": 60},
    {"id": "check-1", "date": "2027-01-11", "start": "08:30", "minutes": 90, "priority": true},
    {"id": "check-2", "date": "2027-01-12", "start": "08:00", "minutes": 60, "priority": true}
  ]
}
