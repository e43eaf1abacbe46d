{
  "hangar": {"bays": 1, "inspection_days": 2, "closed_weekdays": ["sunday"]},
  "aircraft": [
    {"registration": "ET-AAA", "logged_minutes": 11970, "limit_minutes": 12000, "interval_minutes": 6000, "bookings": [{"from": "2027-01-16", "back_on": "2027-01-18", "needs_bay": true}]}
  ],
  "lessons": [
    {"id": "sat", "date": "2027-01-16", "start": "08:00", "minutes": 60},
    {"id": "tue", "date": "2027-01-19", "start": "08:00", "minutes": 60},
    {"id": "wed", "date": "2027-01-20", "start": "08:00", "minutes": 60}
  ]
}
