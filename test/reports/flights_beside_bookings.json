{
  "hangar": {"bays": 0, "inspection_days": 2},
  "aircraft": [
    {"registration": "ET-AAA", "logged_minutes": 9000, "limit_minutes": 12000, "interval_minutes": 6000, "bookings": [{"from": "2027-01-14", "back_on": "2027-01-15", "needs_bay": false}, {"from": "2027-01-04", "back_on": "2027-01-11"}, {"from": "2027-01-12", "back_on": "2027-01-13", "needs_bay": false}]}
  ],
  "lessons": [
    {"id": "lands-at-midnight", "date": "2027-01-11", "start": "23:00", "minutes": 60},
    {"id": "away", "date": "2027-01-12", "start": "08:00", "minutes": 60},
    {"id": "just-back", "date": "2027-01-13", "start": "00:00", "minutes": 60},
    {"id": "a-minute-over", "date": "2027-01-13", "start": "23:00", "minutes": 61},
    {"id": "fri", "date": "2027-01-15", "start": "08:00", "minutes": 60}
  ]
}
