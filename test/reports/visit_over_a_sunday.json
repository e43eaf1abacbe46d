{
  "hangar": {"bays": 1, "inspection_days": 2, "closed_weekdays": ["sunday"]},
  "aircraft": [
    {"registration": "ET-AAA", "logged_minutes": 11880, "limit_minutes": 12000, "interval_minutes": 6000}
  ],
  "lessons": [
    {"id": "fri-1", "date": "2027-01-15", "start": "08:00", "minutes": 60},
    {"id": "fri-2", "date": "2027-01-15", "start": "10:00", "minutes": 60},
    {"id": "mon", "date": "2027-01-18", "start": "08:00", "minutes": 60},
    {"id": "tue", "date": "2027-01-19", "start": "08:00", "minutes": 60}
  ]
}
