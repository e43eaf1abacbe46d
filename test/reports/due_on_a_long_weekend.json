{
  "hangar": {"bays": 1, "inspection_days": 1, "closed_weekdays": ["sunday", "saturday"], "closed_dates": ["2027-01-18", "2027-01-17", "2027-01-18"]},
  "aircraft": [
    {"registration": "ET-AAA", "logged_minutes": 11850, "limit_minutes": 12000, "interval_minutes": 6000}
  ],
  "lessons": [
    {"id": "fri-1", "date": "2027-01-15", "start": "08:00", "minutes": 60},
    {"id": "fri-2", "date": "2027-01-15", "start": "10:00", "minutes": 60},
    {"id": "sat-short", "date": "2027-01-16", "start": "08:00", "minutes": 30},
    {"id": "wed", "date": "2027-01-20", "start": "08:00", "minutes": 60}
  ]
}
