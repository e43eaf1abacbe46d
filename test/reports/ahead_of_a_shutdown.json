{
  "hangar": {"bays": 1, "inspection_days": 1, "closed_dates": ["2027-01-13", "2027-01-14", "2027-01-15"]},
  "aircraft": [
    {"registration": "ET-AAA", "logged_minutes": 11880, "limit_minutes": 12000, "interval_minutes": 6000}
  ],
  "lessons": [
    {"id": "mon", "date": "2027-01-11", "start": "08:00", "minutes": 60},
    {"id": "wed", "date": "2027-01-13", "start": "08:00", "minutes": 60},
    {"id": "thu", "date": "2027-01-14", "start": "08:00", "minutes": 60},
    {"id": "fri", "date": "2027-01-15", "start": "08:00", "minutes": 60}
  ]
}
