{
  "hangar": {"bays": 1, "inspection_days": 2},
  "aircraft": [
    {"registration": "ET-AAA", "logged_minutes": 12000, "limit_minutes": 12000, "interval_minutes": 6000, "equipment": ["ifr"]},
    {"registration": "ET-AAB", "logged_minutes": 6000, "limit_minutes": 12000, "interval_minutes": 6000, "bookings": [{"from": "2027-01-12", "back_on": "2027-01-14"}]}
  ],
  "lessons": [
    {"id": "mon", "date": "2027-01-11", "start": "08:00", "minutes": 60, "needs": ["ifr"]},
    {"id": "wed", "date": "2027-01-13", "start": "08:00", "minutes": 60, "needs": ["ifr"]},
    {"id": "sat", "date": "2027-01-16", "start": "08:00", "minutes": 60, "needs": ["ifr"]}
  ]
}
