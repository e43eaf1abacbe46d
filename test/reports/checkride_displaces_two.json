{
  "hangar": {"bays": 1, "inspection_days": 2},
  "aircraft": [
    {"registration": "ET-AAA", "equipment": ["ifr"],
     "logged_minutes": 12000, "limit_minutes": 18000, "interval_minutes": 6000},
    {"registration": "ET-AAB",
     "logged_minutes": 15000, "limit_minutes": 21000, "interval_minutes": 6000}
  ],
  "lessons": [
    {"id": "nav-1", "date": "2027-01-11", "start": "08:00", "minutes": 60, "needs": ["ifr"]},
    {"id": "check-1", "date": "2027-01-11", "start": "08:30", "minutes": 120, "needs": ["ifr"],
     "priority": true},
    {"id": "nav-2", "date": "2027-01-11", "start": "09:30", "minutes": 60, "needs": ["ifr"]},
    {"id": "circuits-1", "date": "2027-01-12", "start": "08:00", "minutes": 60},
    {"id": "nav-3", "date": "2027-01-12", "start": "08:00", "minutes": 60, "needs": ["ifr"]},
    {"id": "circuits-2", "date": "2027-01-12", "start": "10:00", "minutes": 60},
    {"id": "nav-4", "date": "2027-01-12", "start": "10:00", "minutes": 60, "needs": ["ifr"]}
  ]
}
