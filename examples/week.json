{
  "hangar": {"bays": 1, "inspection_days": 2},
  "aircraft": [
    {"registration": "ET-AAA", "equipment": [],
     "logged_minutes": 11820, "limit_minutes": 12000, "interval_minutes": 6000},
    {"registration": "ET-AAB", "equipment": [],
     "logged_minutes": 11820, "limit_minutes": 12000, "interval_minutes": 6000},
    {"registration": "ET-AAC", "equipment": ["ifr"],
     "logged_minutes": 11820, "limit_minutes": 12000, "interval_minutes": 6000}
  ],
  "lessons": [
    {"id": "circuits-1", "date": "2027-01-11", "start": "07:00", "minutes": 60},
    {"id": "nav-1", "date": "2027-01-11", "start": "07:30", "minutes": 60, "needs": ["ifr"]},
    {"id": "circuits-2", "date": "2027-01-12", "start": "07:00", "minutes": 60},
    {"id": "nav-2", "date": "2027-01-12", "start": "07:30", "minutes": 60},
    {"id": "circuits-3", "date": "2027-01-13", "start": "07:00", "minutes": 60},
    {"id": "nav-3", "date": "2027-01-13", "start": "07:30", "minutes": 60},
    {"id": "circuits-4", "date": "2027-01-14", "start": "07:00", "minutes": 60},
    {"id": "nav-4", "date": "2027-01-14", "start": "07:30", "minutes": 60},
    {"id": "circuits-5", "date": "2027-01-15", "start": "07:00", "minutes": 60},
    {"id": "nav-5", "date": "2027-01-15", "start": "07:30", "minutes": 60},
    {"id": "circuits-6", "date": "2027-01-16", "start": "07:00", "minutes": 60},
    {"id": "nav-6", "date": "2027-01-16", "start": "07:30", "minutes": 60}
  ]
}
