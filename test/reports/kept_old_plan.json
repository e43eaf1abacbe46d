{
  "hangar": {"bays": 1, "inspection_days": 2},
  "aircraft": [
    {"registration": "ET-AAA", "equipment": ["ifr", "night"], "logged_minutes": 5830, "limit_minutes": 6000, "interval_minutes": 6000},
    {"registration": "ET-AAB", "equipment": ["spin", "ifr"], "logged_minutes": 5870, "limit_minutes": 6130, "interval_minutes": 6000},
    {"registration": "ET-AAC", "equipment": ["night"], "logged_minutes": 5800, "limit_minutes": 6130, "interval_minutes": 6000},
    {"registration": "ET-AAD", "equipment": ["spin"], "logged_minutes": 5900, "limit_minutes": 11800, "interval_minutes": 6000}
  ],
  "lessons": [
    {"id": "night-1", "date": "2027-01-11", "start": "07:00", "minutes": 45, "needs": ["night"]},
    {"id": "spin-1", "date": "2027-01-11", "start": "07:00", "minutes": 90, "needs": ["spin"]},
    {"id": "ifr-1", "date": "2027-01-11", "start": "07:30", "minutes": 90, "needs": ["ifr"]},
    {"id": "spin-2", "date": "2027-01-11", "start": "08:00", "minutes": 90, "needs": ["spin"]},
    {"id": "ifr-2", "date": "2027-01-11", "start": "09:00", "minutes": 90, "needs": ["ifr"]}
  ]
}
