Summary
                                Old  New
Lessons flown                     3    3
Lessons canceled                  1    1
Priority lessons canceled         1    0
Hangar visits                     0    0
Most falling due in 7 days        1    1
Days waiting for a bay            4    4
Minutes left unflown at visits    0    0

New plan: assignments
Start             Lesson  Aircraft  Minutes  Logged  Left
2027-01-11 08:00  nav-1   ET-AAB         60    5460   540
2027-01-11 09:00  nav-2   ET-AAB         60    5520   480
2027-01-14 08:30  nav-4   ET-AAB         90    5610   390

New plan: hangar visits: none

New plan: canceled lessons
Start             Lesson  Reason
2027-01-14 08:00  nav-3   no aircraft is available

New plan: minutes at the end
Aircraft  Started  Flown  Logged  Limit  Left
ET-AAA       6030      0    6030   6000   -30
ET-AAB       5400    210    5610   6000   390

Old plan: assignments
Start             Lesson  Aircraft  Minutes  Logged  Left
2027-01-11 08:00  nav-1   ET-AAB         60    5460   540
2027-01-11 09:00  nav-2   ET-AAB         60    5520   480
2027-01-14 08:00  nav-3   ET-AAB         90    5610   390

Old plan: hangar visits: none

Old plan: canceled lessons
Start             Lesson  Reason
2027-01-14 08:30  nav-4   no aircraft is available (priority)

Old plan: minutes at the end
Aircraft  Started  Flown  Logged  Limit  Left
ET-AAA       6030      0    6030   6000   -30
ET-AAB       5400    210    5610   6000   390
