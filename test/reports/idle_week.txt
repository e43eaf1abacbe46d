Summary
                                Old  New
Lessons flown                     3    4
Lessons canceled                  1    0
Hangar visits                     0    1
Most falling due in 7 days        1    1
Days waiting for a bay            0    0
Minutes left unflown at visits    0   60

New plan: assignments
Start             Lesson  Aircraft  Minutes  Logged  Left
2027-01-16 08:00  nav-1   ET-AAA         60    5880   120
2027-01-16 10:00  nav-2   ET-AAA         60    5940    60
2027-01-23 08:00  nav-3   ET-AAA         60    6000  5940
2027-01-23 10:00  nav-4   ET-AAA         60    6060  5880

New plan: hangar visits
From        Aircraft  Days  Waited  Logged  Left
2027-01-17  ET-AAA       6       0    5940    60

New plan: canceled lessons: none

New plan: minutes at the end
Aircraft  Started  Flown  Logged  Limit  Left
ET-AAA       5820    240    6060  11940  5880

Old plan: assignments
Start             Lesson  Aircraft  Minutes  Logged  Left
2027-01-16 08:00  nav-1   ET-AAA         60    5880   120
2027-01-16 10:00  nav-2   ET-AAA         60    5940    60
2027-01-23 08:00  nav-3   ET-AAA         60    6000     0

Old plan: hangar visits: none

Old plan: canceled lessons
Start             Lesson  Reason
2027-01-23 10:00  nav-4   no aircraft is available

Old plan: minutes at the end
Aircraft  Started  Flown  Logged  Limit  Left
ET-AAA       5820    180    6000   6000     0
