Summary
                                Old  New
Lessons flown                     2    2
Lessons canceled                  2    2
Priority lessons canceled         2    1
Hangar visits                     0    0
Most falling due in 7 days        1    1
Days waiting for a bay            0    0
Minutes left unflown at visits    0    0

New plan: assignments
Start             Lesson   Aircraft  Minutes  Logged  Left
2027-01-11 10:00  check-2  ET-AAA         60    5860   140
2027-01-11 11:30  check-3  ET-AAA         90    5950    50

New plan: hangar visits: none

New plan: canceled lessons
Start             Lesson   Reason
2027-01-11 07:30  nav-1    no aircraft is available
2027-01-11 10:00  check-1  no aircraft is available (priority)

New plan: minutes at the end
Aircraft  Started  Flown  Logged  Limit  Left
ET-AAA       5800    150    5950   6000    50

Old plan: assignments
Start             Lesson   Aircraft  Minutes  Logged  Left
2027-01-11 07:30  nav-1    ET-AAA         60    5860   140
2027-01-11 10:00  check-1  ET-AAA        120    5980    20

Old plan: hangar visits: none

Old plan: canceled lessons
Start             Lesson   Reason
2027-01-11 10:00  check-2  no aircraft is available (priority)
2027-01-11 11:30  check-3  no aircraft is available (priority)

Old plan: minutes at the end
Aircraft  Started  Flown  Logged  Limit  Left
ET-AAA       5800    180    5980   6000    20
