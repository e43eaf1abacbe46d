Summary
                                Old  New
Lessons flown                     1    2
Lessons canceled                  2    1
Priority lessons canceled         1    1
Hangar visits                     0    0
Most falling due in 7 days        0    0
Days waiting for a bay            0    0
Minutes left unflown at visits    0    0

New plan: assignments
Start             Lesson   Aircraft  Minutes  Logged  Left
2027-01-11 08:00  check-1  ET-AAB         60   12660  5940
2027-01-11 08:00  nav-1    ET-AAA         60   12060  5940

New plan: hangar visits: none

New plan: canceled lessons
Start             Lesson   Reason
2027-01-11 19:00  check-2  no aircraft is equipped (priority)

New plan: minutes at the end
Aircraft  Started  Flown  Logged  Limit  Left
ET-AAA      12000     60   12060  18000  5940
ET-AAB      12600     60   12660  18600  5940

Old plan: assignments
Start             Lesson   Aircraft  Minutes  Logged  Left
2027-01-11 08:00  check-1  ET-AAA         60   12060  5940

Old plan: hangar visits: none

Old plan: canceled lessons
Start             Lesson   Reason
2027-01-11 08:00  nav-1    no aircraft is available
2027-01-11 19:00  check-2  no aircraft is equipped (priority)

Old plan: minutes at the end
Aircraft  Started  Flown  Logged  Limit  Left
ET-AAA      12000     60   12060  18000  5940
ET-AAB      12600      0   12600  18600  6000
