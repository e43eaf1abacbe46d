Summary
                                Old  New
Lessons flown                     1    1
Lessons canceled                  1    1
Priority lessons canceled         1    0
Hangar visits                     0    0
Most falling due in 7 days        0    0
Days waiting for a bay            0    0
Minutes left unflown at visits    0    0

New plan: assignments
Start             Lesson   Aircraft  Minutes  Logged  Left
2027-01-11 08:00  check-1  ET-AAA         60   12060  5940

New plan: hangar visits: none

New plan: canceled lessons
Start             Lesson      Reason
2027-01-11 08:00  circuits-1  no aircraft is available

New plan: minutes at the end
Aircraft  Started  Flown  Logged  Limit  Left
ET-AAA      12000     60   12060  18000  5940

Old plan: assignments
Start             Lesson      Aircraft  Minutes  Logged  Left
2027-01-11 08:00  circuits-1  ET-AAA         60   12060  5940

Old plan: hangar visits: none

Old plan: canceled lessons
Start             Lesson   Reason
2027-01-11 08:00  check-1  no aircraft is available (priority)

Old plan: minutes at the end
Aircraft  Started  Flown  Logged  Limit  Left
ET-AAA      12000     60   12060  18000  5940
