Summary
                                Old  New
Lessons flown                     4    4
Lessons canceled                  0    0
Hangar visits                     1    1
Most falling due in 7 days        1    1
Days waiting for a bay            0    0
Minutes left unflown at visits    0    0

New plan: assignments
Start             Lesson     Aircraft  Minutes  Logged  Left
2027-01-15 08:00  fri-1      ET-AAA         60   11910    90
2027-01-15 10:00  fri-2      ET-AAA         60   11970    30
2027-01-16 08:00  sat-short  ET-AAA         30   12000     0
2027-01-20 08:00  wed        ET-AAA         60   12060  5940

New plan: hangar visits
From        Aircraft  Days  Waited  Logged  Left
2027-01-19  ET-AAA       1       0   12000     0

New plan: canceled lessons: none

New plan: minutes at the end
Aircraft  Started  Flown  Logged  Limit  Left
ET-AAA      11850    210   12060  18000  5940

Old plan: assignments
Start             Lesson     Aircraft  Minutes  Logged  Left
2027-01-15 08:00  fri-1      ET-AAA         60   11910    90
2027-01-15 10:00  fri-2      ET-AAA         60   11970    30
2027-01-16 08:00  sat-short  ET-AAA         30   12000     0
2027-01-20 08:00  wed        ET-AAA         60   12060  5940

Old plan: hangar visits
From        Aircraft  Days  Waited  Logged  Left
2027-01-19  ET-AAA       1       0   12000     0

Old plan: canceled lessons: none

Old plan: minutes at the end
Aircraft  Started  Flown  Logged  Limit  Left
ET-AAA      11850    210   12060  18000  5940
