Summary
                                Old  New
Lessons flown                     3    3
Lessons canceled                  1    1
Hangar visits                     1    1
Most falling due in 7 days        1    1
Days waiting for a bay            0    0
Minutes left unflown at visits    0    0

New plan: assignments
Start             Lesson  Aircraft  Minutes  Logged  Left
2027-01-15 08:00  fri-1   ET-AAA         60   11940    60
2027-01-15 10:00  fri-2   ET-AAA         60   12000     0
2027-01-19 08:00  tue     ET-AAA         60   12060  5940

New plan: hangar visits
From        Aircraft  Days  Waited  Logged  Left
2027-01-16  ET-AAA       3       0   12000     0

New plan: canceled lessons
Start             Lesson  Reason
2027-01-18 08:00  mon     no aircraft is available

New plan: minutes at the end
Aircraft  Started  Flown  Logged  Limit  Left
ET-AAA      11880    180   12060  18000  5940

Old plan: assignments
Start             Lesson  Aircraft  Minutes  Logged  Left
2027-01-15 08:00  fri-1   ET-AAA         60   11940    60
2027-01-15 10:00  fri-2   ET-AAA         60   12000     0
2027-01-19 08:00  tue     ET-AAA         60   12060  5940

Old plan: hangar visits
From        Aircraft  Days  Waited  Logged  Left
2027-01-16  ET-AAA       3       0   12000     0

Old plan: canceled lessons
Start             Lesson  Reason
2027-01-18 08:00  mon     no aircraft is available

Old plan: minutes at the end
Aircraft  Started  Flown  Logged  Limit  Left
ET-AAA      11880    180   12060  18000  5940
