Summary
                                Old  New
Lessons flown                     1    1
Lessons canceled                  2    2
Hangar visits                     1    1
Most falling due in 7 days        1    1
Days waiting for a bay            2    2
Minutes left unflown at visits    0    0

New plan: assignments
Start             Lesson  Aircraft  Minutes  Logged  Left
2027-01-16 08:00  sat     ET-AAA         60   12060  5940

New plan: hangar visits
From        Aircraft  Days  Waited  Logged  Left
2027-01-14  ET-AAA       2       2   12000     0

New plan: canceled lessons
Start             Lesson  Reason
2027-01-11 08:00  mon     no aircraft is available
2027-01-13 08:00  wed     no aircraft is available

New plan: minutes at the end
Aircraft  Started  Flown  Logged  Limit  Left
ET-AAA      12000     60   12060  18000  5940
ET-AAB       6000      0    6000  12000  6000

Old plan: assignments
Start             Lesson  Aircraft  Minutes  Logged  Left
2027-01-16 08:00  sat     ET-AAA         60   12060  5940

Old plan: hangar visits
From        Aircraft  Days  Waited  Logged  Left
2027-01-14  ET-AAA       2       2   12000     0

Old plan: canceled lessons
Start             Lesson  Reason
2027-01-11 08:00  mon     no aircraft is available
2027-01-13 08:00  wed     no aircraft is available

Old plan: minutes at the end
Aircraft  Started  Flown  Logged  Limit  Left
ET-AAA      12000     60   12060  18000  5940
ET-AAB       6000      0    6000  12000  6000
