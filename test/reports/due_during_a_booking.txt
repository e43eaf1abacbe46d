Summary
                                Old  New
Lessons flown                     1    1
Lessons canceled                  2    2
Hangar visits                     1    1
Most falling due in 7 days        1    1
Days waiting for a bay            0    0
Minutes left unflown at visits   30   30

New plan: assignments
Start             Lesson  Aircraft  Minutes  Logged  Left
2027-01-20 08:00  wed     ET-AAA         60   12030  5940

New plan: hangar visits
From        Aircraft  Days  Waited  Logged  Left
2027-01-18  ET-AAA       2       0   11970    30

New plan: canceled lessons
Start             Lesson  Reason
2027-01-16 08:00  sat     no aircraft is available
2027-01-19 08:00  tue     no aircraft is available

New plan: minutes at the end
Aircraft  Started  Flown  Logged  Limit  Left
ET-AAA      11970     60   12030  17970  5940

Old plan: assignments
Start             Lesson  Aircraft  Minutes  Logged  Left
2027-01-20 08:00  wed     ET-AAA         60   12030  5940

Old plan: hangar visits
From        Aircraft  Days  Waited  Logged  Left
2027-01-18  ET-AAA       2       0   11970    30

Old plan: canceled lessons
Start             Lesson  Reason
2027-01-16 08:00  sat     no aircraft is available
2027-01-19 08:00  tue     no aircraft is available

Old plan: minutes at the end
Aircraft  Started  Flown  Logged  Limit  Left
ET-AAA      11970     60   12030  17970  5940
