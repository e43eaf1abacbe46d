Summary
                                Old  New
Lessons flown                     2    2
Lessons canceled                  1    1
Hangar visits                     2    2
Most falling due in 7 days        2    2
Days waiting for a bay            2    2
Minutes left unflown at visits   10   10

New plan: assignments
Start             Lesson  Aircraft  Minutes  Logged  Left
2072-01-11 08:00  ifr-2   ET-AAA         60    6050  5940
2072-01-11 08:00  spin-1  ET-AAB         60    6060  5940

New plan: hangar visits
From        Aircraft  Days  Waited  Logged  Left
2027-01-11  ET-AAB       2       0    6000     0
2027-01-13  ET-AAA       2       2    5990    10

New plan: canceled lessons
Start             Lesson  Reason
2027-01-11 08:00  ifr-1   no aircraft is available

New plan: minutes at the end
Aircraft  Started  Flown  Logged  Limit  Left
ET-AAA       5990     60    6050  11990  5940
ET-AAB       6000     60    6060  12000  5940

Old plan: assignments
Start             Lesson  Aircraft  Minutes  Logged  Left
2072-01-11 08:00  ifr-2   ET-AAA         60    6050  5940
2072-01-11 08:00  spin-1  ET-AAB         60    6060  5940

Old plan: hangar visits
From        Aircraft  Days  Waited  Logged  Left
2027-01-11  ET-AAB       2       0    6000     0
2027-01-13  ET-AAA       2       2    5990    10

Old plan: canceled lessons
Start             Lesson  Reason
2027-01-11 08:00  ifr-1   no aircraft is available

Old plan: minutes at the end
Aircraft  Started  Flown  Logged  Limit  Left
ET-AAA       5990     60    6050  11990  5940
ET-AAB       6000     60    6060  12000  5940
