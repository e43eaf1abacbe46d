Summary
                                Old  New
Lessons flown                     1    2
Lessons canceled                  3    2
Hangar visits                     2    2
Most falling due in 7 days        2    2
Days waiting for a bay            2    2
Minutes left unflown at visits   30   30

New plan: assignments
Start             Lesson  Aircraft  Minutes  Logged  Left
2027-01-13 08:00  ifr-1   ET-AAB         60    6040  5940
2027-01-13 10:00  ifr-2   ET-AAB         60    6100  5880

New plan: hangar visits
From        Aircraft  Days  Waited  Logged  Left
2027-01-11  ET-AAB       2       0    5980    20
2027-01-13  ET-AAA       2       2    5990    10

New plan: canceled lessons
Start             Lesson  Reason
2027-01-11 08:00  spin-1  no aircraft is available
2027-01-13 08:00  spin-2  no aircraft is available

New plan: minutes at the end
Aircraft  Started  Flown  Logged  Limit  Left
ET-AAA       5990      0    5990  11990  6000
ET-AAB       5980    120    6100  11980  5880

Old plan: assignments
Start             Lesson  Aircraft  Minutes  Logged  Left
2027-01-13 08:00  spin-2  ET-AAA         60    6050  5940

Old plan: hangar visits
From        Aircraft  Days  Waited  Logged  Left
2027-01-11  ET-AAA       2       0    5990    10
2027-01-13  ET-AAB       2       2    5980    20

Old plan: canceled lessons
Start             Lesson  Reason
2027-01-11 08:00  spin-1  no aircraft is available
2027-01-13 08:00  ifr-1   no aircraft is available
2027-01-13 10:00  ifr-2   no aircraft is available

Old plan: minutes at the end
Aircraft  Started  Flown  Logged  Limit  Left
ET-AAA       5990     60    6050  11990  5940
ET-AAB       5980      0    5980  11980  6000
