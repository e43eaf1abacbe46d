Summary
                                Old  New
Lessons flown                     2    3
Lessons canceled                  2    1
Hangar visits                     3    3
Most falling due in 7 days        3    3
Days waiting for a bay            2    2
Minutes left unflown at visits   30   30

New plan: assignments
Start             Lesson   Aircraft  Minutes  Logged  Left
2027-01-13 08:00  ifr-2    ET-AAA         60    6040  5940
2027-01-13 10:00  spin-1   ET-AAB         60    6060  5940
2027-01-15 19:00  night-1  ET-AAC         60    6050  5940

New plan: hangar visits
From        Aircraft  Days  Waited  Logged  Left
2027-01-11  ET-AAB       2       0    6000     0
2027-01-11  ET-AAA       2       0    5980    20
2027-01-13  ET-AAC       2       2    5990    10

New plan: canceled lessons
Start             Lesson  Reason
2027-01-11 08:00  ifr-1   no aircraft is available

New plan: minutes at the end
Aircraft  Started  Flown  Logged  Limit  Left
ET-AAA       5980     60    6040  11980  5940
ET-AAB       6000     60    6060  12000  5940
ET-AAC       5990     60    6050  11990  5940

Old plan: assignments
Start             Lesson   Aircraft  Minutes  Logged  Left
2027-01-13 10:00  spin-1   ET-AAB         60    6060  5940
2027-01-15 19:00  night-1  ET-AAC         60    6050  5940

Old plan: hangar visits
From        Aircraft  Days  Waited  Logged  Left
2027-01-11  ET-AAB       2       0    6000     0
2027-01-11  ET-AAC       2       0    5990    10
2027-01-13  ET-AAA       2       2    5980    20

Old plan: canceled lessons
Start             Lesson  Reason
2027-01-11 08:00  ifr-1   no aircraft is available
2027-01-13 08:00  ifr-2   no aircraft is available

Old plan: minutes at the end
Aircraft  Started  Flown  Logged  Limit  Left
ET-AAA       5980      0    5980  11980  6000
ET-AAB       6000     60    6060  12000  5940
ET-AAC       5990     60    6050  11990  5940
