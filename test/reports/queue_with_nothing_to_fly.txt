Summary
                                Old  New
Lessons flown                     0    1
Lessons canceled                  2    1
Priority lessons canceled         1    0
Hangar visits                     2    2
Most falling due in 7 days        2    2
Days waiting for a bay            4    4
Minutes left unflown at visits   20   20

New plan: assignments
Start             Lesson   Aircraft  Minutes  Logged  Left
2027-01-15 08:00  check-1  ET-AAB         60    6040  5940

New plan: hangar visits
From        Aircraft  Days  Waited  Logged  Left
2027-01-11  ET-AAB       4       0    5980    20
2027-01-15  ET-AAA       4       4    6010   -10

New plan: canceled lessons
Start             Lesson  Reason
2027-01-11 08:00  ifr-1   no aircraft is available

New plan: minutes at the end
Aircraft  Started  Flown  Logged  Limit  Left
ET-AAA       6010      0    6010  12010  6000
ET-AAB       5980     60    6040  11980  5940

Old plan: assignments: none

Old plan: hangar visits
From        Aircraft  Days  Waited  Logged  Left
2027-01-11  ET-AAA       4       0    6010   -10
2027-01-15  ET-AAB       4       4    5980    20

Old plan: canceled lessons
Start             Lesson   Reason
2027-01-11 08:00  ifr-1    no aircraft is available
2027-01-15 08:00  check-1  no aircraft is available (priority)

Old plan: minutes at the end
Aircraft  Started  Flown  Logged  Limit  Left
ET-AAA       6010      0    6010  12010  6000
ET-AAB       5980      0    5980  11980  6000
