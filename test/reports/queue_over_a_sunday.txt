Summary
                                Old  New
Lessons flown                     3    3
Lessons canceled                  1    1
Hangar visits                     2    2
Most falling due in 7 days        2    2
Days waiting for a bay            2    2
Minutes left unflown at visits   30   30

New plan: assignments
Start             Lesson    Aircraft  Minutes  Logged  Left
2027-01-17 08:00  sun       ET-AAA         60   12050  5940
2027-01-20 08:00  wed-ifr   ET-AAA         60   12110  5880
2027-01-20 08:00  wed-spin  ET-AAB         60   12040  5940

New plan: hangar visits
From        Aircraft  Days  Waited  Logged  Left
2027-01-15  ET-AAA       2       0   11990    10
2027-01-18  ET-AAB       2       2   11980    20

New plan: canceled lessons
Start             Lesson  Reason
2027-01-15 08:00  fri     no aircraft is available

New plan: minutes at the end
Aircraft  Started  Flown  Logged  Limit  Left
ET-AAA      11990    120   12110  17990  5880
ET-AAB      11980     60   12040  17980  5940

Old plan: assignments
Start             Lesson    Aircraft  Minutes  Logged  Left
2027-01-17 08:00  sun       ET-AAA         60   12050  5940
2027-01-20 08:00  wed-ifr   ET-AAA         60   12110  5880
2027-01-20 08:00  wed-spin  ET-AAB         60   12040  5940

Old plan: hangar visits
From        Aircraft  Days  Waited  Logged  Left
2027-01-15  ET-AAA       2       0   11990    10
2027-01-18  ET-AAB       2       2   11980    20

Old plan: canceled lessons
Start             Lesson  Reason
2027-01-15 08:00  fri     no aircraft is available

Old plan: minutes at the end
Aircraft  Started  Flown  Logged  Limit  Left
ET-AAA      11990    120   12110  17990  5880
ET-AAB      11980     60   12040  17980  5940
