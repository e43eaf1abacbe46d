Summary
                                Old  New
Lessons flown                     3    4
Lessons canceled                  1    0
Hangar visits                     0    0
Most falling due in 7 days        0    0
Days waiting for a bay            0    0
Minutes left unflown at visits    0    0

New plan: assignments
Start             Lesson   Aircraft  Minutes  Logged  Left
2027-01-11 17:00  spin-1   ET-AAB         60      60  5940
2027-01-11 17:00  ifr-1    ET-AAC         60      60  5940
2027-01-11 17:30  ifr-2    ET-AAA         90      90  5910
2027-01-11 18:30  night-1  ET-AAC         60     120  5880

New plan: hangar visits: none

New plan: canceled lessons: none

New plan: minutes at the end
Aircraft  Started  Flown  Logged  Limit  Left
ET-AAA          0     90      90   6000  5910
ET-AAB          0     60      60   6000  5940
ET-AAC          0    120     120   6000  5880

Old plan: assignments
Start             Lesson   Aircraft  Minutes  Logged  Left
2027-01-11 17:00  spin-1   ET-AAA         60      60  5940
2027-01-11 17:00  ifr-1    ET-AAC         60      60  5940
2027-01-11 18:30  night-1  ET-AAC         60     120  5880

Old plan: hangar visits: none

Old plan: canceled lessons
Start             Lesson  Reason
2027-01-11 17:30  ifr-2   no aircraft is available

Old plan: minutes at the end
Aircraft  Started  Flown  Logged  Limit  Left
ET-AAA          0     60      60   6000  5940
ET-AAB          0      0       0   6000  6000
ET-AAC          0    120     120   6000  5880
