Summary
                                Old  New
Lessons flown                     1    1
Lessons canceled                  2    2
Priority lessons canceled         2    1
Hangar visits                     1    1
Most falling due in 7 days        1    1
Days waiting for a bay            0    0
Minutes left unflown at visits    0    0

New plan: assignments
Start             Lesson   Aircraft  Minutes  Logged  Left
2027-01-11 08:30  check-1  ET-AAB         90   12690  5910

New plan: hangar visits
From        Aircraft  Days  Waited  Logged  Left
2027-01-11  ET-AAA       2       0   12000     0

New plan: canceled lessons
Start             Lesson      Reason
2027-01-11 08:00  circuits-1  no aircraft is available
2027-01-12 08:00  check-2     no aircraft is available (priority)

New plan: minutes at the end
Aircraft  Started  Flown  Logged  Limit  Left
ET-AAA      12000      0   12000  18000  6000
ET-AAB      12600     90   12690  18600  5910

Old plan: assignments
Start             Lesson      Aircraft  Minutes  Logged  Left
2027-01-11 08:00  circuits-1  ET-AAB         60   12660  5940

Old plan: hangar visits
From        Aircraft  Days  Waited  Logged  Left
2027-01-11  ET-AAA       2       0   12000     0

Old plan: canceled lessons
Start             Lesson   Reason
2027-01-11 08:30  check-1  no aircraft is available (priority)
2027-01-12 08:00  check-2  no aircraft is available (priority)

Old plan: minutes at the end
Aircraft  Started  Flown  Logged  Limit  Left
ET-AAA      12000      0   12000  18000  6000
ET-AAB      12600     60   12660  18600  5940
