Summary
                                Old  New
Lessons flown                     3    3
Lessons canceled                  2    2
Hangar visits                     0    0
Most falling due in 7 days        0    0
Days waiting for a bay            0    0
Minutes left unflown at visits    0    0

New plan: assignments
Start             Lesson             Aircraft  Minutes  Logged  Left
2027-01-11 23:00  lands-at-midnight  ET-AAA         60    9060  2940
2027-01-13 00:00  just-back          ET-AAA         60    9120  2880
2027-01-15 08:00  fri                ET-AAA         60    9180  2820

New plan: hangar visits: none

New plan: canceled lessons
Start             Lesson         Reason
2027-01-12 08:00  away           no aircraft is available
2027-01-13 23:00  a-minute-over  no aircraft is available

New plan: minutes at the end
Aircraft  Started  Flown  Logged  Limit  Left
ET-AAA       9000    180    9180  12000  2820

Old plan: assignments
Start             Lesson             Aircraft  Minutes  Logged  Left
2027-01-11 23:00  lands-at-midnight  ET-AAA         60    9060  2940
2027-01-13 00:00  just-back          ET-AAA         60    9120  2880
2027-01-15 08:00  fri                ET-AAA         60    9180  2820

Old plan: hangar visits: none

Old plan: canceled lessons
Start             Lesson         Reason
2027-01-12 08:00  away           no aircraft is available
2027-01-13 23:00  a-minute-over  no aircraft is available

Old plan: minutes at the end
Aircraft  Started  Flown  Logged  Limit  Left
ET-AAA       9000    180    9180  12000  2820
