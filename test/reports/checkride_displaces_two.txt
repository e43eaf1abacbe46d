Summary
                                Old  New
Lessons flown                     4    5
Lessons canceled                  3    2
Priority lessons canceled         1    0
Hangar visits                     0    0
Most falling due in 7 days        0    0
Days waiting for a bay            0    0
Minutes left unflown at visits    0    0

New plan: assignments
Start             Lesson      Aircraft  Minutes  Logged  Left
2027-01-11 08:30  check-1     ET-AAA        120   12120  5880
2027-01-12 08:00  circuits-1  ET-AAB         60   15060  5940
2027-01-12 08:00  nav-3       ET-AAA         60   12180  5820
2027-01-12 10:00  circuits-2  ET-AAB         60   15120  5880
2027-01-12 10:00  nav-4       ET-AAA         60   12240  5760

New plan: hangar visits: none

New plan: canceled lessons
Start             Lesson  Reason
2027-01-11 08:00  nav-1   no aircraft is available
2027-01-11 09:30  nav-2   no aircraft is available

New plan: minutes at the end
Aircraft  Started  Flown  Logged  Limit  Left
ET-AAA      12000    240   12240  18000  5760
ET-AAB      15000    120   15120  21000  5880

Old plan: assignments
Start             Lesson      Aircraft  Minutes  Logged  Left
2027-01-11 08:00  nav-1       ET-AAA         60   12060  5940
2027-01-11 09:30  nav-2       ET-AAA         60   12120  5880
2027-01-12 08:00  circuits-1  ET-AAA         60   12180  5820
2027-01-12 10:00  circuits-2  ET-AAA         60   12240  5760

Old plan: hangar visits: none

Old plan: canceled lessons
Start             Lesson   Reason
2027-01-11 08:30  check-1  no aircraft is available (priority)
2027-01-12 08:00  nav-3    no aircraft is available
2027-01-12 10:00  nav-4    no aircraft is available

Old plan: minutes at the end
Aircraft  Started  Flown  Logged  Limit  Left
ET-AAA      12000    240   12240  18000  5760
ET-AAB      15000      0   15000  21000  6000
