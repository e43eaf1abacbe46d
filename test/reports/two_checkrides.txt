Summary
                                Old  New
Lessons flown                     3    3
Lessons canceled                  1    1
Priority lessons canceled         1    0
Hangar visits                     0    0
Most falling due in 7 days        0    0
Days waiting for a bay            0    0
Minutes left unflown at visits    0    0

New plan: assignments
Start             Lesson      Aircraft  Minutes  Logged  Left
2027-01-11 08:00  check-1     ET-AAA         60   12060  5940
2027-01-11 09:00  check-2     ET-AAA         60   12120  5880
2027-01-11 10:00  circuits-2  ET-AAA         60   12180  5820

New plan: hangar visits: none

New plan: canceled lessons
Start             Lesson      Reason
2027-01-11 07:30  circuits-1  no aircraft is available

New plan: minutes at the end
Aircraft  Started  Flown  Logged  Limit  Left
ET-AAA      12000    180   12180  18000  5820

Old plan: assignments
Start             Lesson      Aircraft  Minutes  Logged  Left
2027-01-11 07:30  circuits-1  ET-AAA         60   12060  5940
2027-01-11 09:00  check-2     ET-AAA         60   12120  5880
2027-01-11 10:00  circuits-2  ET-AAA         60   12180  5820

Old plan: hangar visits: none

Old plan: canceled lessons
Start             Lesson   Reason
2027-01-11 08:00  check-1  no aircraft is available (priority)

Old plan: minutes at the end
Aircraft  Started  Flown  Logged  Limit  Left
ET-AAA      12000    180   12180  18000  5820
