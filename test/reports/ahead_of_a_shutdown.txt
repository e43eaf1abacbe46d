Summary
                                Old  New
Lessons flown                     2    4
Lessons canceled                  2    0
Hangar visits                     0    1
Most falling due in 7 days        1    1
Days waiting for a bay            0    0
Minutes left unflown at visits    0   60

New plan: assignments
Start             Lesson  Aircraft  Minutes  Logged  Left
2027-01-11 08:00  mon     ET-AAA         60   11940    60
2027-01-13 08:00  wed     ET-AAA         60   12000  5940
2027-01-14 08:00  thu     ET-AAA         60   12060  5880
2027-01-15 08:00  fri     ET-AAA         60   12120  5820

New plan: hangar visits
From        Aircraft  Days  Waited  Logged  Left
2027-01-12  ET-AAA       1       0   11940    60

New plan: canceled lessons: none

New plan: minutes at the end
Aircraft  Started  Flown  Logged  Limit  Left
ET-AAA      11880    240   12120  17940  5820

Old plan: assignments
Start             Lesson  Aircraft  Minutes  Logged  Left
2027-01-11 08:00  mon     ET-AAA         60   11940    60
2027-01-13 08:00  wed     ET-AAA         60   12000     0

Old plan: hangar visits: none

Old plan: canceled lessons
Start             Lesson  Reason
2027-01-14 08:00  thu     no aircraft is available
2027-01-15 08:00  fri     no aircraft is available

Old plan: minutes at the end
Aircraft  Started  Flown  Logged  Limit  Left
ET-AAA      11880    120   12000  12000     0
