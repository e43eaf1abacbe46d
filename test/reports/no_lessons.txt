Summary
                                Old  New
Lessons flown                     0    0
Lessons canceled                  0    0
Hangar visits                     0    0
Most falling due in 7 days        0    0
Days waiting for a bay            0    0
Minutes left unflown at visits    0    0

New plan: assignments: none

New plan: hangar visits: none

New plan: canceled lessons: none

New plan: minutes at the end
Aircraft  Started  Flown  Logged  Limit  Left
ET-AAA       6030      0    6030   6000   -30

Old plan: assignments: none

Old plan: hangar visits: none

Old plan: canceled lessons: none

Old plan: minutes at the end
Aircraft  Started  Flown  Logged  Limit  Left
ET-AAA       6030      0    6030   6000   -30
