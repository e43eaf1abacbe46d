Summary
                                Old  New
Lessons flown                     5    5
Lessons canceled                  0    0
Hangar visits                     0    0
Most falling due in 7 days        2    2
Days waiting for a bay            0    0
Minutes left unflown at visits    0    0

The search canceled more lessons than the old plan, so the new plan is the old one.

New plan: assignments
Start             Lesson   Aircraft  Minutes  Logged  Left
2027-01-11 07:00  night-1  ET-AAC         45    5845   285
2027-01-11 07:00  spin-1   ET-AAB         90    5960   170
2027-01-11 07:30  ifr-1    ET-AAA         90    5920    80
2027-01-11 08:00  spin-2   ET-AAD         90    5990  5810
2027-01-11 09:00  ifr-2    ET-AAB         90    6050    80

New plan: hangar visits: none

New plan: canceled lessons: none

New plan: minutes at the end
Aircraft  Started  Flown  Logged  Limit  Left
ET-AAA       5830     90    5920   6000    80
ET-AAB       5870    180    6050   6130    80
ET-AAC       5800     45    5845   6130   285
ET-AAD       5900     90    5990  11800  5810

Old plan: assignments
Start             Lesson   Aircraft  Minutes  Logged  Left
2027-01-11 07:00  night-1  ET-AAC         45    5845   285
2027-01-11 07:00  spin-1   ET-AAB         90    5960   170
2027-01-11 07:30  ifr-1    ET-AAA         90    5920    80
2027-01-11 08:00  spin-2   ET-AAD         90    5990  5810
2027-01-11 09:00  ifr-2    ET-AAB         90    6050    80

Old plan: hangar visits: none

Old plan: canceled lessons: none

Old plan: minutes at the end
Aircraft  Started  Flown  Logged  Limit  Left
ET-AAA       5830     90    5920   6000    80
ET-AAB       5870    180    6050   6130    80
ET-AAC       5800     45    5845   6130   285
ET-AAD       5900     90    5990  11800  5810
