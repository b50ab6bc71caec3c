Timetable for the night, 22:00-06:00

Time         Chore                    Worker  Old start  Heard in
22:40-23:20  Floor cleaning           Ben     22:30      Room 1, Room 2, Room 3
23:00-23:20  Linen delivery           Ana     23:00      Room 1, Room 2, Room 3

00:25-00:40  Bedpan washer            Ben     00:00      Room 3
00:30-00:40  Oxygen delivery (fixed)  Ana     00:30      Room 3

05:40-05:50  West bins                Ana     01:30      Room 1, Room 2
05:50-06:00  East bins                Ana     03:00      Room 3

Longest unbroken quiet

Room    Old plan               New plan                Change
Room 1    4h 20m  01:40-06:00    6h 20m  23:20-05:40  +2h 00m
Room 2    4h 20m  01:40-06:00    6h 20m  23:20-05:40  +2h 00m
Room 3    2h 50m  03:10-06:00    5h 10m  00:40-05:50  +2h 20m

The worst-off room gets 5h 10m of unbroken quiet, against 2h 50m under the old plan.
