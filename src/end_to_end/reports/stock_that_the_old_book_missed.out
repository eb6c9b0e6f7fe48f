Season 2026-10-01 to 2026-10-10, with 20.0 mm of rain
As of the end of 2026-10-10; last rain reading 2026-10-03
Cattle: 25 cows, 24 steers, 6 heifers, 10 calves

Stock, in head
Class    Opening  Born  Bought  Sold  Died  Class in  Class out  Closing  Old book
cows          30     0       0     5     0         0          0       25        30
steers         0     0      25     0     1         0          0       24         0
heifers        0     0       0     0     0         6          0        6         6
calves         0    20       0     4     0         0          6       10        14
total         30    20      25     9     1         6          6       65        50

Grass, in kg of dry matter a hectare
Pasture   Old   New  Difference
Bajo     1539  1528         -11
Cerro    1598  1576         -22

Rest, in days
Pasture  Book  Grazed  kg/ha  Rested  Owed  Ready
Bajo     old   light     158       0    10  in use
         new   light     169       0    10  in use
Cerro    old   -           0      10     0  now
         new   light      21       0    10  in use

Next moves (follow the new book)
Herd      Book  In     Cattle                         Next move
Cria      old   Bajo   30 cows, 6 heifers, 14 calves  stay
          new   Bajo   25 cows, 6 heifers, 10 calves  stay
Novillos  old   -      no such herd
          new   Cerro  24 steers                      stay

What the old book missed
line 5  2026-10-02  born Cria        counted 7 days late
line 6  2026-10-05  sold Cria        skipped: it didn't fit its herds
line 7  2026-10-07  reclass Cria     counted 3 days late
line 8  2026-10-08  bought Novillos  entered after the season
line 9  2026-10-09  died Novillos    skipped: it didn't fit its herds
