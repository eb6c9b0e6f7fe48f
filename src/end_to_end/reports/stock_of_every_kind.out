Season 2026-10-01 to 2026-10-20, with 20.0 mm of rain
As of the end of 2026-10-20; last rain reading 2026-10-03
Cattle: 43 cows, 2 bulls, 16 steers, 8 heifers, 28 calves

Stock, in head
Class    Opening  Born  Bought  Sold  Died  Class in  Class out  Closing  Old book
cows          40     0       0     6     1        10          0       43        43
bulls          2     0       0     1     0         1          0        2         2
steers         0     0       5     0     0        11          0       16        16
heifers       10     0       0     0     0         8         10        8         8
calves        20    30       0     0     2         0         20       28        28
total         72    30       5     7     3        30         30       97        97

Grass, in kg of dry matter a hectare
Pasture   Old   New  Difference
Bajo     1239  1239           0
Cerro    1607  1607           0

Rest, in days
Pasture  Book  Grazed    kg/ha  Rested  Owed  Ready
Bajo     old   moderate    584       0    15  in use
         new   moderate    584       0    15  in use
Cerro    old   light       116       0    10  in use
         new   light       116       0    10  in use

Next moves (follow the new book)
Herd     Book  In     Cattle                        Next move
Cria     old   Bajo   43 cows, 1 bull, 28 calves    stay
         new   Bajo   43 cows, 1 bull, 28 calves    stay
Destete  old   Cerro  1 bull, 16 steers, 8 heifers  stay
         new   Cerro  1 bull, 16 steers, 8 heifers  stay

The old book missed nothing.
