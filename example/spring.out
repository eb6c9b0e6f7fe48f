Season 2026-09-01 to 2026-11-30, with 183.0 mm of rain
As of the end of 2026-11-30; last rain reading 2026-11-21
Cattle: 180 cows, 7 bulls, 130 steers, 40 heifers, 110 calves

Grass, in kg of dry matter a hectare
Pasture   Old   New  Difference
Bajo     1835  1640        -195
Cañada   2392  1817        -575
Cerro     846  1193        +347
Monte    1719  1970        +251
Tajamar  2230  2230           0
Tapera   1836  1836           0

Rest, in days
Pasture  Book  Grazed    kg/ha  Rested  Owed  Ready
Bajo     old   light       221       0    30  in use
         new   hard       1013       0    60  in use
Cañada   old   -             0      91     0  now
         new   hard        636       6    54  2027-01-24
Cerro    old   hard       1265       0    80  in use
         new   hard        947       0    80  in use
Monte    old   hard        833      16    54  2027-01-24
         new   moderate    582      31    22  2026-12-23
Tajamar  old   moderate    454       0    45  in use
         new   moderate    454       0    45  in use
Tapera   old   -             0      63     0  now
         new   -             0      63     0  now

Next moves (follow the new book)
Herd         Book  In       Cattle                         Next move
Cria         old   Cerro    180 cows, 7 bulls, 110 calves  Cañada? NO: it's owed 54 days of rest
             new   Cerro    180 cows, 7 bulls, 110 calves  move to Tapera
Novillos     old   Bajo     130 steers                     stay
             new   Bajo     130 steers                     should move, but has nowhere to go
Vaquillonas  old   Tajamar  40 heifers                     stay
             new   Tajamar  40 heifers                     stay

What the old book missed
line 19  2026-10-15  open Cerro Cañada      it knows nothing of gates
line 20  2026-10-30  move Novillos to Bajo  counted 15 days late
line 22  2026-11-24  close Cerro Cañada     it knows nothing of gates
