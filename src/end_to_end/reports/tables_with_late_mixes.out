Season 2026-10-01 to 2026-10-10, with 30.0 mm of rain
As of the end of 2026-10-10; last rain reading 2026-10-03
Cattle: 40 cows, 5 bulls, 35 calves

Grass, in kg of dry matter a hectare
Pasture   Old   New  Difference
Bajo     1603  1592         -11
Cerro    1682  1688          +6
Isla     1600  1650         +50

Rest, in days
Pasture  Book  Grazed  kg/ha  Rested  Owed  Ready
Bajo     old   light      96       0    30  in use
         new   light     107       0    30  in use
Cerro    old   -           0       6     0  now
         new   -           0       7     0  now
Isla     old   light     100       0    30  in use
         new   light      50       4    26  2026-11-06

Next moves (follow the new book)
Herd     Book  In    Cattle                       Next move
Cria     old   Bajo  40 cows, 5 bulls, 10 calves  stay
         new   Bajo  40 cows, 5 bulls, 35 calves  stay
Destete  old   Isla  25 calves                    stay
         new   -     no such herd

What the old book missed
line 8  2026-10-03  mix Toros into Cria    counted 1 day late
line 9  2026-10-06  mix Destete into Cria  entered after the season
