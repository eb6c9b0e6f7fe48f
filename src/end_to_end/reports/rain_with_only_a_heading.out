Season 2026-09-01 to 2026-09-30, with 0.0 mm of rain
As of the end of 2026-09-30; no rain reading
Cattle: 80 cows

Grass, in kg of dry matter a hectare
Pasture   Old   New  Difference
Bajo     1453  1453           0
Cerro    1419  1419           0

Rest, in days
Pasture  Book  Grazed  kg/ha  Rested  Owed  Ready
Bajo     old   light     266       0    30  in use
         new   light     266       0    30  in use
Cerro    old   -           0      30     0  now
         new   -           0      30     0  now

Next moves (follow the new book)
Herd  Book  In    Cattle   Next move
Cria  old   Bajo  80 cows  stay
      new   Bajo  80 cows  stay

The old book missed nothing.
