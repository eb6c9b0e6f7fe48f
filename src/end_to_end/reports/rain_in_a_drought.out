Season 2026-09-01 to 2026-12-01, with 0.0 mm of rain
As of the end of 2026-12-01; last rain reading 2026-11-01; 1 outside the season
Cattle: 80 cows

Grass, in kg of dry matter a hectare
Pasture   Old   New  Difference
Bajo      967   967           0
Cerro    1485  1485           0

Rest, in days
Pasture  Book  Grazed  kg/ha  Rested  Owed  Ready
Bajo     old   hard      817       0    60  in use
         new   hard      817       0    60  in use
Cerro    old   -           0      92     0  now
         new   -           0      92     0  now

Next moves (follow the new book)
Herd  Book  In    Cattle   Next move
Cria  old   Bajo  80 cows  move to Cerro
      new   Bajo  80 cows  move to Cerro

The old book missed nothing.
