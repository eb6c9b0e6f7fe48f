Season 2026-12-01 to 2026-12-31, with 60.0 mm of rain
As of the end of 2026-12-31; last rain reading 2026-12-20; 2 outside the season
Cattle: 150 cows

Grass, in kg of dry matter a hectare
Pasture   Old   New  Difference
Bajo      730   730           0
Casa     1876  1876           0

Rest, in days
Pasture  Book  Grazed    kg/ha  Rested  Owed  Ready
Bajo     old   moderate    465       0    45  in use
         new   moderate    465       0    45  in use
Casa     old   -             0      31     0  now
         new   -             0      31     0  now

Next moves (follow the new book)
Herd  Book  In    Cattle    Next move
Cria  old   Bajo  150 cows  move to Casa
      new   Bajo  150 cows  move to Casa

The old book missed nothing.
