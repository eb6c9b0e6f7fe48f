Season 2026-10-01 to 2026-10-02, with 0.0 mm of rain
As of the end of 2026-10-02; no rain reading
Cattle: 250 cows

Grass, in kg of dry matter a hectare
Pasture   Old   New  Difference
Bajo     1915  1915           0
Casa     1759  1759           0
Cerro    1540  1540           0
Monte    1540  1540           0

Rest, in days
Pasture  Book  Grazed  kg/ha  Rested  Owed  Ready
Bajo     old   hard      800       0    60  in use
         new   hard      800       0    60  in use
Casa     old   -           0       2     0  now
         new   -           0       2     0  now
Cerro    old   hard      601       2     8  2026-10-11
         new   hard      601       2     8  2026-10-11
Monte    old   -           0       2     0  now
         new   -           0       2     0  now

Next moves (follow the new book)
Herd  Book  In    Cattle    Next move
Cria  old   Bajo  250 cows  move to Casa
      new   Bajo  250 cows  move to Casa

The old book missed nothing.
