Season 2026-10-01 to 2026-10-05, with 12.0 mm of rain
As of the end of 2026-10-05; last rain reading 2026-10-02
Cattle: 100 cows, 60 steers

Grass, in kg of dry matter a hectare
Pasture   Old   New  Difference
Bajo      675   675           0
Cerro     655   655           0
Casa     1600  1600           0
Fondo    1900  1900           0

Rest, in days
Pasture  Book  Grazed  kg/ha  Rested  Owed  Ready
Bajo     old   light     250       0    30  in use
         new   light     250       0    30  in use
Cerro    old   light     270       0    30  in use
         new   light     270       0    30  in use
Casa     old   -           0       5     0  now
         new   -           0       5     0  now
Fondo    old   -           0       5     0  now
         new   -           0       5     0  now

Next moves (follow the new book)
Herd      Book  In     Cattle     Next move
Cria      old   Bajo   100 cows   move to Casa
          new   Bajo   100 cows   move to Casa
Novillos  old   Cerro  60 steers  move to Fondo
          new   Cerro  60 steers  move to Fondo

The old book missed nothing.
