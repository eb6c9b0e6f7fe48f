Season 2026-10-01 to 2026-10-05, with 12.0 mm of rain
As of the end of 2026-10-05; last rain reading 2026-10-02
Cattle: 100 cows

Grass, in kg of dry matter a hectare
Pasture   Old   New  Difference
Bajo      675   675           0
Fondo    1900  1900           0
Isla     1600  1600           0
Monte    1600  1600           0
Casa     1600  1600           0

Rest, in days
Pasture  Book  Grazed    kg/ha  Rested  Owed  Ready
Bajo     old   light       250       0    30  in use
         new   light       250       0    30  in use
Fondo    old   -             0       5     0  now
         new   -             0       5     0  now, but open to Monte
Isla     old   -             0       5     3  2026-10-09
         new   -             0       5     3  2026-10-09, but open to Monte
Monte    old   moderate    300       5    20  2026-10-26
         new   moderate    300       5    20  2026-10-26
Casa     old   -             0       5     0  now
         new   -             0       5     0  now

Next moves (follow the new book)
Herd  Book  In    Cattle    Next move
Cria  old   Bajo  100 cows  Fondo? NO: it's open to Monte, which is owed rest
      new   Bajo  100 cows  move to Casa

What the old book missed
line 8  2026-10-02  open Fondo Isla  it knows nothing of gates
line 9  2026-10-03  open Monte Isla  it knows nothing of gates
