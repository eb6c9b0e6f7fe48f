Season 2026-10-01 to 2026-10-10, with 20.0 mm of rain
As of the end of 2026-10-10; last rain reading 2026-10-03
Cattle: 60 cows

Grass, in kg of dry matter a hectare
Pasture   Old   New  Difference
Bajo      756   997        +241
Cerro    1698  1631         -67
Monte    1598  1535         -63
Casa     1698  1698           0

Rest, in days
Pasture  Book  Grazed    kg/ha  Rested  Owed  Ready
Bajo     old   moderate    300       0    45  in use
         new   light        70       0    30  in use
Cerro    old   -             0      10     0  now
         new   light        67       0    20  in use, through a gate
Monte    old   -             0      10     0  now
         new   light        63       0    25  in use, through a gate
Casa     old   -             0      10     0  now
         new   -             0      10     0  now

Next moves (follow the new book)
Herd  Book  In    Cattle   Next move
Cria  old   Bajo  60 cows  Cerro? NO: it's owed 20 days of rest
      new   Bajo  60 cows  stay

What the old book missed
line 7   2026-10-02  open Bajo Cerro   it knows nothing of gates
line 8   2026-10-02  open Cerro Monte  it knows nothing of gates
line 9   2026-10-02  open Monte Bajo   it knows nothing of gates
line 10  2026-10-05  close Cerro Bajo  it knows nothing of gates
