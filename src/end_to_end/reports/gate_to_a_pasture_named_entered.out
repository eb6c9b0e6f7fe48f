Season 2026-09-01 to 2026-09-10, with 0.0 mm of rain
As of the end of 2026-09-10; no rain reading
Cattle: 15 cows

Grass, in kg of dry matter a hectare
Pasture   Old   New  Difference
entered  1610  1604          -6
Bajo     2078  2079          +1

Rest, in days
Pasture  Book  Grazed  kg/ha  Rested  Owed  Ready
entered  old   -           0      10     0  now
         new   light       6       2    28  2026-10-09
Bajo     old   light      30       0    30  in use
         new   light      28       0    30  in use

Next moves (follow the new book)
Herd  Book  In    Cattle   Next move
Cria  old   Bajo  15 cows  stay
      new   Bajo  15 cows  stay

What the old book missed
line 5  2026-09-02  open entered Bajo   it knows nothing of gates
line 6  2026-09-04  close entered Bajo  it knows nothing of gates
line 7  2026-09-07  open entered Bajo   it knows nothing of gates
line 8  2026-09-08  close entered Bajo  it knows nothing of gates
