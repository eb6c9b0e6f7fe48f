Season 2026-10-01 to 2026-10-20, with 20.0 mm of rain
As of the end of 2026-10-20; last rain reading 2026-10-03
No cattle

Stock, in head
Class   Opening  Born  Bought  Sold  Died  Class in  Class out  Closing  Old book
steers       50     0       0    50     0         0          0        0         0
total        50     0       0    50     0         0          0        0         0

Grass, in kg of dry matter a hectare
Pasture   Old   New  Difference
Bajo     1486  1777        +291
Cerro    1724  1680         -44

Rest, in days
Pasture  Book  Grazed    kg/ha  Rested  Owed  Ready
Bajo     old   moderate    337       4    11  2026-11-01
         new   -             0      14     0  now
Cerro    old   -             0      20     0  now
         new   -             0      14     0  now

Next moves (follow the new book)
Herd  Book  In  Cattle  Next move

What the old book missed
line 5  2026-10-01  open Bajo Cerro  it knows nothing of gates
line 6  2026-10-06  sold Novillos    counted 10 days late
