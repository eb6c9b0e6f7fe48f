Season 2026-10-01 to 2026-10-10, with 20.0 mm of rain
As of the end of 2026-10-10; last rain reading 2026-10-03
Cattle: 3 bulls

Stock, in head
Class    Opening  Born  Bought  Sold  Died  Class in  Class out  Closing  Old book
bulls          1     0       3     0     1         0          0        3         3
heifers        0     0      20    20     0         0          0        0         0
total          1     0      23    20     1         0          0        3         3

Grass, in kg of dry matter a hectare
Pasture   Old   New  Difference
Bajo     1696  1696           0
Cerro    1592  1592           0
Isla     2187  2187           0

Rest, in days
Pasture  Book  Grazed  kg/ha  Rested  Owed  Ready
Bajo     old   light       1       6     4  2026-10-15
         new   light       1       6     4  2026-10-15
Cerro    old   light       6       0    20  in use
         new   light       6       0    20  in use
Isla     old   -           0       2     3  2026-10-14
         new   -           0       2     3  2026-10-14

Next moves (follow the new book)
Herd   Book  In     Cattle   Next move
Toros  old   Cerro  3 bulls  stay
       new   Cerro  3 bulls  stay

The old book missed nothing.
