Season 2026-10-01 to 2026-10-03, with 6.5 mm of rain
As of the end of 2026-10-03; last rain reading 2026-10-03; 2 outside the season
Cattle: 10 cows

Grass, in kg of dry matter a hectare
Pasture   Old   New  Difference
Bajo     1530  1530           0
Corral   1560  1560           0

Rest, in days
Pasture  Book  Grazed    kg/ha  Rested  Owed  Ready
Bajo     old   hard        600       0  2000  in use
         new   hard        600       0  2000  in use
Corral   old   moderate    300       3     7  2026-10-11
         new   moderate    300       3     7  2026-10-11

Next moves (follow the new book)
Herd  Book  In    Cattle   Next move
Cria  old   Bajo  10 cows  should move, but has nowhere to go
      new   Bajo  10 cows  should move, but has nowhere to go

The old book missed nothing.
