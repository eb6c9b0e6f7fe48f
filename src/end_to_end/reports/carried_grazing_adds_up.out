Season 2026-10-01 to 2026-11-30, with 130.0 mm of rain
As of the end of 2026-11-30; last rain reading 2026-11-10
Cattle: 250 cows

Grass, in kg of dry matter a hectare
Pasture   Old   New  Difference
Bajo     2615  2615           0
Casa     1986  1986           0

Rest, in days
Pasture  Book  Grazed  kg/ha  Rested  Owed  Ready
Bajo     old   hard      775      49    11  2026-12-12
         new   hard      775      49    11  2026-12-12
Casa     old   hard     1250       0    60  in use
         new   hard     1250       0    60  in use

Next moves (follow the new book)
Herd  Book  In    Cattle    Next move
Cria  old   Casa  250 cows  should move, but has nowhere to go
      new   Casa  250 cows  should move, but has nowhere to go

The old book missed nothing.
