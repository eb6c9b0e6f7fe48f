Season 2026-09-01 to 2026-09-30, with 0.0 mm of rain
As of the end of 2026-09-30; last rain reading 2026-09-30
Cattle: 38 cows, 2 bulls

Stock, in head
Class  Opening  Born  Bought  Sold  Died  Class in  Class out  Closing  Old book
cows       100     0       0    59     3         0          0       38        58
bulls        4     0       0     2     0         0          0        2         3
total      104     0       0    61     3         0          0       40        61

Grass, in kg of dry matter a hectare
Pasture   Old   New  Difference
Bajo     1531  1531           0
Casa     1381  1226        -155
Monte    1611  1719        +108

Rest, in days
Pasture  Book  Grazed    kg/ha  Rested  Owed  Ready
Bajo     old   light       188      20    10  2026-10-11
         new   light       188      20    10  2026-10-11
Casa     old   moderate    338       0    45  in use
         new   moderate    493       0    45  in use
Monte    old   light       108      10    20  2026-10-21
         new   -             0      20     0  now

Next moves (follow the new book)
Herd  Book  In    Cattle            Next move
Cria  old   Casa  58 cows, 3 bulls  stay
      new   Casa  38 cows, 2 bulls  stay

What the old book missed
line 7   2026-09-10  move Cria to Casa  counted 10 days late
line 9   2026-09-12  sold Cria          entered after the season
line 10  2026-09-12  sold Cria          counted 8 days late
line 13  2026-09-16  died Cria          counted 4 days late

Check these lines
line 7: counted after the same day's move on line 6
line 9: repeats line 8, and both are counted
