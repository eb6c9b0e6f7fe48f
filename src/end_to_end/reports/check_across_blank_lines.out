Season 2026-10-01 to 2026-10-05, with 12.0 mm of rain
As of the end of 2026-10-05; last rain reading 2026-10-02
Cattle: 40 cows, 30 steers

Stock, in head
Class   Opening  Born  Bought  Sold  Died  Class in  Class out  Closing  Old book
cows         40     0       0     0     0         0          0       40        40
steers        0     0      30     0     0         0          0       30        30
total        40     0      30     0     0         0          0       70        70

Grass, in kg of dry matter a hectare
Pasture   Old   New  Difference
Bajo     1584  1584           0
Cerro    1539  1524         -15

Rest, in days
Pasture  Book  Grazed  kg/ha  Rested  Owed  Ready
Bajo     old   light      16       2    28  2026-11-03
         new   light      16       2    28  2026-11-03
Cerro    old   light      61       0    30  in use
         new   light      76       0    30  in use

Next moves (follow the new book)
Herd  Book  In     Cattle     Next move
Cria  old   Cerro  40 cows    stay
      new   Cerro  40 cows    stay
Lote  old   Cerro  30 steers  stay
      new   Cerro  30 steers  stay

What the old book missed
line 11  2026-10-02  bought Lote         counted 2 days late
line 12  2026-10-03  move Cria to Cerro  counted 1 day late
line 14  2026-10-02  bought Lote         counted 3 days late

Check these lines
line 11: repeats line 7, and both are counted
line 12: counted after the same day's move on line 8
line 14: repeats line 11, and both are counted
