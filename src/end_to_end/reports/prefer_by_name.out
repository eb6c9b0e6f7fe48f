Season 2026-10-01 to 2026-10-05, with 12.0 mm of rain
As of the end of 2026-10-05; last rain reading 2026-10-02
Cattle: 100 cows, 20 heifers, 60 calves

Stock, in head
Class    Opening  Born  Bought  Sold  Died  Class in  Class out  Closing  Old book
cows         100     0       0     0     0         0          0      100       100
steers         0     0      40    40     0         0          0        0         0
heifers       20     0       0     0     0         0          0       20        20
calves        60     0       0     0     0         0          0       60        60
total        180     0      40    40     0         0          0      180       180

Grass, in kg of dry matter a hectare
Pasture   Old   New  Difference
Bajo      578   578           0
Cerro     857   857           0
Casa     1600  1600           0
Monte    1600  1600           0
Isla     1600  1600           0
Fondo    1900  1900           0

Rest, in days
Pasture  Book  Grazed    kg/ha  Rested  Owed  Ready
Bajo     old   moderate    345       0    45  in use
         new   moderate    345       0    45  in use
Cerro    old   light        72       1    29  2026-11-04
         new   light        72       1    29  2026-11-04
Casa     old   -             0       5     0  now
         new   -             0       5     0  now
Monte    old   -             0       5     0  now
         new   -             0       5     0  now
Isla     old   -             0       5     0  now
         new   -             0       5     0  now
Fondo    old   -             0       5     0  now
         new   -             0       5     0  now

Next moves (follow the new book)
Herd         Book  In    Cattle      Next move
Cria         old   Bajo  100 cows    move to Monte
             new   Bajo  100 cows    move to Monte
Destete      old   Bajo  60 calves   move to Casa
             new   Bajo  60 calves   move to Casa
Vaquillonas  old   Bajo  20 heifers  move to Fondo
             new   Bajo  20 heifers  move to Fondo

The old book missed nothing.
