# A made-up spring on a ranch in Tacuarembó.
season 2026-09-01 to 2026-11-30

pasture Bajo     90 ha  1500 kg/ha  rest 30
pasture Cañada   60 ha  1300 kg/ha  rest 30
pasture Cerro   120 ha  1000 kg/ha  rest 40  owed 15
pasture Monte    70 ha  1400 kg/ha  rest 35
pasture Tajamar  45 ha  1600 kg/ha  rest 30
pasture Tapera   80 ha  1200 kg/ha  rest 30

herd Cria      in Bajo     180 cows 110 calves
herd Novillos  in Tapera   130 steers 40 heifers
herd Toros     in Tajamar  7 bulls

2026-09-25 move Cria to Cerro
2026-09-28 move Novillos to Monte
2026-10-10 split Vaquillonas from Novillos 40 heifers
2026-10-10 move Vaquillonas to Tajamar
2026-10-15 open Cerro Cañada          # for water
2026-10-30 move Novillos to Bajo entered 2026-11-14
2026-11-10 mix Toros into Cria
2026-11-24 close Cerro Cañada
