season 2026-10-01 to 2026-10-20
pasture Bajo  20 ha 1000 kg/ha rest 30
pasture Cerro 40 ha 1500 kg/ha rest 30
pasture Casa  25 ha 1400 kg/ha rest 30
herd Cria in Bajo 80 cows

2026-10-03 open Bajo Cerro
2026-10-10 close Bajo Cerro
2026-10-12 sold Cria 10 cows entered 2026-10-18
