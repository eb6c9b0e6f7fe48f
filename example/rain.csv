date,mm
2026-09-04,22
2026-09-13,8.5
2026-09-22,41
2026-10-03,17
2026-10-16,35.5
2026-10-27,12
2026-11-06,28
2026-11-21,19
