date,mm
2026-10-04,22
2026-10-15,8.5
