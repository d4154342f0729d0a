apprentice,start,due
Ana Ito,2025-09-01,2027-03-31
Ben Okafor,2026-01-05,2027-06-30
Carla Reyes,2026-01-05,2027-06-30
Dev Patel,2025-06-02,2026-12-18
Elin Berg,2026-01-05,2027-06-30
Femi Adeyemi,2026-06-01,2027-12-17
Grace Liu,2027-02-01,2028-07-28
