apprentice,date,employer,kind,hours,signed
Hugo Marsh,2024-05-17,Delta Pump Works,Motor starters,340,yes
Hugo Marsh,2024-11-22,County Inspection Office,Inspections,210,yes
Iris Novak,2025-03-14,Delta Pump Works,Motor starters,280,yes
Iris Novak,2025-05-30,Delta Pump Works,Conduit,190,yes
