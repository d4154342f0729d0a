apprentice,date,employer,kind,hours,signed
Dev Patel,2025-09-05,Brightline Contracting,Conduit,340,yes
Ana Ito,2025-11-14,Hearth Electric,Panel installs,320,yes
Dev Patel,2025-12-26,Hearth Electric,House rough-in,420,yes
Ana Ito,2026-01-16,Hearth Electric,House rough-in,290,yes
Dev Patel,2026-02-13,Northside Trade School,Classroom lab,150,yes
Ana Ito,2026-02-27,Northside Trade School,Classroom lab,170,yes
Ben Okafor,2026-02-27,Hearth Electric,House rough-in,240,yes
Carla Reyes,2026-03-13,Hearth Electric,House rough-in,380,yes
Ben Okafor,2026-03-20,Northside Trade School,Classroom lab,90,yes
Elin Berg,2026-03-20,Brightline Contracting,Conduit,300,yes
Elin Berg,2026-04-03,Northside Trade School,Classroom lab,75,yes
Carla Reyes,2026-04-10,Northside Trade School,Classroom lab,120,yes
Ana Ito,2026-05-08,Hearth Electric,House rough-in,310,yes
Ben Okafor,2026-05-08,Brightline Contracting,Conduit,220,yes
Dev Patel,2026-05-08,Brightline Contracting,Panel installs,300,yes
Elin Berg,2026-05-22,Brightline Contracting,Panel installs,190,yes
Carla Reyes,2026-05-29,Hearth Electric,Service calls,260,yes
Dev Patel,2026-06-12,Brightline Contracting,Conduit,140,yes
Ana Ito,2026-06-19,Brightline Contracting,Conduit,160,yes
Ben Okafor,2026-07-03,Brightline Contracting,Panel installs,260,yes
Ana Ito,2026-07-17,Brightline Contracting,Panel installs,140,yes
Elin Berg,2026-07-17,Hearth Electric,House rough-in,220,yes
Femi Adeyemi,2026-07-17,Hearth Electric,House rough-in,190,yes
Carla Reyes,2026-07-24,Hearth Electric,House rough-in,310,yes
Dev Patel,2026-07-24,Cascade Controls,Motor starters,150,yes
Femi Adeyemi,2026-07-31,Northside Trade School,Classroom lab,60,yes
Ben Okafor,2026-08-14,Cascade Controls,Motor starters,185.5,yes
Elin Berg,2026-08-28,Cascade Controls,Motor starters,170,yes
Ana Ito,2026-09-04,Cascade Controls,Motor starters,210,yes
Carla Reyes,2026-09-04,Hearth Electric,Service calls,230,yes
Carla Reyes,2026-09-18,Northside Trade School,Classroom lab,60,yes
Elin Berg,2026-09-25,Cascade Controls,Inspections,110,yes
Ben Okafor,2026-10-02,Hearth Electric,Service calls,210,yes
Femi Adeyemi,2026-10-02,Brightline Contracting,Panel installs,270,yes
Ana Ito,2026-10-16,Hearth Electric,Service calls,215,yes
Dev Patel,2026-10-16,Hearth Electric,Service calls,300,yes
Ben Okafor,2026-10-30,Brightline Contracting,Inspections,120,yes
Elin Berg,2026-11-06,Cascade Controls,Motor starters,160,no
Femi Adeyemi,2026-11-06,Cascade Controls,Motor starters,140,yes
Carla Reyes,2026-11-13,Hearth Electric,Panel installs,280,yes
Ana Ito,2026-11-20,Brightline Contracting,Inspections,130,yes
Carla Reyes,2026-11-20,Hearth Electric,Shop cleanup,36,yes
Ben Okafor,2026-11-27,Hearth Electric,House rough-in,130,yes
Femi Adeyemi,2026-11-27,Brightline Contracting,Inspections,75,yes
Dev Patel,2026-12-04,Brightline Contracting,Inspections,164,yes
Ana Ito,2026-12-18,Cascade Controls,Motor starters,110,yes
Ben Okafor,2026-12-18,Brightline Contracting,Conduit,80,yes
Carla Reyes,2026-12-18,Brightline Contracting,Conduit,140,yes
Dev Patel,2026-12-18,Brightline Contracting,Inspections,40,no
Elin Berg,2026-12-18,Hearth Electric,Service calls,152.25,no
Femi Adeyemi,2026-12-18,Hearth Electric,Service calls,70,yes
