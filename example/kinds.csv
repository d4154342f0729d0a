kind,counts toward,cap
House rough-in,Residential wiring,
Conduit,Commercial wiring,
Panel installs,Residential wiring; Commercial wiring,
Motor starters,Motor controls; Troubleshooting,
Service calls,Residential wiring; Troubleshooting,400
Inspections,Troubleshooting; Safety and code,
Classroom lab,Motor controls; Safety and code,150
Shop cleanup,,
