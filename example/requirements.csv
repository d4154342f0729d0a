requirement,hours
Residential wiring,600
Commercial wiring,600
Motor controls,300
Troubleshooting,300
Safety and code,200
