name,    idle, surge, stress, ramp, faults
web-1,   90,   420,   280,    1s,
web-2,   90,   420,   280,    1s,   crash@3s
web-3,   90,   420,   280,    1s,
db-1,    140,  700,   450,    2s,
db-2,    140,  700,   450,    2s,   hang@2s
gpu-1,   200,  1300,  900,    2s,
gpu-2,   200,  1300,  900,    2s,   crash@1s hang@1s crash@4s
storage, 160,  800,   260,    3s,
