Vapor chain: steam → A → B → C → condenser
Tried 6 orders: 4 usable, 2 scorching the sauce.

Ranked by steam use
Rank  Sauce order   Steam  Steam at  Economy  Hottest sauce  Extra pumps
                     kg/h        °C    kg/kg             °C
   1  C → B → A    1405.6     106.9     2.49           81.4  C → B, B → A
   2  C → A → B    1474.5     104.9     2.37           92.7  C → A
   3  B → C → A    1506.5     108.0     2.32           80.4  C → A
   4  A → C → B    1699.4     105.3     2.06           93.1  C → B

Rejected
A → B → C  the sauce reaches 99.3 °C in A, and scorches above 95 °C
B → A → C  the sauce reaches 95.6 °C in A, and scorches above 95 °C

Rank 1: C → B → A, with 1405.6 kg/h of steam
Vessel  Heated at  Sauce at  Pressure  Rise      In   Vapor     Out    Out   Duty
               °C        °C   kPa abs    °C    kg/h    kg/h    kg/h  °Brix     kW
C            59.9      46.6       9.6   1.6  5000.0  1034.9  3965.1   22.7  774.0
B            74.2      62.4      19.9   2.5  3965.1  1179.4  2785.7   32.3  834.3
A           106.9      81.4      37.4   7.1  2785.7  1285.7  1500.0   60.0  873.9
Extra pump: C → B, against 10.3 kPa
Extra pump: B → A, against 17.5 kPa

Rank 2: C → A → B, with 1474.5 kg/h of steam
Vessel  Heated at  Sauce at  Pressure  Rise      In   Vapor     Out    Out   Duty
               °C        °C   kPa abs    °C    kg/h    kg/h    kg/h  °Brix     kW
C            60.8      46.6       9.6   1.6  5000.0  1096.5  3903.5   23.1  815.0
A           104.9      92.7      70.5   2.6  3903.5  1165.1  2738.4   32.9  919.0
B            90.1      67.9      20.7   7.2  2738.4  1238.4  1500.0   60.0  740.3
Extra pump: C → A, against 60.9 kPa

Rank 3: B → C → A, with 1506.5 kg/h of steam
Vessel  Heated at  Sauce at  Pressure  Rise      In   Vapor     Out    Out   Duty
               °C        °C   kPa abs    °C    kg/h    kg/h    kg/h  °Brix     kW
B            73.2      62.9      21.2   1.6  5000.0  1049.8  3950.2   22.8  857.7
C            61.3      47.4       9.6   2.4  3950.2  1129.8  2820.3   31.9  687.5
A           108.0      80.4      35.8   7.2  2820.3  1320.3  1500.0   60.0  935.5
Extra pump: C → A, against 26.2 kPa

Rank 4: A → C → B, with 1699.4 kg/h of steam
Vessel  Heated at  Sauce at  Pressure  Rise      In   Vapor     Out    Out    Duty
               °C        °C   kPa abs    °C    kg/h    kg/h    kg/h  °Brix      kW
A           105.3      93.1      74.1   1.7  5000.0  1152.7  3847.3   23.4  1058.6
C            62.9      47.9       9.6   2.9  3847.3  1301.2  2546.1   35.3   687.0
B            91.4      70.0      22.7   7.2  2546.1  1046.1  1500.0   60.0   730.8
Extra pump: C → B, against 13.1 kPa
