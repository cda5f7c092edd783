Vapor chain: steam → A → B → C → condenser
Tried 6 orders: 4 usable, 2 scorching the sauce.

Ranked by steam use
Rank  Sauce order   Steam  Steam at  Economy  Hottest sauce  Extra pumps
                     kg/h        °C    kg/kg             °C
   1  C → B → A    1405.6     106.9     2.49           81.4  C → B, B → A
   2  C → A → B    1474.5     104.9     2.37           92.7  C → A
   3  B → C → A    1506.5     108.0     2.32           80.4  C → A
   4  A → C → B    1699.4     105.3     2.06           93.1  C → B

Rejected
A → B → C  the sauce reaches 99.3 °C in A, and scorches above 95 °C
B → A → C  the sauce reaches 95.6 °C in A, and scorches above 95 °C
