LABORATORY AIRFLOW BALANCING REPORT

FAIL: 1 of 2 doors pass in 3 cases; 1 room has no path to outside

Flows are in L/s, pressures in Pa above outside, and leakage in L/s per Pa.
A door's flow is its leakage times the pressure difference across it, and is
positive from its first side to its second. Air must cross a door marked →
that way in every case. One marked ↔ has no required way.
A door's difference is its first side's pressure less its second's. It must
be within the door's least and greatest in every case, before any rounding.

Findings
--------
D-101 (Corridor → Chemistry) reverses in: All closed
Store has no leakage path to outside, so its pressure is unknown.

Doors
-----
Door      Sides                 Leakage  Result    Least flow  In case
Entrance  Outside ↔ Corridor         50  swings
D-101     Corridor → Chemistry       20  REVERSED      -30.00  All closed
D-102     Corridor → Biology       12.5  pass          +60.00  All closed

Pressure differences
--------------------
Door      Least allowed  Greatest allowed  Lowest  Highest
Entrance           none              none   -7.40    +0.40
D-101              none              none   -1.50   +12.50
D-102              none              none   +4.80   +13.60

Hoods
-----
Hood  Room       Open  Closed
FH-1  Chemistry   200      60
FH-2  Chemistry   200      60
FH-3  Biology     150      40

Case: All closed
----------------
Open hoods: none

Room       Supply  Exhaust  Hoods  Surplus  Pressure
Corridor      400        0      0      400     +7.40
Chemistry     300      150    120       30     +8.90
Biology       200      220     40      -60     +2.60
Store          20       30      0      -10   unknown

Door      Sides                 Difference     Flow  Air goes to  Result
Entrance  Outside ↔ Corridor         -7.40  -370.00  Outside      free
D-101     Corridor → Chemistry       -1.50   -30.00  Corridor     REVERSED
D-102     Corridor → Biology         +4.80   +60.00  Biology      ok

Case: All open
--------------
Open hoods: FH-1, FH-2, FH-3

Room       Supply  Exhaust  Hoods  Surplus  Pressure
Corridor      400        0      0      400     -0.40
Chemistry     300      150    400     -250    -12.90
Biology       200      220    150     -170    -14.00
Store          20       30      0      -10   unknown

Door      Sides                 Difference     Flow  Air goes to  Result
Entrance  Outside ↔ Corridor         +0.40   +20.00  Corridor     free
D-101     Corridor → Chemistry      +12.50  +250.00  Chemistry    ok
D-102     Corridor → Biology        +13.60  +170.00  Biology      ok

Case: FH-1 only
---------------
Open hoods: FH-1

Room       Supply  Exhaust  Hoods  Surplus  Pressure
Corridor      400        0      0      400     +4.60
Chemistry     300      150    260     -110     -0.90
Biology       200      220     40      -60     -0.20
Store          20       30      0      -10   unknown

Door      Sides                 Difference     Flow  Air goes to  Result
Entrance  Outside ↔ Corridor         -4.60  -230.00  Outside      free
D-101     Corridor → Chemistry       +5.50  +110.00  Chemistry    ok
D-102     Corridor → Biology         +4.80   +60.00  Biology      ok
