Plan for days 1 to 28, in liters
Fills: 14. Magnets to warm: 1. Experiments postponed: 2.

Instruments to warm
Instrument  Kind             Warm on  Cold again       Cooldown
SQUID       magnet           day 6    day 15             90.000
STM         idle experiment  day 22   after this plan    45.000

Experiments
Experiment  Asked for  Outcome
STM         days 3-9   postponed to days 15-21
Fridge      days 8-17  postponed beyond this plan

Fills
Day  Instrument    Drawn  Transfer loss  Cooling  Received  Filled to
3    SQUID        17.790          2.790    0.000    15.000     30.000
4    NMR 600      12.527          2.527    0.000    10.000     50.000
4    Solenoid     23.053          3.053    0.000    20.000     50.000
9    NMR 600       8.316          2.316    0.000     6.000     46.000
9    Solenoid     14.632          2.632    0.000    12.000     42.000
12   NMR 600       6.211          2.211    0.000     4.000     44.000
12   Solenoid     10.422          2.422    0.000     8.000     38.000
14   NMR 600       4.106          2.106    0.000     2.000     42.000
14   Solenoid      6.211          2.211    0.000     4.000     34.000
15   NMR 600      31.474          3.474    0.000    28.000     68.000
15   Solenoid     60.948          4.948    0.000    56.000     86.000
15   SQUID       170.422         10.422   90.000    70.000     70.000
15   STM          96.737          6.737   45.000    45.000     45.000
26   SQUID        17.790          2.790    0.000    15.000     30.000

Magnets at the end
Magnet     Level  Minimum  Next fill
NMR 600   40.000   40.000     day 29
Solenoid  30.000   30.000     day 29
SQUID     15.000   15.000     day 29

Lab credit
Lab      Opening  Gas returned  Experiments  Closing  Magnets (free)
Kapitsa    0.000       148.831       96.737   52.094          62.634
Onnes      0.000       137.304        0.000  137.304         321.268

Balance
                   Store  Instruments       Gas     Lost
Opening           60.000      113.000     0.000    0.000
Delivered        400.000        0.000     0.000    0.000
Filled          -295.000      295.000     0.000    0.000
Transfer loss    -50.639        0.000    50.639    0.000
Cooling         -135.000        0.000   135.000    0.000
Boil-off           0.000     -323.000   323.000    0.000
Not recovered      0.000        0.000  -222.504  222.504
Liquefied        141.628        0.000  -141.628    0.000
Liquefier loss     0.000        0.000    -7.455    7.455
Store boil-off   -14.000        0.000     0.000   14.000
Closing          106.989       85.000   137.052  243.959
