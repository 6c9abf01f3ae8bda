Cut at minutes 5 and 28.

Closest to the house style, once settled (LPA is litres of pure alcohol):
first  second  batches  distance   yield     abv  peak_charge      a�      a�  Status
  min     min                        LPA       %            L  mg/LPA  mg/LPA  mg/LPA
    5      28        8     0.180  224.86  72.228       1406.9  2872.5  5.2563       0
                          target       -  72.000            -       -  5.2000       -

Where everything goes in batch 8, with the recommended cuts:
             fresh  + returned  = collected  + recycled  + discarded
alcohol, L  250.00      228.29       224.86      230.38        23.05
water, L    750.00      178.65        86.46      178.03       664.16
a�, mg      650000      410240       645909      413998          332
a�, mg       10000        3691         1182        3650         8859
Status, mg       0           0            0           0            0

Pairs of cuts tried: 4
  3 settled within every limit
  0 didn't settle in 200 batches
  1 broke the limit on a�
