Cut at minutes 2 and 24.

Closest to the house style, once settled (LPA is litres of pure alcohol):
first  second  batches  distance   yield     abv  peak_charge  phenols
  min     min                        LPA       %            L   mg/LPA
    2      24       17     3.850  225.13  73.850       1419.2   4.6366
    3      24       18     4.639  219.74  74.639       1445.2   4.3025
                          target       -  70.000            -        -

Where everything goes in batch 17, with the recommended cuts:
              fresh  + returned  = collected  + recycled  + discarded
alcohol, L   250.00      236.22       225.13      236.24        24.84
water, L     750.00      182.96        79.72      182.95       670.29
phenols, mg   10000        3698         1044        3697         8957

Pairs of cuts tried: 15
  15 settled within every limit
   0 didn't settle in 200 batches
   0 broke the limit on phenols
