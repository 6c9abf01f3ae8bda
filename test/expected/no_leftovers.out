Cut at minutes 0 and 60.

Closest to the house style, once settled (LPA is litres of pure alcohol):
first  second  batches  distance   yield     abv  peak_charge  phenols
  min     min                        LPA       %            L   mg/LPA
    0      60        1    26.625  249.36  43.375       1000.0   24.865
                          target       -  70.000            -        -

Where everything goes in batch 1, with the recommended cuts:
              fresh  + returned  = collected  + recycled  + discarded
alcohol, L   250.00        0.00       249.36        0.00         0.64
water, L     750.00        0.00       325.53        0.00       424.47
phenols, mg   10000           0         6200           0         3800

Pairs of cuts tried: 1
  1 settled within every limit
  0 didn't settle in 200 batches
