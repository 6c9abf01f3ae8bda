Keep today's cuts, at minutes 6 and 29.
Their distance is 0.145, against 0.180 at minutes 5 and 28.

Closest to the house style, once settled (LPA is litres of pure alcohol):
first  second  batches  distance   yield     abv  peak_charge  fusels  phenols
  min     min                        LPA       %            L  mg/LPA   mg/LPA
    5      28        8     0.180  224.86  72.228       1406.9  2872.5   5.2563
                          target       -  72.000            -       -   5.2000

Where everything goes in batch 8, with the recommended cuts:
              fresh  + returned  = collected  + recycled  + discarded
alcohol, L   250.00      234.54       223.96      236.57        24.02
water, L     750.00      176.80        86.73      176.20       663.87
fusels, mg   650000      453701       645770      457539          392
phenols, mg   10000        3606         1185        3567         8854

Pairs of cuts tried: 12
  11 settled within every limit
   0 didn't settle in 200 batches
   1 broke the limit on phenols
   0 didn't finish the changeover in 200 batches
