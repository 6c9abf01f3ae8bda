Keep today's cuts, at minutes 4 and 26.
Their distance is 1.163, against 0.180 at minutes 5 and 28.

Closest to the house style, once settled (LPA is litres of pure alcohol):
first  second  batches  distance   yield     abv  peak_charge  fusels  phenols
  min     min                        LPA       %            L  mg/LPA   mg/LPA
    5      28        8     0.180  224.86  72.228       1406.9  2872.5   5.2563
                          target       -  72.000            -       -   5.2000

Where everything goes in batch 9, with the recommended cuts:
              fresh  + returned  = collected  + recycled  + discarded
alcohol, L   250.00      243.83       222.40      245.33        26.09
water, L     750.00      180.70        80.53      180.26       669.92
fusels, mg   650000      410603       646946      413176          482
phenols, mg   10000        3621         1063        3591         8966

Pairs of cuts tried: 12
  11 settled within every limit
   0 didn't settle in 200 batches
   1 broke the limit on phenols
   0 didn't finish the changeover in 200 batches
