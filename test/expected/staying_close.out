Keep today's cuts, at minutes 4 and 27.
Their distance is 0.260, against 0.180 at minutes 5 and 28.

Closest to the house style, once settled (LPA is litres of pure alcohol):
first  second  batches  distance   yield     abv  peak_charge  fusels  phenols
  min     min                        LPA       %            L  mg/LPA   mg/LPA
    5      28        8     0.180  224.86  72.228       1406.9  2872.5   5.2563
    4      27        8     0.260  225.73  72.365       1402.5  2861.8   5.2217
    3      26        8     0.353  226.58  72.498       1398.1  2851.4   5.1895
                          target       -  72.000            -       -   5.2000

Where everything goes in batch 8, with the recommended cuts:
              fresh  + returned  = collected  + recycled  + discarded
alcohol, L   250.00      222.03       225.73      224.19        22.11
water, L     750.00      180.51        86.20      179.87       664.44
fusels, mg   650000      368350       645994      372075          281
phenols, mg   10000        3777         1179        3734         8864

Pairs of cuts tried: 12
  11 settled within every limit
   0 didn't settle in 200 batches
   1 broke the limit on phenols
   0 didn't finish the changeover in 200 batches
