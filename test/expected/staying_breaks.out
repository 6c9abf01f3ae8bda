Cut at minutes 5 and 28.
Today's cuts, at minutes 4 and 27, are close enough to keep, but broke the limit on yield.

Closest to the house style, once settled (LPA is litres of pure alcohol):
first  second  batches  distance   yield     abv  peak_charge  fusels  phenols
  min     min                        LPA       %            L  mg/LPA   mg/LPA
    5      28        8     0.180  224.86  72.228       1406.9  2872.5   5.2563
    5      27        8     0.950  220.85  73.168       1426.8  2921.3   4.8689
                          target       -  72.000            -       -   5.2000

Where everything goes in batch 8, with the recommended cuts:
              fresh  + returned  = collected  + recycled  + discarded
alcohol, L   250.00      228.29       224.86      230.38        23.05
water, L     750.00      178.65        86.46      178.03       664.16
fusels, mg   650000      410240       645909      413998          332
phenols, mg   10000        3691         1182        3650         8859

Changeover from minutes 4 and 27:
 batch  first  second  distance  outside   yield     abv  peak_charge  fusels  phenols
          min     min                        LPA       %            L  mg/LPA   mg/LPA
 today      4      27     0.260    yield  225.73  72.365       1402.5  2861.8   5.2217
     1      5      28     0.195        -  223.70  72.045       1404.1  2789.0   5.3361
     2      5      28     0.174        -  224.79  72.217       1406.8  2840.2   5.2579
     3      5      28     0.223        -  225.41  72.314       1408.3  2859.9   5.2111
vatted      -       -     0.167        -  224.63  72.192       1408.3  2829.8   5.2682

Pairs of cuts tried: 12
   4 settled within every limit
   0 didn't settle in 200 batches
   1 broke the limit on phenols
   7 broke the limit on yield
   0 didn't finish the changeover in 200 batches
