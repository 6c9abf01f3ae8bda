Cut at minutes 5 and 29.
Today's cuts, at minutes 5 and 28, are close enough to keep, but broke the limit on fusels in the changeover.

Closest to the house style, once settled (LPA is litres of pure alcohol):
first  second  batches  distance   yield     abv  peak_charge  fusels  phenols
  min     min                        LPA       %            L  mg/LPA   mg/LPA
    5      29        8     0.875  228.33  71.260       1387.7  2831.7   5.6957
                          target       -  72.000            -       -   5.2000

Where everything goes in batch 8, with the recommended cuts:
              fresh  + returned  = collected  + recycled  + discarded
alcohol, L   250.00      210.41       228.33      212.12        19.96
water, L     750.00      177.29        92.09      176.79       658.42
fusels, mg   650000      373864       646574      377082          208
phenols, mg   10000        3767         1301        3734         8732

Changeover from minutes 5 and 28:
 batch  first  second  distance  outside   yield     abv  peak_charge  fusels  phenols
          min     min                        LPA       %            L  mg/LPA   mg/LPA
 today      5      28     0.180        -  224.86  72.228       1406.9  2872.5   5.2563
     1      5      29     0.160        -  233.74  72.091       1408.4  2841.3   5.3032
     2      5      29     0.285        -  232.20  71.857       1396.8  2834.1   5.3881
     3      5      29     0.449        -  231.02  71.676       1394.0  2832.2   5.4729
vatted      -       -     0.280        -  232.32  71.875       1408.4  2835.8   5.3877

Pairs of cuts tried: 12
   1 settled within every limit
   0 didn't settle in 200 batches
   1 broke the limit on phenols
   0 didn't finish the changeover in 200 batches
  10 broke the limit on fusels in the changeover
