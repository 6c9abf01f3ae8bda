Cut at minutes 8 and 33.

Closest to the house style, once settled (LPA is litres of pure alcohol):
first  second  batches  distance   yield     abv  peak_charge  phenols
  min     min                        LPA       %            L   mg/LPA
    8      33       15     0.009  229.61  70.009       1385.7   6.2268
   18      41       14     0.030  211.37  70.030       1464.9   5.9458
   14      38       14     0.042  220.11  69.958       1431.0   6.0847
                          target       -  70.000            -        -

Where everything goes in batch 15, with the recommended cuts:
              fresh  + returned  = collected  + recycled  + discarded
alcohol, L   250.00      217.04       229.61      217.06        20.37
water, L     750.00      168.67        98.37      168.67       651.64
phenols, mg   10000        3479         1430        3479         8571

Pairs of cuts tried: 1,830
    169 settled within every limit
      0 didn't settle in 30 batches
    753 broke the limit on phenols
    908 broke the limit on yield
