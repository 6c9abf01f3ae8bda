Cut at minutes 40 and 270.

Closest to the house style, once settled (LPA is litres of pure alcohol):
first  second  batches  distance   yield     abv  peak_charge  fusels  phenols
  min     min                        LPA       %            L  mg/LPA   mg/LPA
   40     270        8     0.260  225.73  72.365       1402.5  2861.8   5.2217
                          target       -  72.000            -       -   5.2000

Where everything goes in batch 8, with the recommended cuts:
              fresh  + returned  = collected  + recycled  + discarded
alcohol, L   250.00      222.03       225.73      224.19        22.11
water, L     750.00      180.51        86.20      179.87       664.44
fusels, mg   650000      368350       645994      372075          281
phenols, mg   10000        3777         1179        3734         8864

Changeover from minutes 38 and 265:
 batch  first  second  distance  outside   yield     abv  peak_charge  fusels  phenols
          min     min                        LPA       %            L  mg/LPA   mg/LPA
 today     38     265     0.504        -  224.77  72.681       1407.7  2873.6   5.0946
     1     39     266     0.559        -  225.15  72.739       1409.3  2865.6   5.0605
     2     40     267     0.586        -  225.32  72.767       1410.4  2863.1   5.0429
     3     40     268     0.612        -  226.49  72.794       1411.2  2866.8   5.0279
     4     40     269     0.596        -  227.34  72.773       1410.4  2865.0   5.0324
     5     40     270     0.549        -  227.98  72.718       1409.0  2861.3   5.0517
vatted      -       -     0.580        -  226.46  72.758       1411.2  2864.4   5.0431

Pairs of cuts tried: 1
  1 settled within every limit
  0 didn't settle in 200 batches
  0 didn't finish the changeover in 200 batches
