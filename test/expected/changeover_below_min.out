Cut at minutes 5 and 28.

Closest to the house style, once settled (LPA is litres of pure alcohol):
first  second  batches  distance   yield     abv  peak_charge  fusels  phenols
  min     min                        LPA       %            L  mg/LPA   mg/LPA
    5      28        8     0.180  224.86  72.228       1406.9  2872.5   5.2563
                          target       -  72.000            -       -   5.2000

Where everything goes in batch 8, with the recommended cuts:
              fresh  + returned  = collected  + recycled  + discarded
alcohol, L   250.00      228.29       224.86      230.38        23.05
water, L     750.00      178.65        86.46      178.03       664.16
fusels, mg   650000      410240       645909      413998          332
phenols, mg   10000        3691         1182        3650         8859

Changeover from minutes 2 and 34:
 batch  first  second  distance      outside   yield     abv  peak_charge  fusels  phenols
          min     min                            LPA       %            L  mg/LPA   mg/LPA
 today      2      34     9.836  peak_charge  242.68  63.234       1244.0  2677.0   10.601
     1      5      28     7.971  peak_charge  181.77  64.686       1245.0  2754.1   9.4885
     2      5      28     4.335  peak_charge  199.75  68.022       1348.7  2894.1   7.5324
     3      5      28     2.184  peak_charge  211.57  70.063       1374.9  2874.3   6.4030
     4      5      28     1.087            -  217.99  71.126       1390.1  2868.8   5.8323
     5      5      28     0.507            -  221.58  71.706       1398.8  2869.6   5.5272
     6      5      28     0.227            -  223.59  72.027       1403.8  2870.9   5.3596
     7      5      28     0.174            -  224.73  72.207       1406.6  2871.8   5.2668
vatted      -       -     2.169            -  211.57  70.063       1406.6  2859.8   6.3891

Pairs of cuts tried: 12
   8 settled within every limit
   0 didn't settle in 200 batches
   4 broke the limit on peak_charge
   0 broke the limit on phenols
   0 didn't finish the changeover in 200 batches
