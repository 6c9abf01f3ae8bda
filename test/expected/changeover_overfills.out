Cut at minutes 3 and 26.

Closest to the house style, once settled (LPA is litres of pure alcohol):
first  second  batches  distance   yield     abv  peak_charge  fusels  phenols
  min     min                        LPA       %            L  mg/LPA   mg/LPA
    3      26        8     0.353  226.58  72.498       1398.1  2851.4   5.1895
    3      27        8     0.697  229.98  71.516       1378.4  2811.8   5.6288
    3      28        8     1.677  232.89  70.512       1359.4  2779.9   6.1232
                          target       -  72.000            -       -   5.2000

Where everything goes in batch 8, with the recommended cuts:
              fresh  + returned  = collected  + recycled  + discarded
alcohol, L   250.00      215.76       226.58      217.98        21.20
water, L     750.00      182.37        85.95      181.71       664.71
fusels, mg   650000      328005       646054      331713          238
phenols, mg   10000        3863         1176        3818         8869

Changeover from minutes 0 and 22:
 batch  first  second  distance  outside   yield     abv  peak_charge  fusels  phenols
          min     min                        LPA       %            L  mg/LPA   mg/LPA
 today      0      22     1.587        -  225.80  73.954       1408.2  2864.3   4.6490
     1      1      23     1.344        -  223.98  73.668       1409.5  2796.7   4.7447
     2      2      24     1.146        -  222.52  73.435       1411.8  2782.3   4.8227
     3      3      25     0.979        -  221.26  73.234       1414.8  2781.9   4.8869
     4      3      26     0.978        -  231.26  73.225       1418.3  2823.3   4.8782
     5      3      26     0.850        -  230.23  73.067       1407.5  2839.8   4.9226
     6      3      26     0.723        -  229.31  72.924       1405.1  2844.9   4.9810
vatted      -       -     1.001        -  226.43  73.256       1418.3  2811.9   4.8734

Pairs of cuts tried: 12
   3 settled within every limit
   0 didn't settle in 200 batches
   1 broke the limit on phenols
   3 broke the limit on peak_charge
   0 didn't finish the changeover in 200 batches
   5 broke the limit on peak_charge in the changeover
