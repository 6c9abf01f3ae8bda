Cut at minutes 3 and 27.

Closest to the house style, once settled (LPA is litres of pure alcohol):
first  second  batches  distance   yield     abv  peak_charge  fusels  phenols
  min     min                        LPA       %            L  mg/LPA   mg/LPA
    3      27        8     0.697  229.98  71.516       1378.4  2811.8   5.6288
    3      28        8     1.677  232.89  70.512       1359.4  2779.9   6.1232
    4      29        7     1.901  231.30  70.269       1362.6  2791.4   6.2287
                          target       -  72.000            -       -   5.2000

Where everything goes in batch 8, with the recommended cuts:
              fresh  + returned  = collected  + recycled  + discarded
alcohol, L   250.00      197.18       229.98      198.98        18.22
water, L     750.00      181.22        91.60      180.68       658.93
fusels, mg   650000      291606       646645      294816          144
phenols, mg   10000        3953         1295        3918         8741

Changeover from minutes 2 and 34:
 batch  first  second  distance  outside   yield     abv  peak_charge  fusels  phenols
          min     min                        LPA       %            L  mg/LPA   mg/LPA
 today      2      34     9.836  phenols  242.68  63.234       1244.0  2677.0   10.601
     1      3      32     9.100  phenols  223.59  63.814       1245.0  2692.2   10.165
     2      3      30     6.808  phenols  220.16  65.790       1279.3  2827.0   8.8785
     3      3      28     4.693  phenols  215.07  67.686       1308.1  2856.9   7.7215
     4      3      27     3.041  phenols  215.73  69.243       1339.0  2847.2   6.8498
     5      3      27     1.958        -  222.21  70.295       1360.8  2825.6   6.2911
     6      3      27     1.313        -  226.15  70.919       1369.6  2816.7   5.9550
     7      3      27     0.956        -  228.35  71.264       1374.7  2813.4   5.7668
     8      3      27     0.756        -  229.60  71.457       1377.5  2811.9   5.6605
vatted      -       -     3.595  phenols  222.61  68.731       1377.5  2811.0   7.1466

Pairs of cuts tried: 12
   3 settled within every limit
   0 didn't settle in 200 batches
   1 broke the limit on phenols
   0 didn't finish the changeover in 200 batches
   5 broke the limit on yield in the changeover
   3 broke the limit on fusels in the changeover
