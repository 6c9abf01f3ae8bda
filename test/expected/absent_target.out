Cut at minutes 2 and 21.

Closest to the house style, once settled (LPA is litres of pure alcohol):
first  second  batches  distance   yield     abv  peak_charge  phenols   smoke
  min     min                        LPA       %            L   mg/LPA  mg/LPA
    2      21       18     0.500  209.43  76.481       1488.4   3.6134       0
    2      22       18     0.500  215.44  75.668       1464.8   3.9206       0
    3      21       18     0.500  201.75  77.070       1514.6   3.3841       0
    3      22       18     0.500  208.51  76.325       1491.2   3.6578       0
                          target       -       -            -        -  1.0000

Where everything goes in batch 18, with the recommended cuts:
              fresh  + returned  = collected  + recycled  + discarded
alcohol, L   250.00      306.23       209.43      306.26        40.55
water, L     750.00      182.17        64.40      182.17       685.60
phenols, mg   10000        3228          757        3227         9244
smoke, mg         0           0            0           0            0

Pairs of cuts tried: 4
  4 settled within every limit
  0 didn't settle in 200 batches
  0 broke the limit on phenols
