No cuts can be recommended.

Pairs of cuts tried: 12
   0 settled within every limit
   2 didn't settle in 8 batches
   1 broke the limit on phenols
   9 didn't finish the changeover in 8 batches
   0 broke the limit on abv in the changeover
