No cuts can be recommended.

Pairs of cuts tried: 6
  0 settled within every limit
  0 didn't settle in 200 batches
  6 broke the limit on phenols
  0 didn't finish the changeover in 200 batches
