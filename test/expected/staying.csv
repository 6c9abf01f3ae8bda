first,second,batches,status,distance,yield,abv,peak_charge,fusels,phenols
4,27,8,eligible,0.26019160367315153,225.73114490396796,72.36538785725072,1402.537132664178,2861.7870604012564,5.22174313120124
4,28,8,eligible,0.7814543305551946,229.16868198163414,71.39020159896029,1383.0519139357953,2821.396461713127,5.660838271950244
5,27,8,eligible,0.9496221826023143,220.85366084426286,73.16830592821636,1426.8378554474039,2921.346058748225,4.868855832953649
5,28,8,eligible,0.1795628601398764,224.8574618093188,72.2276202082419,1406.9411966927983,2872.5267124825873,5.256290945726509
