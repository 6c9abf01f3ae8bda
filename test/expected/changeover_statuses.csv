first,second,batches,status,distance,yield,abv,peak_charge,fusels,phenols
3,26,8,changeover unfinished,,226.57797232437343,72.49840358131111,1398.129867528039,2851.3549393438143,5.189469789717375
3,27,8,eligible,0.6965564654268788,229.97819090213625,71.51550412908317,1378.3976004531728,2811.768305343926,5.628848915738549
3,28,8,eligible,1.6769127657669942,232.88862480000827,70.51175873666458,1359.4491785100531,2779.854515314614,6.123202414166363
3,29,7,breaks phenols,,234.65608773333562,69.38698249239076,1339.9970386362486,2756.7956731600475,6.732098993834793
4,26,8,unsettled,,221.74809053894407,73.31179913573243,1422.7085387335871,2909.404085923252,4.832681891340233
4,27,8,changeover unfinished,,225.73114490396796,72.36538785725072,1402.537132664178,2861.7870604012564,5.22174313120124
4,28,8,changeover breaks yield,,229.16868198163414,71.39020159896029,1383.0519139357953,2821.396461713127,5.660838271950244
4,29,7,eligible,1.9011509376337765,231.30454784245637,70.26924255386845,1362.587791912616,2791.368036628626,6.228740545277547
5,26,8,unsettled,,216.22006959048454,74.06679204502083,1447.4222965192255,2975.974725591691,4.5106937909562586
5,27,8,changeover unfinished,,220.85366084426286,73.16830592821636,1426.8378554474039,2921.346058748225,4.868855832953649
5,28,8,changeover breaks yield,,224.8574618093188,72.2276202082419,1406.9411966927983,2872.5267124825873,5.256290945726509
5,29,8,changeover breaks yield,,228.33294681351344,71.2603722637067,1387.7067114360527,2831.715646896298,5.695712888167133
