speed, 1500,  2500,  3500
20,    0.290, 0.320, 0.350
35,    0.249, 0.268, 0.287
50,    0.240, 0.254, 0.267
75,    0.233, 0.242, 0.251
