speed, 1500,  2500,  3500
20,    0.220, 0.283, 0.330
35,    0.168, 0.215, 0.251
50,    0.138, 0.177, 0.209
75,    0.109, 0.141, 0.168
