speed, 1500,  2500,  3500
20,    0.205, 0.265, 0.310
35,    0.155, 0.200, 0.235
50,    0.130, 0.167, 0.198
75,    0.106, 0.136, 0.161
