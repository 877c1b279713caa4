speed, 1500,  2500,  3500
20,    0.280, 0.313, 0.346
45,    0.234, 0.251, 0.268
75,    0.226, 0.237, 0.248
