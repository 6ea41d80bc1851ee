# Running totals of snow, in mm of water.
hour 1
0.43  0.2   0
1.1   0.06  0

hour 2
0.43  0.85  0.1
2.9   0.06  0

hour 3
0.43  0.87  0.1
7.9   0.06  0
