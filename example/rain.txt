# Running totals of rain, in mm.
hour 1
0     0.31  1.42
0     0     0.65

hour 2
0     0.31  4.87
0.12  0.9   2.2

hour 3
0     0.31  9.6
0.12  1.75  6.03
