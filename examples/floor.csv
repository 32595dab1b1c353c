frequency,level
5,74
10,66
100,47
1000,37
10000,35
30000,36
