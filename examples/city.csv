time,range
0,100.3
1,99.8
2,100.1
3,99.6
4,100.2
5,98.9
6,99.1
7,98.7
