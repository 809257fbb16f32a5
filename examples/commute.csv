time,range,speed,outside
0,100.8,49.8,0.46
1,100.7,49.8,
2,101.0,50.6,
3,101.5,50.5,
4,100.7,50.2,0.38
5,100.6,49.8,
6,100.6,50.6,
7,101.5,50.5,
8,101.4,49.9,0.36
9,101.1,50.4,
10,101.4,50.6,
11,100.3,50.3,
12,101.1,50.2,0.28
13,100.8,49.8,
14,101.4,50.6,
15,100.8,50.0,
16,101.3,50.3,0.52
17,101.2,50.2,
18,100.5,50.3,
19,100.5,49.9,
20,100.3,50.5,0.16
21,99.9,50.3,
22,100.2,50.2,
23,100.5,50.0,
24,101.2,49.9,0.27
25,100.0,50.3,
26,100.1,50.1,
27,100.7,50.0,
28,100.4,50.6,0.12
29,99.7,49.9,
30,100.7,50.3,
31,99.9,50.0,
32,99.8,50.2,0.06
33,100.5,50.6,
34,100.8,50.4,
35,100.8,49.7,
36,99.8,50.7,0.32
37,100.0,50.6,
38,100.2,50.5,
39,99.7,49.9,
40,99.9,49.8,0.13
41,100.6,50.0,
42,99.3,49.7,
43,99.4,50.5,
44,99.7,50.0,-0.01
45,100.5,50.1,
46,99.4,49.8,
47,99.2,49.9,
48,100.0,49.8,-0.07
49,99.7,49.9,
50,100.4,49.8,
51,99.7,50.5,
52,99.5,50.7,0.08
53,99.2,50.1,
54,98.9,50.1,
55,99.2,50.6,
56,100.0,50.2,-0.14
57,99.1,49.9,
58,99.1,49.9,
59,99.9,49.8,
60,98.8,45.6,0.05
61,100.1,40.1,
62,99.9,35.4,
63,99.7,30.4,
64,99.3,29.7,-0.13
65,99.8,30.5,
66,99.8,29.9,
67,99.4,30.4,
68,99.4,30.4,-0.03
69,99.3,30.3,
70,98.8,30.5,
71,99.7,29.7,
72,99.7,30.6,-0.01
73,98.4,30.5,
74,98.5,30.6,
75,99.2,29.7,
76,98.5,30.2,-0.08
77,99.2,30.5,
78,98.5,29.6,
79,99.4,29.6,
80,99.3,29.7,-0.02
81,99.2,30.5,
82,98.8,30.5,
83,98.3,30.3,
84,98.4,30.5,-0.06
85,98.6,30.1,
86,98.0,29.6,
87,98.7,30.1,
88,99.1,30.2,-0.35
89,98.3,30.4,
90,98.5,29.6,
91,98.9,30.4,
92,97.9,30.1,-0.28
93,98.8,29.9,
94,98.0,30.1,
95,99.0,29.7,
96,97.8,30.2,-0.11
97,98.3,30.0,
98,98.8,30.4,
99,97.6,30.5,
100,97.8,29.9,-0.17
101,98.1,30.4,
102,97.7,30.5,
103,97.7,29.7,
104,98.1,29.9,-0.32
105,98.6,30.3,
106,97.3,29.9,
107,98.1,30.1,
108,98.3,30.1,-0.53
109,97.6,30.4,
110,97.7,30.4,
111,98.6,30.2,
112,98.1,30.2,-0.47
113,98.4,30.1,
114,98.4,29.9,
115,98.3,30.4,
116,97.9,30.0,-0.57
117,98.1,30.0,
118,97.9,29.7,
119,97.0,29.7,
