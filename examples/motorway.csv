time,range,speed,outside
0,303.7,119.6,7.41
2,302.6,120.0,
4,302.5,120.1,
6,301.9,119.9,
8,303.6,119.8,7.31
10,302.2,119.9,
12,301.5,119.7,
14,303.4,120.4,
16,303.0,120.4,7.43
18,301.5,120.2,
20,302.2,120.3,
22,303.1,120.4,
24,303.1,120.0,7.31
26,302.3,120.5,
28,302.1,120.6,
30,301.4,120.7,
32,301.5,120.5,7.41
34,302.1,120.3,
36,301.0,120.3,
38,301.8,120.8,
40,302.3,120.4,7.21
42,302.0,120.3,
44,301.0,120.1,
46,300.5,120.6,
48,301.5,120.6,7.20
50,302.0,120.7,
52,300.2,120.2,
54,301.9,121.0,
56,301.7,120.7,7.17
58,299.8,120.4,
60,300.0,121.0,
62,301.4,120.9,
64,299.7,120.5,7.17
66,301.3,120.4,
68,300.9,120.8,
70,300.3,121.1,
72,299.6,120.7,7.11
74,299.2,120.3,
76,299.6,120.4,
78,298.9,121.1,
80,299.3,121.0,7.33
82,300.2,120.8,
84,300.6,121.0,
86,300.0,120.7,
88,299.9,120.9,7.27
90,299.4,120.4,
92,300.1,120.7,
94,298.3,120.4,
96,300.0,120.5,7.21
98,299.5,120.9,
100,298.6,120.5,
102,298.8,120.2,
104,299.7,120.2,7.43
106,298.0,120.3,
108,299.4,120.8,
110,298.0,120.6,
112,298.5,120.7,7.12
114,299.2,120.9,
116,298.8,120.8,
118,299.2,120.4,
120,299.0,120.7,7.28
122,297.3,120.5,
124,298.9,120.2,
126,298.3,120.7,
128,298.1,120.0,7.30
130,297.3,120.6,
132,298.1,120.1,
134,298.5,120.4,
136,297.2,120.5,7.41
138,298.3,120.5,
140,297.7,120.3,
142,297.6,120.2,
144,298.3,120.0,7.08
146,297.6,120.1,
148,297.2,120.1,
150,296.4,119.8,
152,296.0,120.2,7.41
154,297.3,119.6,
156,297.8,120.2,
158,296.7,119.5,
160,297.4,120.0,7.30
162,295.5,120.0,
164,295.4,119.8,
166,295.6,119.6,
168,297.1,119.9,7.38
170,295.8,119.6,
172,296.4,119.3,
174,295.8,120.0,
176,296.5,119.9,7.17
178,296.3,119.8,
180,296.3,119.5,
182,295.0,119.1,
184,296.5,119.8,7.16
186,296.1,119.4,
188,295.8,119.7,
190,295.0,119.5,
192,294.8,119.4,7.06
194,294.7,119.2,
196,296.1,119.0,
198,295.6,119.0,
200,296.1,119.0,7.09
202,294.3,119.6,
204,295.2,119.6,
206,294.8,118.9,
208,294.3,119.2,7.45
210,293.9,119.0,
212,295.3,118.9,
214,295.5,119.0,
216,294.5,119.3,7.41
218,293.3,119.4,
220,293.5,119.3,
222,293.1,119.3,
224,293.3,118.9,7.06
226,293.6,119.0,
228,294.9,119.2,
230,293.5,119.5,
232,293.0,118.9,7.43
234,294.6,119.2,
236,294.6,118.7,
238,294.4,119.3,
