frequency_mhz,intensity
81503.566,1.2
81879.876,4.1
83005.814,0.2
85137.513,0.31
86179.681,0.25
87997.798,0.55
90977.269,3.2
92006.537,0.15
93868.266,0.81
94997.639,0.4
97299.372,0.26
97979.057,2.4
100074.456,2.9
101234.500,0.33
104007.216,0.18
106345.626,0.5
109171.504,1.35
109461.029,0.22
