frequency_mhz,intensity
72782.422,4.0
72975.272,0.564
81879.892,3.62
85137.343,0.685
86845.367,0.438
87998.532,0.6
90977.244,2.59
94998.416,0.3
97299.198,0.875
100074.466,2.1
103998.265,0.48
109171.544,1.32
109460.801,1.07
118268.465,0.957
121622.125,1.18
127365.217,0.638
130266.25,0.88
133783.136,1.42
136461.786,0.341
145943.804,1.46
