low_mhz,high_mhz,noise
80000,98500,0.02
98500,110000,0.03
