low_mhz,high_mhz,noise
70000,150000,0.01
