frequency_mhz,intensity
80998.433,2.0
89998.259,1.6
98998.085,1.2
116997.736,0.4
