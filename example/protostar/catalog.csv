molecule,frequency_mhz,strength,log_intensity,lower_energy_cm
HC3N,72783.83,,-4.1480,8.4975
HC3N,81881.476,,-3.9999,10.9254
HC3N,90979.004,,-3.8686,13.6567
HC3N,100076.402,,-3.7511,16.6915
HC3N,109173.656,,-3.6450,20.0298
HC3N,118270.753,,-3.5486,23.6716
HC3N,127367.681,,-3.4606,27.6169
HC3N,136464.426,,-3.3798,31.8657
OCS,72976.781,,-4.3917,6.0857
OCS,85139.104,,-4.1963,8.5200
OCS,97301.21,,-4.0287,11.3601
OCS,109463.065,,-3.8824,14.6058
OCS,121624.64,,-3.7532,18.2573
OCS,133785.903,,-3.6379,22.3145
OCS,145946.822,,-3.5342,26.7774
SiO,86846.96,,-5.2612,1.4485
SiO,130268.64,,-4.7404,4.3455
Plain,88000,1,,
Plain,95000,0.5,,
Plain,104000,0.8,,
