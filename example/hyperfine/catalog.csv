molecule,transition,frequency_mhz,strength
Nitrile,9-8 a,80999.97,0.25
Nitrile,9-8 b,81000.0,0.35
Nitrile,9-8 c,81000.03,0.4
Nitrile,10-9 a,89999.97,0.2
Nitrile,10-9 b,90000.0,0.28
Nitrile,10-9 c,90000.03,0.32
Nitrile,11-10 a,98999.97,0.15
Nitrile,11-10 b,99000.0,0.21
Nitrile,11-10 c,99000.03,0.24
Nitrile,12-11 a,107999.97,0.1
Nitrile,12-11 b,108000.0,0.14
Nitrile,12-11 c,108000.03,0.16
Nitrile,13-12,117000,0.2
