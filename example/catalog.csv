molecule,transition,frequency_mhz,strength
HC3N,9-8,81881.468,1.0
HC3N,10-9,90979.023,0.8
HC3N,11-10,100076.392,0.55
HC3N,12-11,109173.634,0.35
HC3N,13-12,118270.732,0.2
OCS,7-6,85139.103,1.0
OCS,8-7,97301.209,0.9
OCS,9-8,109463.063,0.7
CCS,6(7)-5(6),81505.170,1.0
CCS,7(6)-6(5),86181.391,0.2
CCS,7(7)-6(6),90686.381,0.02
CCS,7(8)-6(7),93870.107,0.7
CCS,8(9)-7(8),106347.726,0.4
CS,2-1,97980.953,1.0
CS,3-2,146969.029,0.6
SiO,2-1,86846.985,1.0
Rival,a,100076.960,1.0
Rival,b,88000.000,0.8
Rival,c,95000.000,0.6
Decoy,a,83000.000,0.5
Decoy,b,92000.000,0.4
Decoy,c,104000.000,0.5
Decoy,d,99000.000,1.0
Decoy,e,102000.000,0.9
