Molecules
rank  molecule  verdict       km/s  score  peaks  unblended  absent  share
   1  CCS       accepted     5.910      4      4          4       0   0.0%
   2  HC3N      accepted     5.814      4      4          3       0   0.0%
   3  OCS       accepted     5.599      3      3          3       0   0.0%
   4  Rival     tentative    7.501      3      3          2       0   0.0%
   5  CS        tentative    5.801      1      1          1       0   0.0%
   6  Decoy     rejected   -21.000      1      3          3       2  57.6%
No detectable line matches: SiO

Assigned peaks
     peak MHz  intensity  molecule  transition       rest MHz   km/s  predicted  note
 81503.566000        1.2  CCS       6(7)-5(6)    81505.170000  5.900        1.2
 81879.876000        4.1  HC3N      9-8          81881.468000  5.829        4.1
 85137.513000       0.31  OCS       7-6          85139.103000  5.599       0.31
 86179.681000       0.25  CCS       7(6)-6(5)    86181.391000  5.948       0.24
 90977.269000        3.2  HC3N      10-9         90979.023000  5.780       3.28
 93868.266000       0.81  CCS       7(8)-6(7)    93870.107000  5.880       0.84
 97299.372000       0.26  OCS       8-7          97301.209000  5.660      0.279
100074.456000        2.9  HC3N      11-10       100076.392000  5.800      2.255  blend
100074.456000        2.9  Rival     a           100076.960000  7.501     0.6875  blend, tentative
106345.626000        0.5  CCS       8(9)-7(8)   106347.726000  5.920       0.48
109171.504000       1.35  HC3N      12-11       109173.634000  5.849      1.435
109461.029000       0.22  OCS       9-8         109463.063000  5.571      0.217

Unidentified peaks
     peak MHz  intensity  may include  note
 83005.814000        0.2
 87997.798000       0.55  Rival
 92006.537000       0.15
 94997.639000        0.4  Rival
 97979.057000        2.4  CS
101234.500000       0.33
104007.216000       0.18

Absent lines
molecule  transition       rest MHz   expected MHz  predicted  noise  peak
Decoy     d            99000.000000   99006.934798      0.375   0.03  none
Decoy     e           102000.000000  102007.144943     0.3375   0.03  none
