Molecules
rank  molecule  verdict     km/s  score  peaks  unblended  absent  share      K  basis
   1  HC3N      accepted   5.800      8      8          8       0   0.0%    9.9  fitted
   2  OCS       accepted   6.199      7      7          7       0   0.0%   86.3  fitted
   3  Plain     accepted   5.001      3      3          3       0   0.0%
   4  SiO       tentative  5.499      2      2          2       0   0.0%  150.0  assumed

Assigned peaks
     peak MHz  intensity  molecule  transition       rest MHz   km/s  predicted  note
 72782.422000          4  HC3N                   72783.830000  5.799          4
 72975.272000      0.564  OCS                    72976.781000  6.199     0.5366
 81879.892000       3.62  HC3N                   81881.476000  5.799      3.404
 85137.343000      0.685  OCS                    85139.104000  6.201     0.6967
 87998.532000        0.6  Plain                  88000.000000  5.001        0.6
 90977.244000       2.59  HC3N                   90979.004000  5.800      2.704
 94998.416000        0.3  Plain                  95000.000000  4.999        0.3
 97299.198000      0.875  OCS                    97301.210000  6.199      0.862
100074.466000        2.1  HC3N                  100076.402000  5.800      2.014
103998.265000       0.48  Plain                 104000.000000  5.001       0.48
109171.544000       1.32  HC3N                  109173.656000  5.800      1.412
109460.801000       1.07  OCS                   109463.065000  6.201      1.027
118268.465000      0.957  HC3N                  118270.753000  5.800     0.9339
121622.125000       1.18  OCS                   121624.640000  6.199      1.184
127365.217000      0.638  HC3N                  127367.681000  5.800     0.5841
133783.136000       1.42  OCS                   133785.903000  6.200       1.33
136461.786000      0.341  HC3N                  136464.426000  5.800     0.3461
145943.804000       1.46  OCS                   145946.822000  6.199       1.46

Unidentified peaks
     peak MHz  intensity  may include  note
 86845.367000      0.438  SiO
130266.250000       0.88  SiO

Absent lines: none
