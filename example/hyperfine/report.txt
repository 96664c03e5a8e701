Molecules
rank  molecule  verdict    km/s  score  peaks  unblended  absent  share
   1  Nitrile   accepted  5.799      3      4          4       1  13.3%

Assigned peaks
     peak MHz  intensity  molecule  transition       rest MHz   km/s  predicted  note
 80998.433000          2  Nitrile   9-8 a        80999.970000  5.689        0.5
 80998.433000          2  Nitrile   9-8 b        81000.000000  5.800        0.7
 80998.433000          2  Nitrile   9-8 c        81000.030000  5.911        0.8
 89998.259000        1.6  Nitrile   10-9 a       89999.970000  5.699        0.4
 89998.259000        1.6  Nitrile   10-9 b       90000.000000  5.799       0.56
 89998.259000        1.6  Nitrile   10-9 c       90000.030000  5.899       0.64
 98998.085000        1.2  Nitrile   11-10 a      98999.970000  5.708        0.3
 98998.085000        1.2  Nitrile   11-10 b      99000.000000  5.799       0.42
 98998.085000        1.2  Nitrile   11-10 c      99000.030000  5.890       0.48
116997.736000        0.4  Nitrile   13-12       117000.000000  5.801        0.4

Unidentified peaks: none

Absent lines
molecule  transition       rest MHz   expected MHz  predicted  noise  peak
Nitrile   12-11 c     108000.030000  107997.940914       0.32   0.01  none
Nitrile   12-11 b     108000.000000  107997.910915       0.28   0.01  none
Nitrile   12-11 a     107999.970000  107997.880915        0.2   0.01  none
