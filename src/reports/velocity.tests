// The velocity that's reported, and how far it may stray from the peaks' own.
import server/scenarios
import ../main { expect_report }

test "the velocity is the median of the lines that the report shows" with scenarios {
  report = """
    Molecules
    rank  molecule  verdict    km/s  score  peaks  unblended  absent  share
       1  A         accepted  0.000      3      3          3       0   0.0%

    Assigned peaks
         peak MHz  intensity  molecule  transition       rest MHz    km/s  predicted  note
     90000.000000          1  A                      90000.000000   0.000          1
    100000.000000          1  A                     100000.000000   0.000          1
    110000.200000          1  A                     110000.000000  -0.545          1

    Unidentified peaks
         peak MHz  intensity  may include  note
    100000.400000          1

    Absent lines: none

    """
  expect_report(
    report,
    peaks: "90000,1;100000,1;100000.4,1;110000.2,1",
    catalog: "A,90000,1;A,100000,1;A,110000,1",
    bands: "80000,120000,0.01",
  )
}

test "a spectrum that's exactly a molecule's doublets gets their velocity" with scenarios {
  report = """
    Molecules
    rank  molecule  verdict    km/s  score  peaks  unblended  absent  share
       1  A         accepted  0.000      6      6          6       0   0.0%

    Assigned peaks
        peak MHz  intensity  molecule  transition      rest MHz   km/s  predicted  note
    84000.000000        0.3  A                     84000.000000  0.000        0.3
    84000.390000       0.09  A                     84000.390000  0.000       0.09
    90000.000000        0.3  A                     90000.000000  0.000        0.3
    90000.420000       0.09  A                     90000.420000  0.000       0.09
    96000.000000        0.3  A                     96000.000000  0.000        0.3
    96000.450000       0.09  A                     96000.450000  0.000       0.09

    Unidentified peaks: none

    Absent lines: none

    """
  expect_report(
    report,
    peaks: "84000,0.3;84000.39,0.09;90000,0.3;90000.42,0.09;96000,0.3;96000.45,0.09",
    catalog: "A,84000,0.3;A,84000.39,0.09;A,90000,0.3;A,90000.42,0.09;A,96000,0.3;"
      + "A,96000.45,0.09",
    bands: "80000,120000,0.01",
  )
}

test "a spectrum that's exactly a molecule's shifted triplets gets their velocity" with scenarios {
  report = """
    Molecules
    rank  molecule  verdict    km/s  score  peaks  unblended  absent  share
       1  A         accepted  5.800      9      9          9       0   0.0%

    Assigned peaks
        peak MHz  intensity  molecule  transition      rest MHz   km/s  predicted  note
    83998.374876        0.1  A                     84000.000000  5.800        0.1
    83998.738869       0.04  A                     84000.364000  5.800       0.04
    83999.103862      0.025  A                     84000.729000  5.800      0.025
    89998.258795        0.1  A                     90000.000000  5.800        0.1
    89998.648788       0.04  A                     90000.390000  5.800       0.04
    89999.039780      0.025  A                     90000.781000  5.800      0.025
    95998.142715        0.1  A                     96000.000000  5.800        0.1
    95998.558707       0.04  A                     96000.416000  5.800       0.04
    95998.975699      0.025  A                     96000.833000  5.800      0.025

    Unidentified peaks: none

    Absent lines: none

    """
  expect_report(
    report,
    peaks: "83998.374876,0.1;83998.738869,0.04;83999.103862,0.025;89998.258795,0.1;"
      + "89998.648788,0.04;89999.039780,0.025;95998.142715,0.1;95998.558707,0.04;"
      + "95998.975699,0.025",
    catalog: "A,84000.000000,1;A,84000.364000,0.4;A,84000.729000,0.25;A,90000.000000,1;"
      + "A,90000.390000,0.4;A,90000.781000,0.25;A,96000.000000,1;A,96000.416000,0.4;"
      + "A,96000.833000,0.25",
    bands: "80000,120000,0.008",
  )
}

test "the velocity doesn't stray to put a missing main line outside the band" with scenarios {
  report = """
    Molecules
    rank  molecule  verdict    km/s  score  peaks  unblended  absent  share
       1  A         rejected  0.000      2      3          3       1  76.9%

    Assigned peaks: none

    Unidentified peaks
         peak MHz  intensity  may include  note
    100000.000000          1
    105000.000000          1
    110000.000000          1

    Absent lines
    molecule  transition      rest MHz  expected MHz  predicted  noise  peak
    A                     80000.200000  80000.200000         10   0.05  none

    """
  expect_report(
    report,
    peaks: "100000,1;105000,1;110000,1",
    catalog: "A,80000.2,10;A,100000,1;A,105000,1;A,110000,1",
    bands: "80000,120000,0.05",
  )
}

test "the velocity doesn't stray to put a missing main line in a noisier band" with scenarios {
  report = """
    Molecules
    rank  molecule  verdict    km/s  score  peaks  unblended  absent  share
       1  A         rejected  0.000      2      3          3       1  76.9%

    Assigned peaks: none

    Unidentified peaks
         peak MHz  intensity  may include  note
    100000.000000          1
    105000.000000          1
    110000.000000          1

    Absent lines
    molecule  transition      rest MHz  expected MHz  predicted  noise  peak
    A                     90000.000000  90000.000000         10   0.05  none

    """
  expect_report(
    report,
    peaks: "100000,1;105000,1;110000,1",
    catalog: "A,90000,10;A,100000,1;A,105000,1;A,110000,1",
    bands: "80000,89999.8,5;89999.8,120000,0.05",
  )
}

test "a move that keeps a line matched may put a missing one outside the band" with scenarios {
  report = """
    Molecules
    rank  molecule  verdict    km/s  score  peaks  unblended  absent  share
       1  A         accepted  0.600      4      4          4       0   0.0%

    Assigned peaks
         peak MHz  intensity  molecule  transition       rest MHz   km/s  predicted  note
     95000.000000          1  A                      95000.000000  0.000          1
    100000.000000          1  A                     100000.000000  0.000          1
    105000.000000          1  A                     105000.000000  0.000          1
    109999.412927          1  A                     110000.000000  1.600          1

    Unidentified peaks: none

    Absent lines: none

    """
  expect_report(
    report,
    peaks: "95000,1;100000,1;105000,1;109999.412927,1",
    catalog: "A,80000.1,10;A,95000,1;A,100000,1;A,105000,1;A,110000,1",
    bands: "80000,120000,0.05",
  )
}

test "a narrow range picks the fainter of two clouds" with scenarios {
  report = """
    Molecules
    rank  molecule  verdict    km/s  score  peaks  unblended  absent  share
       1  A         accepted  6.011      2      2          2       0   0.0%

    Assigned peaks
        peak MHz  intensity  molecule  transition       rest MHz   km/s  predicted  note
    89998.200000        0.6  A                      90000.000000  5.996        0.6
    99997.990000        0.3  A                     100000.000000  6.026        0.3

    Unidentified peaks
        peak MHz  intensity  may include  note
    89991.000000          2
    99990.000000          1

    Absent lines: none

    """
  expect_report(
    report,
    peaks: "89991,2;99990,1;89998.2,0.6;99997.99,0.3",
    catalog: "A,90000,1;A,100000,0.5",
    bands: "80000,120000,0.01",
    options: "--min-velocity 0 --max-velocity 12 --tolerance 0.2 --min-peaks 2",
  )
}

test "where moves to the median go round in a circle, the report has its lowest velocity"
    with scenarios {
  report = """
    Molecules
    rank  molecule  verdict    km/s  score  peaks  unblended  absent  share
       1  A         accepted  0.200      3      3          3       0   0.0%

    Assigned peaks
         peak MHz  intensity  molecule  transition       rest MHz   km/s  predicted  note
     89999.820000          1  A                      90000.000000  0.600          1
    100000.000000          1  A                     100000.000000  0.000          1
    109999.853000          1  A                     110000.000000  0.401          1

    Unidentified peaks: none

    Absent lines: none

    """
  expect_report(
    report,
    peaks: "89999.82,1;100000,1;109999.853,1",
    catalog: "A,90000,1;A,100000,1;A,110000,1",
    bands: "89999.895,120000,0.01",
    options: "--min-peaks 2",
    warning: "assign-lines: warning: no band covers 1 peak\n",
  )
}
