// Counting a line's components as one.
import server/scenarios { run_command }
import ../main { Example, expect_report, with_example, with_transitions }

test "the hyperfine example gives its report, and is tentative without the option" with scenarios {
  with_example(:hyperfine, () => {
    expect run_command("peaks catalog bands --hyperfine 0.1") == Example.hyperfine.result()
    expect run_command("peaks catalog bands").stdout.lines()[2]
      == "   1  Nitrile   tentative  5.799      1      4          1       3  13.3%"
  })
}

test "--hyperfine changes nothing if no lines are that close" with scenarios {
  with_example(:cloud, () => {
    expect run_command("peaks catalog bands --hyperfine {each("0", "0.000001", "1000")}")
      == Example.cloud.result()
  })
}

test "--hyperfine 0 joins only lines at the same frequency" with scenarios {
  report = """
    Twins is tentative at 5.799 km/s
    transition      rest MHz  expected MHz  predicted  noise      peak MHz  intensity  outcome
    1 a         81000.000000  80998.433186        0.8   0.01  80998.433000          2  unblended
    1 b         81000.000000  80998.433186        1.2   0.01  80998.433000          2  unblended
    2 a         90000.000000  89998.259096        0.6   0.01  89998.259000        1.6  unblended
    2 b         90000.000000  89998.259096          1   0.01  89998.259000        1.6  unblended
    3 a         99000.000000  98998.085005        0.4   0.01  98998.085000        1.3  blended
    3 b         99000.000001  98998.085006        0.8   0.01  98998.085000        1.3  blended

    """
  expect_report(
    report,
    peaks: "80998.433,2.0;89998.259,1.6;98998.085,1.3",
    catalog: "Twins,1 a,81000,0.4;Twins,1 b,81000,0.6;Twins,2 a,90000,0.3;Twins,2 b,90000,0.5;"
      + "Twins,3 a,99000,0.2;Twins,3 b,99000.000001,0.4",
    bands: "70000,150000,0.01",
    options: "--hyperfine 0 --explain Twins",
    columns: with_transitions,
  )
}

test "components are joined up to the limit exactly, and by a chain" with scenarios {
  report = """
    Molecules
    rank  molecule  verdict    km/s  score  peaks  unblended  absent  share
       1  Edge      accepted  5.799      4      4          3       0   0.0%

    Assigned peaks
         peak MHz  intensity  molecule  transition       rest MHz   km/s  predicted  note
     80998.433000          2  Edge      chain a      80999.950000  5.615        0.5
     80998.433000          2  Edge      chain b      81000.000000  5.800        0.7
     80998.433000          2  Edge      chain c      81000.050000  5.985        0.8
     89998.259000        1.6  Edge      at a         89999.975000  5.716        0.6
     89998.259000        1.6  Edge      at b         90000.025000  5.883          1
     98998.085000        1.3  Edge      over a       98999.975000  5.723        0.4  blend
     98998.085000        1.3  Edge      over b       99000.025001  5.875        0.8  blend
    107997.911000        0.9  Edge      single      108000.000000  5.799          1

    Unidentified peaks: none

    Absent lines: none

    """
  expect_report(
    report,
    peaks: "80998.433,2.0;89998.259,1.6;98998.085,1.3;107997.911,0.9",
    catalog: "Edge,chain c,81000.05,0.4;Edge,over a,98999.975,0.2;Edge,chain a,80999.95,0.25;"
      + "Edge,single,108000,0.5;Edge,at b,90000.025,0.5;Edge,over b,99000.025001,0.4;"
      + "Edge,at a,89999.975,0.3;Edge,chain b,81000.0,0.35",
    bands: "70000,150000,0.01",
    options: "--hyperfine 0.05",
    columns: with_transitions,
  )
}

test "a peak that holds only one line's components isn't a blend" with scenarios {
  report = """
    Molecules
    rank  molecule  verdict    km/s  score  peaks  unblended  absent  share
       1  Nitrile   accepted  5.799      3      3          3       0   0.0%

    Assigned peaks
        peak MHz  intensity  molecule  transition      rest MHz   km/s  predicted  note
    80998.433000          2  Nitrile   9-8 a       80999.970000  5.689        0.5
    80998.433000          2  Nitrile   9-8 b       81000.000000  5.800        0.7
    80998.433000          2  Nitrile   9-8 c       81000.030000  5.911        0.8
    89998.259000        1.6  Nitrile   10-9 a      89999.970000  5.699        0.4
    89998.259000        1.6  Nitrile   10-9 b      90000.000000  5.799       0.56
    89998.259000        1.6  Nitrile   10-9 c      90000.030000  5.899       0.64
    98998.085000        1.3  Nitrile   11-10 a     98999.970000  5.708        0.3
    98998.085000        1.3  Nitrile   11-10 b     99000.000000  5.799       0.42
    98998.085000        1.3  Nitrile   11-10 c     99000.030000  5.890       0.48

    Unidentified peaks: none

    Absent lines: none

    """
  expect_report(
    report,
    peaks: "80998.433,2.0;89998.259,1.6;98998.085,1.3",
    catalog: "Nitrile,9-8 a,80999.97,0.25;Nitrile,9-8 b,81000.0,0.35;Nitrile,9-8 c,81000.03,0.4;"
      + "Nitrile,10-9 a,89999.97,0.2;Nitrile,10-9 b,90000.0,0.28;Nitrile,10-9 c,90000.03,0.32;"
      + "Nitrile,11-10 a,98999.97,0.15;Nitrile,11-10 b,99000.0,0.21;"
      + "Nitrile,11-10 c,99000.03,0.24",
    bands: "70000,150000,0.01",
    options: "--hyperfine 0.1",
    columns: with_transitions,
  )
}

test "a plausible rival still makes a blend of a line's components" with scenarios {
  report = """
    Molecules
    rank  molecule  verdict     km/s  score  peaks  unblended  absent  share
       1  Rival     accepted   5.999      4      4          3       0   0.0%
       2  Nitrile   tentative  5.799      3      3          2       0   0.0%

    Assigned peaks
         peak MHz  intensity  molecule  transition       rest MHz   km/s  predicted  note
     89998.259000        2.1  Rival     p            90000.060000  5.999        0.5  blend
     89998.259000        2.1  Nitrile   10-9 a       89999.970000  5.699        0.4  blend, tentative
     89998.259000        2.1  Nitrile   10-9 b       90000.000000  5.799       0.56  blend, tentative
     89998.259000        2.1  Nitrile   10-9 c       90000.030000  5.899       0.64  blend, tentative
    103997.919000          1  Rival     q           104000.000000  5.999          1
    116997.658000        0.8  Rival     r           117000.000000  6.001        0.8
    130997.378000        0.7  Rival     s           131000.000000  6.000        0.7

    Unidentified peaks
        peak MHz  intensity  may include  note
    80998.433000          2  Nitrile
    98998.085000        1.2  Nitrile

    Absent lines: none

    """
  expect_report(
    report,
    peaks: "80998.433,2.0;89998.259,2.1;98998.085,1.2;103997.919,1.0;116997.658,0.8;130997.378,0.7",
    catalog: "Nitrile,9-8 a,80999.97,0.25;Nitrile,9-8 b,81000.0,0.35;Nitrile,9-8 c,81000.03,0.4;"
      + "Nitrile,10-9 a,89999.97,0.2;Nitrile,10-9 b,90000.0,0.28;Nitrile,10-9 c,90000.03,0.32;"
      + "Nitrile,11-10 a,98999.97,0.15;Nitrile,11-10 b,99000.0,0.21;"
      + "Nitrile,11-10 c,99000.03,0.24;Rival,p,90000.06,0.5;Rival,q,104000,1;Rival,r,117000,0.8;"
      + "Rival,s,131000,0.7",
    bands: "70000,150000,0.01",
    options: "--hyperfine 0.1",
    columns: with_transitions,
  )
}

test "resolved components give several peaks, and the missing ones count once" with scenarios {
  report = """
    Molecules
    rank  molecule  verdict    km/s  score  peaks  unblended  absent  share
       1  Wide      accepted  5.801      2      3          3       1  11.4%

    Assigned peaks
        peak MHz  intensity  molecule  transition      rest MHz   km/s  predicted  note
    88628.685000        1.2  Wide      1-0 a       88630.400000  5.801        1.2
    88630.085000          2  Wide      1-0 b       88631.800000  5.801          2
    88632.185000        0.7  Wide      1-0 c       88633.900000  5.801        0.7

    Unidentified peaks: none

    Absent lines
    molecule  transition      rest MHz  expected MHz  predicted  noise  peak
    Wide      1-0 e       88639.500000  88637.784821        0.3   0.01  none
    Wide      1-0 d       88636.600000  88634.884877        0.2   0.01  none

    """
  expect_report(
    report,
    peaks: "88628.685,1.2;88630.085,2.0;88632.185,0.7",
    catalog: "Wide,1-0 a,88630.4,0.6;Wide,1-0 b,88631.8,1;Wide,1-0 c,88633.9,0.35;"
      + "Wide,1-0 d,88636.6,0.1;Wide,1-0 e,88639.5,0.15",
    bands: "70000,150000,0.01",
    options: "--hyperfine 3",
    columns: with_transitions,
  )
}

test "a missing line counts once, and each component keeps its row" with scenarios {
  report = """
    Molecules
    rank  molecule  verdict    km/s  score  peaks  unblended  absent  share
       1  Nitrile   accepted  5.799      3      4          4       1  13.3%
       2  Plain     accepted  6.000      2      3          3       1  10.7%
       3  Decoy     rejected  3.001      1      3          3       2  37.2%

    Assigned peaks
         peak MHz  intensity  molecule  transition       rest MHz   km/s  predicted  note
     75998.479000          1  Plain     p            76000.000000  6.000          1
     80998.433000          2  Nitrile   9-8 a        80999.970000  5.689        0.5
     80998.433000          2  Nitrile   9-8 b        81000.000000  5.800        0.7
     80998.433000          2  Nitrile   9-8 c        81000.030000  5.911        0.8
     89998.259000        1.6  Nitrile   10-9 a       89999.970000  5.699        0.4
     89998.259000        1.6  Nitrile   10-9 b       90000.000000  5.799       0.56
     89998.259000        1.6  Nitrile   10-9 c       90000.030000  5.899       0.64
     98998.085000        1.2  Nitrile   11-10 a      98999.970000  5.708        0.3
     98998.085000        1.2  Nitrile   11-10 b      99000.000000  5.799       0.42
     98998.085000        1.2  Nitrile   11-10 c      99000.030000  5.890       0.48
    103997.919000        0.8  Plain     q           104000.000000  5.999        0.8
    116997.736000        0.4  Nitrile   13-12       117000.000000  5.801        0.4
    130997.378000        0.7  Plain     r           131000.000000  6.000        0.7

    Unidentified peaks
         peak MHz  intensity  may include  note
     84999.149000        0.5
     94999.049000       0.45
    111998.879000        0.4

    Absent lines
    molecule  transition       rest MHz   expected MHz  predicted  noise  peak
    Nitrile   12-11 c     108000.030000  107997.940914       0.32   0.01  none
    Nitrile   12-11 b     108000.000000  107997.910915       0.28   0.01  none
    Nitrile   12-11 a     107999.970000  107997.880915        0.2   0.01  none
    Plain     s           141000.000000  140997.178048        0.3   0.01  none
    Decoy     s c         122000.030000  121998.808748        0.2   0.01  none
    Decoy     s b         122000.000000  121998.778748      0.175   0.01  none
    Decoy     s a         121999.970000  121998.748749      0.125   0.01  none
    Decoy     (3 more)

    """
  expect_report(
    report,
    peaks: "75998.479,1.0;80998.433,2.0;84999.149,0.5;89998.259,1.6;94999.049,0.45;98998.085,1.2;"
      + "103997.919,0.8;111998.879,0.4;116997.736,0.4;130997.378,0.7",
    catalog: "Nitrile,9-8 a,80999.97,0.25;Nitrile,9-8 b,81000.0,0.35;Nitrile,9-8 c,81000.03,0.4;"
      + "Nitrile,10-9 a,89999.97,0.2;Nitrile,10-9 b,90000.0,0.28;Nitrile,10-9 c,90000.03,0.32;"
      + "Nitrile,11-10 a,98999.97,0.15;Nitrile,11-10 b,99000.0,0.21;"
      + "Nitrile,11-10 c,99000.03,0.24;Nitrile,12-11 a,107999.97,0.1;"
      + "Nitrile,12-11 b,108000.0,0.14;Nitrile,12-11 c,108000.03,0.16;Nitrile,13-12,117000,0.2;"
      + "Plain,p,76000,1;Plain,q,104000,0.8;Plain,r,131000,0.7;Plain,s,141000,0.3;"
      + "Decoy,p,85000,1;Decoy,q,95000,0.9;Decoy,r,112000,0.8;Decoy,s a,121999.97,0.25;"
      + "Decoy,s b,122000.0,0.35;Decoy,s c,122000.03,0.4;Decoy,t a,135999.97,0.15;"
      + "Decoy,t b,136000.0,0.21;Decoy,t c,136000.03,0.24",
    bands: "70000,150000,0.01",
    options: "--hyperfine 0.1",
    columns: with_transitions,
  )
}

test "a second weak peak doesn't excuse a missing line's components" with scenarios {
  report = """
    Molecules
    rank  molecule  verdict    km/s  score  peaks  unblended  absent  share
       1  A         rejected  0.000      2      3          3       1  50.0%

    Assigned peaks: none

    Unidentified peaks
         peak MHz  intensity  may include  note
     85000.000000          1
     90000.000000          1
    100000.000000          1
    110000.000000       0.12
    110000.300000       0.12

    Absent lines
    molecule  transition       rest MHz   expected MHz  predicted  noise  peak
    A                     109999.975000  109999.975000        0.5   0.01  0.12
    A                     109999.985000  109999.985000        0.5   0.01  0.12
    A                     109999.995000  109999.995000        0.5   0.01  0.12
    A         (3 more)

    """
  expect_report(
    report,
    peaks: "85000,1;90000,1;100000,1;110000,0.12;110000.3,0.12",
    catalog: "A,85000,1;A,90000,1;A,100000,1;A,109999.975,0.5;A,109999.985,0.5;"
      + "A,109999.995,0.5;A,110000.005,0.5;A,110000.015,0.5;A,110000.025,0.5",
    bands: "80000,120000,0.01",
    options: "--hyperfine 0.1",
  )
}

test "components are joined in both forms of one catalog" with scenarios {
  report = """
    Molecules
    rank  molecule  verdict    km/s  score  peaks  unblended  absent  share     K  basis
       1  Plain     accepted  0.000      3      3          3       0   0.0%
       2  Warm      accepted  0.000      3      3          3       0   0.0%  30.0  fitted

    Assigned peaks
         peak MHz  intensity  molecule  transition       rest MHz    km/s  predicted  note
     84000.000000          2  Warm                   83999.980000  -0.071          1
     84000.000000          2  Warm                   84000.020000   0.071          1
     87000.000000        0.6  Plain                  86999.980000  -0.069        0.3
     87000.000000        0.6  Plain                  87000.020000   0.069        0.3
     96000.000000      1.234  Warm                   95999.980000  -0.062     0.6172
     96000.000000      1.234  Warm                   96000.020000   0.062     0.6171
    101000.000000        0.6  Plain                 100999.980000  -0.059        0.3
    101000.000000        0.6  Plain                 101000.020000   0.059        0.3
    108000.000000      0.461  Warm                  107999.980000  -0.056     0.2305
    108000.000000      0.461  Warm                  108000.020000   0.056     0.2305
    117000.000000        0.6  Plain                 116999.980000  -0.051        0.3
    117000.000000        0.6  Plain                 117000.020000   0.051        0.3

    Unidentified peaks: none

    Absent lines: none

    """
  expect_report(
    report,
    peaks: "84000,2.0000;96000,1.2343;108000,0.4610;87000,0.6;101000,0.6;117000,0.6",
    catalog: "Warm,83999.98,,-4,2;Warm,84000.02,,-4,2;Warm,95999.98,,-3.9,15;"
      + "Warm,96000.02,,-3.9,15;Warm,107999.98,,-3.8,40;Warm,108000.02,,-3.8,40;"
      + "Plain,86999.98,0.5,,;Plain,87000.02,0.5,,;Plain,100999.98,0.5,,;"
      + "Plain,101000.02,0.5,,;Plain,116999.98,0.5,,;Plain,117000.02,0.5,,",
    bands: "80000,120000,0.01",
    options: "--temperature 100 --hyperfine 0.05",
    columns: "molecule,frequency_mhz,strength,log_intensity,lower_energy_cm",
  )
}
