// The limit on the scale, and then shared scales.
import server/scenarios { write_file }
import ../main { Example, expect_report, verdict_of, with_example }

test "a peak below the noise doesn't excuse a molecule's absent lines" with scenarios {
  with_example(:cloud, () => {
    write_file("peaks", Example.cloud.file("peaks.csv") + "99006.935,0.07\n")
    expect verdict_of("Decoy", "--factor 2") == "rejected"
  })
}

test "one low peak doesn't excuse strong missing lines" with scenarios {
  report = """
    Molecules
    rank  molecule  verdict    km/s  score  peaks  unblended  absent  share
       1  A         rejected  0.000      0      3          3       3  44.4%

    Assigned peaks: none

    Unidentified peaks
         peak MHz  intensity  may include  note
     90000.000000        0.7
    100000.000000        0.7
    110000.000000       0.16

    Absent lines
    molecule  transition       rest MHz   expected MHz  predicted  noise  peak
    A                      95000.000000   95000.000000       0.56   0.05  none
    A                     105000.000000  105000.000000       0.56   0.05  none
    A                     115000.000000  115000.000000       0.56   0.05  none

    """
  expect_report(
    report,
    peaks: "90000,0.7;100000,0.7;110000,0.16",
    catalog: "A,90000,1;A,100000,1;A,110000,1;A,95000,0.8;A,105000,0.8;A,115000,0.8",
    bands: "80000,120000,0.05",
  )
}

test "a scale of exactly half the median may be used" with scenarios {
  report = """
    Molecules
    rank  molecule  verdict    km/s  score  peaks  unblended  absent  share
       1  A         accepted  0.000      3      3          3       0   0.0%

    Assigned peaks
         peak MHz  intensity  molecule  transition       rest MHz   km/s  predicted  note
     90000.000000       0.32  A                      90000.000000  0.000       0.16
    100000.000000       0.32  A                     100000.000000  0.000       0.16
    110000.000000       0.16  A                     110000.000000  0.000       0.16

    Unidentified peaks: none

    Absent lines: none

    """
  expect_report(
    report,
    peaks: "90000,0.32;100000,0.32;110000,0.16",
    catalog: "A,90000,1;A,100000,1;A,110000,1;A,95000,0.8;A,105000,0.8;A,115000,0.8",
    bands: "80000,120000,0.05",
  )
}

test "triplets that are each below the noise leave a molecule tentative" with scenarios {
  report = """
    Molecules
    rank  molecule  verdict     km/s  score  peaks  unblended  absent  share
       1  A         tentative  0.000      0      0          0       0   0.0%

    Assigned peaks: none

    Unidentified peaks
         peak MHz  intensity  may include  note
     90000.000000        0.3  A
    100000.000000        0.3  A
    110000.000000        0.3  A

    Absent lines: none

    """
  expect_report(
    report,
    peaks: "90000,0.3;100000,0.3;110000,0.3",
    catalog: "A,89999.98,1;A,90000,1;A,90000.02,1;A,99999.98,1;A,100000,1;A,100000.02,1;"
      + "A,109999.98,1;A,110000,1;A,110000.02,1;A,85000,1;A,95000,1;A,105000,1;"
      + "A,115000,1",
    bands: "80000,120000,0.05",
  )
}

test "only the lines that are detectable at a shared scale count" with scenarios {
  report = """
    Molecules
    rank  molecule  verdict     km/s  score  peaks  unblended  absent  share
       1  A         tentative  0.000      2      2          2       0   0.0%

    Assigned peaks: none

    Unidentified peaks
         peak MHz  intensity  may include  note
     90000.000000       0.48  A
    100000.000000       0.48  A

    Absent lines: none

    """
  expect_report(
    report,
    peaks: "90000,0.48;100000,0.48",
    catalog: "A,89999.98,0.14;A,90000,0.2;A,90000.02,0.14;A,99999.98,0.14;A,100000,0.2;"
      + "A,100000.02,0.14;A,95000,0.14;A,105000,0.14",
    bands: "80000,120000,0.05",
  )
}

test "a line that's missing even at the shared scale still rejects a molecule" with scenarios {
  report = """
    Molecules
    rank  molecule  verdict    km/s  score  peaks  unblended  absent  share
       1  A         rejected  0.000      2      3          0       1  40.0%

    Assigned peaks: none

    Unidentified peaks
         peak MHz  intensity  may include  note
     90000.000000        0.3
    100000.000000        0.3
    110000.000000        0.3

    Absent lines
    molecule  transition      rest MHz  expected MHz  predicted  noise  peak
    A                     95000.000000  95000.000000        0.9   0.05  none

    """
  expect_report(
    report,
    peaks: "90000,0.3;100000,0.3;110000,0.3",
    catalog: "A,89999.98,1;A,90000,1;A,90000.02,1;A,99999.98,1;A,100000,1;A,100000.02,1;"
      + "A,109999.98,1;A,110000,1;A,110000.02,1;A,95000,6",
    bands: "80000,120000,0.05",
  )
}

test "a shared scale that gets a molecule accepted is used, though the usual ones spare it"
    with scenarios {
  report = """
    Molecules
    rank  molecule  verdict    km/s  score  peaks  unblended  absent  share
       1  A         accepted  0.000      3      3          3       0   0.0%

    Assigned peaks
         peak MHz  intensity  molecule  transition       rest MHz   km/s  predicted  note
     90000.000000       1.35  A                      90000.000000  0.000     0.7297
    100000.000000       1.35  A                     100000.000000  0.000     0.7297
    110000.000000       1.35  A                     110000.000000  0.000     0.7297

    Unidentified peaks: none

    Absent lines: none

    """
  expect_report(
    report,
    peaks: "90000,1.35;100000,1.35;110000,1.35",
    catalog: "A,90000,1;A,90000,0.35;A,90000,0.25;A,90000,0.25;A,100000,1;A,100000,0.35;"
      + "A,100000,0.25;A,100000,0.25;A,110000,1;A,110000,0.35;A,110000,0.25;A,110000,0.25",
    bands: "80000,120000,0.1",
  )
}

test "a line that's below the noise at that shared scale changes nothing" with scenarios {
  report = """
    Molecules
    rank  molecule  verdict    km/s  score  peaks  unblended  absent  share
       1  A         accepted  0.000      3      3          3       0   0.0%

    Assigned peaks
         peak MHz  intensity  molecule  transition       rest MHz   km/s  predicted  note
     90000.000000       1.35  A                      90000.000000  0.000     0.7297
    100000.000000       1.35  A                     100000.000000  0.000     0.7297
    110000.000000       1.35  A                     110000.000000  0.000     0.7297

    Unidentified peaks: none

    Absent lines: none

    """
  expect_report(
    report,
    peaks: "90000,1.35;100000,1.35;110000,1.35",
    catalog: "A,90000,1;A,90000,0.35;A,90000,0.25;A,90000,0.25;A,100000,1;A,100000,0.35;"
      + "A,100000,0.25;A,100000,0.25;A,110000,1;A,110000,0.35;A,110000,0.25;A,110000,0.25;"
      + "A,85000,0.4",
    bands: "80000,120000,0.1",
    options: "--max-absent {each(0, 20)}",
  )
}
