// Which peak a line takes, and whether it's absent there.
import server/scenarios { run_command, write_file }
import ../main { Example, expect_report, with_example }

test "a peak that's too weak is shown beside its absent line" with scenarios {
  with_example(:cloud, () => {
    write_file("peaks", Example.cloud.file("peaks.csv") + "99006.935,0.11\n")
    expect run_command("peaks catalog bands --factor 2").stdout.contains("0.375   0.03  0.11\n")
    expect run_command("peaks catalog bands --factor 2 --explain Decoy").stdout
      .contains("0.11  absent: the peak is too weak\n")
  })
}

test "an undetectable line explains its peak, but isn't counted" with scenarios {
  with_example(:cloud, () => {
    write_file("peaks", Example.cloud.file("peaks.csv") + "90684.593,0.07\n")
    report = run_command("peaks catalog bands").stdout
    expect report.lines()[..9] == Example.cloud.file("report.txt").lines()[..9]
    expect report.contains("90686.381000  5.911      0.024  not counted\n")
    expect run_command("peaks catalog bands --explain CCS").stdout
      .contains("0.07  assigned, but not counted\n")
  })
}

test "a second weak peak doesn't excuse strong missing lines" with scenarios {
  report = """
    Molecules
    rank  molecule  verdict    km/s  score  peaks  unblended  absent  share
       1  A         rejected  0.000      0      3          3       3  47.4%

    Assigned peaks: none

    Unidentified peaks
         peak MHz  intensity  may include  note
     85000.000000          1
     90000.000000          1
    100000.000000          1
    110000.000000        0.2
    110000.300000        0.2

    Absent lines
    molecule  transition       rest MHz   expected MHz  predicted  noise  peak
    A                     110000.000000  110000.000000        0.9   0.01   0.2
    A                     110000.000000  110000.000000        0.9   0.01   0.2
    A                     110000.000000  110000.000000        0.9   0.01   0.2

    """
  expect_report(
    report,
    peaks: "85000,1;90000,1;100000,1;110000,0.2;110000.3,0.2",
    catalog: "A,85000,1;A,90000,1;A,100000,1;A,110000,0.9;A,110000,0.9;A,110000,0.9",
    bands: "80000,120000,0.01",
  )
}

test "lines move together to a peak that's enough for their sum" with scenarios {
  report = """
    Molecules
    rank  molecule  verdict    km/s  score  peaks  unblended  absent  share
       1  A         accepted  0.000      4      4          3       0   0.0%

    Assigned peaks
         peak MHz  intensity  molecule  transition       rest MHz    km/s  predicted  note
     85000.000000          1  A                      85000.000000   0.000          1
     90000.000000          1  A                      90000.000000   0.000          1
    100000.000000          1  A                     100000.000000   0.000          1
    110000.300000          1  A                     110000.000000  -0.818        0.5  blend
    110000.300000          1  A                     110000.000000  -0.818        0.5  blend

    Unidentified peaks
         peak MHz  intensity  may include  note
    110000.000000       0.05

    Absent lines: none

    """
  expect_report(
    report,
    peaks: "85000,1;90000,1;100000,1;110000,0.05;110000.3,1",
    catalog: "A,85000,1;A,90000,1;A,100000,1;A,110000,0.5;A,110000,0.5",
    bands: "80000,120000,0.01",
  )
}

// One molecule with a line of each outcome, and one that's far outside the band.
const varied_peaks = "85000,1;90000,1;95000,1;100000,0.8;103000,3;106000,0.05;112000,0.02"

const varied_catalog = "A,85000,1;A,90000,1;A,95000,1;A,100000,0.4;A,100000.05,0.4;"
  + "A,103000,0.2;A,106000,0.3;A,109000,0.1;A,112000,0.02;A,115000,0.01;A,125000,5;"
  + "Far,200000,1;Far,210000,1"

test "--explain tells all of a line's outcomes apart" with scenarios {
  report = """
    A is accepted at 0.000 km/s
    transition       rest MHz   expected MHz  predicted  noise       peak MHz  intensity  outcome
                 85000.000000   85000.000000          1   0.01   85000.000000          1  unblended
                 90000.000000   90000.000000          1   0.01   90000.000000          1  unblended
                 95000.000000   95000.000000          1   0.01   95000.000000          1  unblended
                100000.000000  100000.000000        0.4   0.01  100000.000000        0.8  blended
                100000.050000  100000.050000        0.4   0.01  100000.000000        0.8  blended
                103000.000000  103000.000000        0.2   0.01  103000.000000          3  under a stronger peak
                106000.000000  106000.000000        0.3   0.01  106000.000000       0.05  absent: the peak is too weak
                109000.000000  109000.000000        0.1   0.01                            absent
                112000.000000  112000.000000       0.02   0.01  112000.000000       0.02  assigned, but not counted
                115000.000000  115000.000000       0.01   0.01                            too faint
                125000.000000  125000.000000          5                                   outside the bands

    """
  expect_report(
    report,
    peaks: varied_peaks,
    catalog: varied_catalog,
    bands: "80000,120000,0.01",
    options: "--explain A",
  )
}

test "the report puts a line of each outcome in its place" with scenarios {
  report = """
    Molecules
    rank  molecule  verdict    km/s  score  peaks  unblended  absent  share
       1  A         accepted  0.000      2      4          3       2   9.5%
    No detectable line matches: Far

    Assigned peaks
         peak MHz  intensity  molecule  transition       rest MHz   km/s  predicted  note
     85000.000000          1  A                      85000.000000  0.000          1
     90000.000000          1  A                      90000.000000  0.000          1
     95000.000000          1  A                      95000.000000  0.000          1
    100000.000000        0.8  A                     100000.000000  0.000        0.4  blend
    100000.000000        0.8  A                     100000.050000  0.150        0.4  blend
    112000.000000       0.02  A                     112000.000000  0.000       0.02  not counted

    Unidentified peaks
         peak MHz  intensity  may include  note
    103000.000000          3  A
    106000.000000       0.05

    Absent lines
    molecule  transition       rest MHz   expected MHz  predicted  noise  peak
    A                     106000.000000  106000.000000        0.3   0.01  0.05
    A                     109000.000000  109000.000000        0.1   0.01  none

    """
  expect_report(report, peaks: varied_peaks, catalog: varied_catalog, bands: "80000,120000,0.01")
}

test "--sigma, --factor and the quieter of two bands decide which lines are absent" with scenarios {
  report = """
    Molecules
    rank  molecule  verdict    km/s  score  peaks  unblended  absent  share
       1  A         rejected  0.000      1      3          3       2  21.1%

    Assigned peaks: none

    Unidentified peaks
         peak MHz  intensity  may include  note
     85000.000000          1
     90000.000000          1
     95000.000000          1
    100000.000000        0.2

    Absent lines
    molecule  transition       rest MHz   expected MHz  predicted  noise  peak
    A                     100000.000000  100000.000000        0.5   0.05   0.2
    A                     105000.000000  105000.000000        0.3   0.05  none

    """
  expect_report(
    report,
    peaks: "85000,1;90000,1;95000,1;100000,0.2",
    catalog: "A,85000,1;A,90000,1;A,95000,1;A,100000,0.5;A,105000,0.3;A,115000,0.3",
    bands: "80000,120000,0.1;80000,110000,0.05",
    options: "--sigma 5 --factor 2",
  )
}

test "a weak line that moves onto a strong line's peak is buried there" with scenarios {
  report = """
    A is accepted at 0.000 km/s
    transition       rest MHz   expected MHz  predicted  noise       peak MHz  intensity  outcome
                 85000.000000   85000.000000          1   0.01   85000.000000          1  unblended
                 90000.000000   90000.000000          1   0.01   90000.000000          1  unblended
                 95000.000000   95000.000000          1   0.01   95000.000000          1  unblended
                100000.000000  100000.000000        0.1   0.01  100000.200000        1.1  under a stronger peak
                100000.200000  100000.200000          1   0.01  100000.200000        1.1  blended

    """
  expect_report(
    report,
    peaks: "85000,1;90000,1;95000,1;100000,0.01;100000.2,1.1",
    catalog: "A,85000,1;A,90000,1;A,95000,1;A,100000,0.1;A,100000.2,1",
    bands: "80000,120000,0.01",
    options: "--explain A",
  )
}
