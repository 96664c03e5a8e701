// Which peak a line takes, and whether it's absent there.
import server/scenarios { run_command, write_file }
import ../main { Example, expect_report, with_example }

test "a peak that's too weak is shown beside its absent line" with scenarios {
  with_example(:cloud, () => {
    write_file("peaks", Example.cloud.file("peaks.csv") + "99006.935,0.11\n")
    expect run_command("peaks catalog bands --factor 2").stdout.contains("0.375   0.03  0.11\n")
    expect run_command("peaks catalog bands --factor 2 --explain Decoy").stdout
      .contains("0.11  absent: the peak is too weak\n")
  })
}

test "an undetectable line explains its peak, but isn't counted" with scenarios {
  with_example(:cloud, () => {
    write_file("peaks", Example.cloud.file("peaks.csv") + "90684.593,0.07\n")
    report = run_command("peaks catalog bands").stdout
    expect report.lines()[..9] == Example.cloud.file("report.txt").lines()[..9]
    expect report.contains("90686.381000  5.911      0.024  not counted\n")
    expect run_command("peaks catalog bands --explain CCS").stdout
      .contains("0.07  assigned, but not counted\n")
  })
}

test "a second weak peak doesn't excuse strong missing lines" with scenarios {
  report = """
    Molecules
    rank  molecule  verdict    km/s  score  peaks  unblended  absent  share
       1  A         rejected  0.000      0      3          3       3  47.4%

    Assigned peaks: none

    Unidentified peaks
         peak MHz  intensity  may include  note
     85000.000000          1
     90000.000000          1
    100000.000000          1
    110000.000000        0.2
    110000.300000        0.2

    Absent lines
    molecule  transition       rest MHz   expected MHz  predicted  noise  peak
    A                     110000.000000  110000.000000        0.9   0.01   0.2
    A                     110000.000000  110000.000000        0.9   0.01   0.2
    A                     110000.000000  110000.000000        0.9   0.01   0.2

    """
  expect_report(
    report,
    peaks: "85000,1;90000,1;100000,1;110000,0.2;110000.3,0.2",
    catalog: "A,85000,1;A,90000,1;A,100000,1;A,110000,0.9;A,110000,0.9;A,110000,0.9",
    bands: "80000,120000,0.01",
  )
}

test "lines move together to a peak that's enough for their sum" with scenarios {
  report = """
    Molecules
    rank  molecule  verdict    km/s  score  peaks  unblended  absent  share
       1  A         accepted  0.000      4      4          3       0   0.0%

    Assigned peaks
         peak MHz  intensity  molecule  transition       rest MHz    km/s  predicted  note
     85000.000000          1  A                      85000.000000   0.000          1
     90000.000000          1  A                      90000.000000   0.000          1
    100000.000000          1  A                     100000.000000   0.000          1
    110000.300000          1  A                     110000.000000  -0.818        0.5  blend
    110000.300000          1  A                     110000.000000  -0.818        0.5  blend

    Unidentified peaks
         peak MHz  intensity  may include  note
    110000.000000       0.05

    Absent lines: none

    """
  expect_report(
    report,
    peaks: "85000,1;90000,1;100000,1;110000,0.05;110000.3,1",
    catalog: "A,85000,1;A,90000,1;A,100000,1;A,110000,0.5;A,110000,0.5",
    bands: "80000,120000,0.01",
  )
}
