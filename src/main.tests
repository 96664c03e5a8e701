// These tests run the real main on a simulated machine.
import server/scenarios { CommandResult, run_command, start_command, write_file }

const example_files = embed "../example/"

pub table Example | folder: Str {
  cloud           | ""
  protostar       | "protostar/"
  hyperfine       | "hyperfine/"
}

pub fn Example.file(self, name: Str) -> Text {
  (_, contents) = example_files.first_where(it => it.0 == "{@folder}{name}")
    else panic("the example has no such file")
  contents.utf8_lossy()
}

// What the command gives when it prints the example's report.
pub fn Example.result(self) -> CommandResult { CommandResult { stdout: @file("report.txt") } }

fn with_files(peaks: Str, catalog: Str, bands: Str, scene: fn()) {
  files = [("peaks", peaks.bytes), ("catalog", catalog.bytes), ("bands", bands.bytes)]
  scenarios.run(main, autostart: false, files: files, scene)
}

// Runs the scene with the example's three files, named peaks, catalog and bands.
pub fn with_example(it: Example, scene: fn()) {
  with_files(it.file("peaks.csv"), it.file("catalog.csv"), it.file("bands.csv"), scene)
}

// Other columns that a test's catalog may have.
pub const with_transitions = "molecule,transition,frequency_mhz,strength"
pub const with_energies = "molecule,frequency_mhz,log_intensity,lower_energy_cm"

// Each file is given without its header, and with semicolons between its rows.
pub fn expect_report(
  report: Str,
  peaks: Str,
  catalog: Str,
  bands: Str,
  options: Str = "",
  columns: Str = "molecule,frequency_mhz,strength",
) {
  with_files(
    "frequency_mhz,intensity;{peaks}".replace(";", "\n"),
    "{columns};{catalog}".replace(";", "\n"),
    "low_mhz,high_mhz,noise;{bands}".replace(";", "\n"),
    () => {
      expect run_command("peaks catalog bands {options}") == CommandResult { stdout: report }
    },
  )
}

// Runs the example, and returns a molecule's verdict.
fn verdict_of(name: Str, options: Str) -> Text? {
  for row in run_command("peaks catalog bands {options}").stdout.lines() {
    if row.is_empty() { break }
    if row.words().get(1) == name { return "{try row.words().get(2)}" }
  }

  none
}

fn refusal(exit_code: u8, message: Str) -> CommandResult {
  CommandResult { exit_code, stderr: "assign-lines: {message}\n" }
}

test "the example gives its report" with scenarios {
  with_example(:cloud, () => {
    expect run_command("peaks catalog bands") == Example.cloud.result()
  })
}

test "each option changes a verdict" with scenarios {
  with_example(:cloud, () => {
    expect verdict_of("OCS", "") == "accepted"
    expect verdict_of("OCS", "--min-peaks 4") == "tentative"
    expect verdict_of("OCS", "--tolerance 0.04") == "rejected"
    expect verdict_of("OCS", "--min-velocity 7") is none
    expect verdict_of("OCS", "--max-velocity -7") is none
    expect verdict_of("OCS", "--factor 1") != "accepted"
    expect verdict_of("Decoy", "") == "rejected"
    expect verdict_of("Decoy", "--max-absent 60") == "accepted"
    expect verdict_of("OCS", "--sigma 10") == "tentative"
    expect verdict_of("Decoy", "--sigma 20") is none
  })
}

test "--explain says what became of each line" with scenarios {
  with_example(:cloud, () => {
    rows = run_command("peaks catalog bands --explain HC3N").stdout.lines().map(row => "{row}")
    expect rows[0] == "HC3N is accepted at 5.814 km/s"
    expect rows[2..].map(row => (row.split_text("  ").last() else "").trim())
      == ["unblended", "unblended", "blended", "unblended", "outside the bands"]
    expect run_command("peaks catalog bands --explain CCS").stdout.count("too faint") == 1
    expect run_command("peaks catalog bands --explain SiO").stdout
      == "SiO has no detectable line that matches a peak\n"
    expect run_command("peaks catalog bands --explain H2O")
      == refusal(2, "the catalog has no molecule named H2O")
  })
}

test "a peak that's too weak is shown beside its absent line" with scenarios {
  with_example(:cloud, () => {
    write_file("peaks", Example.cloud.file("peaks.csv") + "99006.935,0.11\n")
    expect run_command("peaks catalog bands --factor 2").stdout.contains("0.375   0.03  0.11\n")
    expect run_command("peaks catalog bands --factor 2 --explain Decoy").stdout
      .contains("0.11  absent: the peak is too weak\n")
  })
}

test "a peak below the noise doesn't excuse a molecule's absent lines" with scenarios {
  with_example(:cloud, () => {
    write_file("peaks", Example.cloud.file("peaks.csv") + "99006.935,0.07\n")
    expect verdict_of("Decoy", "--factor 2") == "rejected"
  })
}

test "an undetectable line explains its peak, but isn't counted" with scenarios {
  with_example(:cloud, () => {
    write_file("peaks", Example.cloud.file("peaks.csv") + "90684.593,0.07\n")
    report = run_command("peaks catalog bands").stdout
    expect report.lines()[..9] == Example.cloud.file("report.txt").lines()[..9]
    expect report.contains("90686.381000  5.911      0.024  not counted\n")
    expect run_command("peaks catalog bands --explain CCS").stdout
      .contains("0.07  assigned, but not counted\n")
  })
}

test "a bad option is refused" with scenarios {
  option = each(
    "--min-peaks 0",
    "--min-peaks 2.5",
    "--tolerance 0",
    "--min-velocity 101",
    "--max-velocity 299792.458",
    "--max-absent 101",
    "--sigma 0.5",
    "--factor nan",
    "--hyperfine 1000.000001",
    "--hyperfine -0.000001",
    "--hyperfine 0.0000001",
    "--hyperfine nan",
    "--temperature 2.9",
    "--temperature 1000.1",
    "--temperature 12.55",
  )
  with_example(:cloud, () => {
    result = run_command("peaks catalog bands {option}")
    expect result.exit_code == 2 and result.stdout == ""
    expect result.stderr.contains(option.cut(' ').0)
  })
}

test "a bad file is named" with scenarios {
  with_example(:cloud, () => {
    expect run_command("peaks nothing bands") == refusal(2, "nothing: no such file or folder")
    expect run_command("peaks bands catalog")
      == refusal(1, "bands: line 1: the header has no column named molecule")
  })
}

test "bands that miss the peaks get a warning" with scenarios {
  with_example(:cloud, () => {
    write_file("bands", "low_mhz,high_mhz,noise\n80,110,0.02\n")
    expect run_command("peaks catalog bands").stderr
      == "assign-lines: warning: no band covers 18 peaks\n"
  })
}

test "a name can't send the terminal a command" with scenarios {
  with_example(:cloud, () => {
    write_file("catalog", "molecule,frequency_mhz,strength\nA\u{1b}c,5,1\nB\u{1b}c,101234.5,1\n")
    result = run_command("peaks catalog bands")
    expect result.stdout.count("\u{fffd}c") == 3 and not result.stdout.contains("\u{1b}")
  })
}

test "a reader that goes away ends the tool with 141" with scenarios {
  with_example(:cloud, () => {
    process = start_command("peaks catalog bands")
    process.close_output()
    expect process.wait_for_exit(1m) == 141
  })
}

test "one low peak doesn't excuse strong missing lines" with scenarios {
  report = """
    Molecules
    rank  molecule  verdict    km/s  score  peaks  unblended  absent  share
       1  A         rejected  0.000      0      3          3       3  44.4%

    Assigned peaks: none

    Unidentified peaks
         peak MHz  intensity  may include  note
     90000.000000        0.7
    100000.000000        0.7
    110000.000000       0.16

    Absent lines
    molecule  transition       rest MHz   expected MHz  predicted  noise  peak
    A                      95000.000000   95000.000000       0.56   0.05  none
    A                     105000.000000  105000.000000       0.56   0.05  none
    A                     115000.000000  115000.000000       0.56   0.05  none

    """
  expect_report(
    report,
    peaks: "90000,0.7;100000,0.7;110000,0.16",
    catalog: "A,90000,1;A,100000,1;A,110000,1;A,95000,0.8;A,105000,0.8;A,115000,0.8",
    bands: "80000,120000,0.05",
  )
}

test "a scale of exactly half the median may be used" with scenarios {
  report = """
    Molecules
    rank  molecule  verdict    km/s  score  peaks  unblended  absent  share
       1  A         accepted  0.000      3      3          3       0   0.0%

    Assigned peaks
         peak MHz  intensity  molecule  transition       rest MHz   km/s  predicted  note
     90000.000000       0.32  A                      90000.000000  0.000       0.16
    100000.000000       0.32  A                     100000.000000  0.000       0.16
    110000.000000       0.16  A                     110000.000000  0.000       0.16

    Unidentified peaks: none

    Absent lines: none

    """
  expect_report(
    report,
    peaks: "90000,0.32;100000,0.32;110000,0.16",
    catalog: "A,90000,1;A,100000,1;A,110000,1;A,95000,0.8;A,105000,0.8;A,115000,0.8",
    bands: "80000,120000,0.05",
  )
}

test "the velocity doesn't stray to put a missing main line outside the band" with scenarios {
  report = """
    Molecules
    rank  molecule  verdict    km/s  score  peaks  unblended  absent  share
       1  A         rejected  0.000      2      3          3       1  76.9%

    Assigned peaks: none

    Unidentified peaks
         peak MHz  intensity  may include  note
    100000.000000          1
    105000.000000          1
    110000.000000          1

    Absent lines
    molecule  transition      rest MHz  expected MHz  predicted  noise  peak
    A                     80000.200000  80000.200000         10   0.05  none

    """
  expect_report(
    report,
    peaks: "100000,1;105000,1;110000,1",
    catalog: "A,80000.2,10;A,100000,1;A,105000,1;A,110000,1",
    bands: "80000,120000,0.05",
  )
}

test "the velocity doesn't stray to put a missing main line in a noisier band" with scenarios {
  report = """
    Molecules
    rank  molecule  verdict    km/s  score  peaks  unblended  absent  share
       1  A         rejected  0.000      2      3          3       1  76.9%

    Assigned peaks: none

    Unidentified peaks
         peak MHz  intensity  may include  note
    100000.000000          1
    105000.000000          1
    110000.000000          1

    Absent lines
    molecule  transition      rest MHz  expected MHz  predicted  noise  peak
    A                     90000.000000  90000.000000         10   0.05  none

    """
  expect_report(
    report,
    peaks: "100000,1;105000,1;110000,1",
    catalog: "A,90000,10;A,100000,1;A,105000,1;A,110000,1",
    bands: "80000,89999.8,5;89999.8,120000,0.05",
  )
}

test "a move that keeps a line matched may put a missing one outside the band" with scenarios {
  report = """
    Molecules
    rank  molecule  verdict    km/s  score  peaks  unblended  absent  share
       1  A         accepted  0.600      4      4          4       0   0.0%

    Assigned peaks
         peak MHz  intensity  molecule  transition       rest MHz   km/s  predicted  note
     95000.000000          1  A                      95000.000000  0.000          1
    100000.000000          1  A                     100000.000000  0.000          1
    105000.000000          1  A                     105000.000000  0.000          1
    109999.412927          1  A                     110000.000000  1.600          1

    Unidentified peaks: none

    Absent lines: none

    """
  expect_report(
    report,
    peaks: "95000,1;100000,1;105000,1;109999.412927,1",
    catalog: "A,80000.1,10;A,95000,1;A,100000,1;A,105000,1;A,110000,1",
    bands: "80000,120000,0.05",
  )
}

test "triplets that are each below the noise leave a molecule tentative" with scenarios {
  report = """
    Molecules
    rank  molecule  verdict     km/s  score  peaks  unblended  absent  share
       1  A         tentative  0.000      0      0          0       0   0.0%

    Assigned peaks: none

    Unidentified peaks
         peak MHz  intensity  may include  note
     90000.000000        0.3  A
    100000.000000        0.3  A
    110000.000000        0.3  A

    Absent lines: none

    """
  expect_report(
    report,
    peaks: "90000,0.3;100000,0.3;110000,0.3",
    catalog: "A,89999.98,1;A,90000,1;A,90000.02,1;A,99999.98,1;A,100000,1;A,100000.02,1;"
      + "A,109999.98,1;A,110000,1;A,110000.02,1;A,85000,1;A,95000,1;A,105000,1;"
      + "A,115000,1",
    bands: "80000,120000,0.05",
  )
}

test "only the lines that are detectable at a shared scale count" with scenarios {
  report = """
    Molecules
    rank  molecule  verdict     km/s  score  peaks  unblended  absent  share
       1  A         tentative  0.000      2      2          2       0   0.0%

    Assigned peaks: none

    Unidentified peaks
         peak MHz  intensity  may include  note
     90000.000000       0.48  A
    100000.000000       0.48  A

    Absent lines: none

    """
  expect_report(
    report,
    peaks: "90000,0.48;100000,0.48",
    catalog: "A,89999.98,0.14;A,90000,0.2;A,90000.02,0.14;A,99999.98,0.14;A,100000,0.2;"
      + "A,100000.02,0.14;A,95000,0.14;A,105000,0.14",
    bands: "80000,120000,0.05",
  )
}

test "a line that's missing even at the shared scale still rejects a molecule" with scenarios {
  report = """
    Molecules
    rank  molecule  verdict    km/s  score  peaks  unblended  absent  share
       1  A         rejected  0.000      2      3          0       1  40.0%

    Assigned peaks: none

    Unidentified peaks
         peak MHz  intensity  may include  note
     90000.000000        0.3
    100000.000000        0.3
    110000.000000        0.3

    Absent lines
    molecule  transition      rest MHz  expected MHz  predicted  noise  peak
    A                     95000.000000  95000.000000        0.9   0.05  none

    """
  expect_report(
    report,
    peaks: "90000,0.3;100000,0.3;110000,0.3",
    catalog: "A,89999.98,1;A,90000,1;A,90000.02,1;A,99999.98,1;A,100000,1;A,100000.02,1;"
      + "A,109999.98,1;A,110000,1;A,110000.02,1;A,95000,6",
    bands: "80000,120000,0.05",
  )
}

test "--no-fit judges molecules with energies at the assumed temperature" with scenarios {
  report = """
    Molecules
    rank  molecule  verdict     km/s  score  peaks  unblended  absent  share      K  basis
       1  OCS       accepted   6.199      7      7          7       0   0.0%  150.0  assumed
       2  HC3N      accepted   5.800      5      5          5       0   0.0%  150.0  assumed
       3  Plain     accepted   5.001      3      3          3       0   0.0%
       4  SiO       tentative  5.499      2      2          2       0   0.0%  150.0  assumed

    Assigned peaks
         peak MHz  intensity  molecule  transition       rest MHz   km/s  predicted  note
     72975.272000      0.564  OCS                    72976.781000  6.199     0.4849
     85137.343000      0.685  OCS                    85139.104000  6.201     0.6423
     87998.532000        0.6  Plain                  88000.000000  5.001        0.6
     94998.416000        0.3  Plain                  95000.000000  4.999        0.3
     97299.198000      0.875  OCS                    97301.210000  6.199     0.8132
    100074.466000        2.1  HC3N                  100076.402000  5.800     0.4412
    103998.265000       0.48  Plain                 104000.000000  5.001       0.48
    109171.544000       1.32  HC3N                  109173.656000  5.800     0.5071
    109460.801000       1.07  OCS                   109463.065000  6.201     0.9938
    118268.465000      0.957  HC3N                  118270.753000  5.800      0.573
    121622.125000       1.18  OCS                   121624.640000  6.199       1.18
    127365.217000      0.638  HC3N                  127367.681000  5.800      0.638
    133783.136000       1.42  OCS                   133785.903000  6.200      1.368
    136461.786000      0.341  HC3N                  136464.426000  5.800     0.7012
    145943.804000       1.46  OCS                   145946.822000  6.199      1.554

    Unidentified peaks
         peak MHz  intensity  may include  note
     72782.422000          4  HC3N
     81879.892000       3.62  HC3N
     86845.367000      0.438  SiO
     90977.244000       2.59  HC3N
    130266.250000       0.88  SiO

    Absent lines: none

    """
  with_example(:protostar, () => {
    expect run_command("peaks catalog bands --temperature 150 --no-fit")
      == CommandResult { stdout: report }
    expect run_command("peaks catalog bands --temperature 150 --explain SiO").stdout
      .starts_with("SiO is tentative at 5.499 km/s and 150.0 K (assumed)\n")
    expect run_command("peaks catalog bands --temperature 150 --explain Plain").stdout
      .starts_with("Plain is accepted at 5.001 km/s\n")
  })
}

test "energies need a temperature, and strengths ignore one" with scenarios {
  with_example(:protostar, () => {
    expect run_command("peaks catalog bands {each("", "--no-fit")}")
      == refusal(2, "a catalog with energies needs --temperature")
    write_file("peaks", Example.cloud.file("peaks.csv"))
    write_file("catalog", Example.cloud.file("catalog.csv"))
    write_file("bands", Example.cloud.file("bands.csv"))
    expect run_command("peaks catalog bands --temperature {each("3", "1000.0 --no-fit")}")
      == Example.cloud.result()
  })
}

test "a molecule with rows of both forms is a mistake in the catalog" with scenarios {
  with_example(:protostar, () => {
    write_file("catalog", Example.protostar.file("catalog.csv") + "HC3N,145560.946,0.1,,\n")
    expect run_command("peaks catalog bands --temperature 150")
      == refusal(1, "catalog: line 2: HC3N has energies here, and a strength in another row")
  })
}

test "molecules with no match are listed by name, and still bring the two columns" with scenarios {
  with_example(:protostar, () => {
    header = "molecule,frequency_mhz,strength,log_intensity,lower_energy_cm\n"
    write_file("catalog", header + "C,5,1,,\nB,5,,-4,1\nA,5,1,,\nPlain,88000,1,,\n")
    rows = run_command("peaks catalog bands --temperature 150").stdout.lines().map(row => "{row}")
    expect rows[1].ends_with("share  K  basis") and rows[2].ends_with("0.0%")
    expect rows[3] == "No detectable line matches: A, B, C"
  })
}

test "each molecule of the protostar gets its own temperature" with scenarios {
  explanation = """
    HC3N is accepted at 5.800 km/s and 9.9 K (fitted)
    transition       rest MHz   expected MHz  predicted  noise       peak MHz  intensity  outcome
                 72783.830000   72782.421872          4   0.02   72782.422000          4  unblended
                 81881.476000   81879.891862      3.404   0.02   81879.892000       3.62  unblended
                 90979.004000   90977.243855      2.704   0.02   90977.244000       2.59  unblended
                100076.402000  100074.465850      2.014   0.02  100074.466000        2.1  unblended
                109173.656000  109171.543848      1.412   0.02  109171.544000       1.32  unblended
                118270.753000  118268.464849     0.9339   0.02  118268.465000      0.957  unblended
                127367.681000  127365.216853     0.5841   0.02  127365.217000      0.638  unblended
                136464.426000  136461.785861     0.3461   0.02  136461.786000      0.341  unblended

    """
  with_example(:protostar, () => {
    expect run_command("peaks catalog bands --temperature 150") == Example.protostar.result()
    expect run_command("peaks catalog bands --temperature 150 --explain HC3N")
      == CommandResult { stdout: explanation }
  })
}

test "a fitted temperature is used even if it rejects what the assumed one would accept"
    with scenarios {
  report = """
    Molecules
    rank  molecule  verdict    km/s  score  peaks  unblended  absent  share     K  basis
       1  Warm      rejected  3.001      1      3          3       2  42.6%  57.7  fitted

    Assigned peaks: none

    Unidentified peaks
        peak MHz  intensity  may include  note
    79999.199000      0.775
    89999.099000      0.692
    99998.999000      0.559

    Absent lines
    molecule  transition       rest MHz   expected MHz  predicted  noise  peak
    Warm                  130000.000000  129998.698666     0.7689   0.02  none
    Warm                  140000.000000  139998.598564     0.7248   0.02  none

    """
  expect_report(
    report,
    peaks: "79999.199,0.775;89999.099,0.692;99998.999,0.559",
    catalog: "Warm,80000,-5.8988,1.5017;Warm,90000,-5.8588,6.7284;Warm,100000,-5.8287,14.0402;"
      + "Warm,130000,-5.3017,44.3161;Warm,140000,-5.1732,57.8832",
    bands: "70000,150000,0.02",
    options: "--temperature 12",
    columns: with_energies,
  )
}

const pairs_peaks = "83200.595,1.38;90000.63,0.9;98000.686,0.699;104000.734,1.53;112000.785,0.484;"
  + "124800.873,1.3;145601.011,1.07"

const pairs_catalog = "Pairs,83200,-4.0928,9.7134;Pairs,83200.1,-4.3233,13.8836;"
  + "Pairs,104000,-3.8150,15.6108;Pairs,104000.1,-4.0456,19.7810;"
  + "Pairs,124800,-3.5934,22.8958;Pairs,124800.1,-3.8239,27.0660;"
  + "Pairs,145600,-3.4113,31.5685;Pairs,145600.1,-3.6419,35.7387;"
  + "Narrow,90000,-5.8675,10.8986;Narrow,98000,-5.9286,11.3268;"
  + "Narrow,112000,-5.9973,11.9024"

test "blended peaks give a temperature, and levels that are too close don't" with scenarios {
  report = """
    Molecules
    rank  molecule  verdict      km/s  score  peaks  unblended  absent  share     K  basis
       1  Narrow    accepted   -2.099      3      3          3       0   0.0%  12.5  assumed
       2  Pairs     tentative  -1.979      4      4          0       0   0.0%  24.7  fitted

    Assigned peaks
         peak MHz  intensity  molecule  transition       rest MHz    km/s  predicted  note
     90000.630000        0.9  Narrow                 90000.000000  -2.099     0.9465
     98000.686000      0.699  Narrow                 98000.000000  -2.099      0.699
    112000.785000      0.484  Narrow                112000.000000  -2.101     0.4649

    Unidentified peaks
         peak MHz  intensity  may include  note
     83200.595000       1.38  Pairs        blend
    104000.734000       1.53  Pairs        blend
    124800.873000        1.3  Pairs        blend
    145601.011000       1.07  Pairs        blend

    Absent lines: none

    """
  expect_report(
    report,
    peaks: pairs_peaks,
    catalog: pairs_catalog,
    bands: "70000,150000,0.02",
    options: "--temperature 12.5",
    columns: with_energies,
  )
}

test "chance peaks don't reject a faint molecule" with scenarios {
  report = """
    Molecules
    rank  molecule  verdict     km/s  score  peaks  unblended  absent  share    K  basis
       1  Faint     tentative  5.999      2      2          2       0   0.0%  8.0  assumed

    Assigned peaks: none

    Unidentified peaks
         peak MHz  intensity  may include  note
     79998.399000        0.4  Faint
     86998.259000      0.327  Faint
     95012.675000       0.64
    103013.743000      0.585
    111014.810000      0.538

    Absent lines: none

    """
  expect_report(
    report,
    peaks: "79998.399,0.4;86998.259,0.327;95012.675,0.64;103013.743,0.585;111014.81,0.538",
    catalog: "Faint,80000,-5.8973,0.8067;Faint,87000,-5.8635,1.9632;"
      + "Faint,95000,-5.8226,38.5332;Faint,103000,-5.7627,73.0181;"
      + "Faint,111000,-5.6918,114.4533;Faint,124000,-5.4918,51.4666;"
      + "Faint,131000,-5.5344,92.9352;Faint,142000,-5.4322,78.6676",
    bands: "70000,150000,0.02",
    options: "--temperature 8",
    columns: with_energies,
  )
}

test "resolved components give several peaks, and the missing ones count once" with scenarios {
  report = """
    Molecules
    rank  molecule  verdict    km/s  score  peaks  unblended  absent  share
       1  Wide      accepted  5.801      2      3          3       1  11.4%

    Assigned peaks
        peak MHz  intensity  molecule  transition      rest MHz   km/s  predicted  note
    88628.685000        1.2  Wide      1-0 a       88630.400000  5.801        1.2
    88630.085000          2  Wide      1-0 b       88631.800000  5.801          2
    88632.185000        0.7  Wide      1-0 c       88633.900000  5.801        0.7

    Unidentified peaks: none

    Absent lines
    molecule  transition      rest MHz  expected MHz  predicted  noise  peak
    Wide      1-0 e       88639.500000  88637.784821        0.3   0.01  none
    Wide      1-0 d       88636.600000  88634.884877        0.2   0.01  none

    """
  expect_report(
    report,
    peaks: "88628.685,1.2;88630.085,2.0;88632.185,0.7",
    catalog: "Wide,1-0 a,88630.4,0.6;Wide,1-0 b,88631.8,1;Wide,1-0 c,88633.9,0.35;"
      + "Wide,1-0 d,88636.6,0.1;Wide,1-0 e,88639.5,0.15",
    bands: "70000,150000,0.01",
    options: "--hyperfine 3",
    columns: with_transitions,
  )
}

test "--hyperfine changes nothing if no lines are that close" with scenarios {
  with_example(:cloud, () => {
    expect run_command("peaks catalog bands --hyperfine {each("0", "0.000001", "1000")}")
      == Example.cloud.result()
  })
}

test "components are joined up to the limit exactly, and by a chain" with scenarios {
  report = """
    Molecules
    rank  molecule  verdict    km/s  score  peaks  unblended  absent  share
       1  Edge      accepted  5.799      4      4          3       0   0.0%

    Assigned peaks
         peak MHz  intensity  molecule  transition       rest MHz   km/s  predicted  note
     80998.433000          2  Edge      chain a      80999.950000  5.615        0.5
     80998.433000          2  Edge      chain b      81000.000000  5.800        0.7
     80998.433000          2  Edge      chain c      81000.050000  5.985        0.8
     89998.259000        1.6  Edge      at a         89999.975000  5.716        0.6
     89998.259000        1.6  Edge      at b         90000.025000  5.883          1
     98998.085000        1.3  Edge      over a       98999.975000  5.723        0.4  blend
     98998.085000        1.3  Edge      over b       99000.025001  5.875        0.8  blend
    107997.911000        0.9  Edge      single      108000.000000  5.799          1

    Unidentified peaks: none

    Absent lines: none

    """
  expect_report(
    report,
    peaks: "80998.433,2.0;89998.259,1.6;98998.085,1.3;107997.911,0.9",
    catalog: "Edge,chain c,81000.05,0.4;Edge,over a,98999.975,0.2;Edge,chain a,80999.95,0.25;"
      + "Edge,single,108000,0.5;Edge,at b,90000.025,0.5;Edge,over b,99000.025001,0.4;"
      + "Edge,at a,89999.975,0.3;Edge,chain b,81000.0,0.35",
    bands: "70000,150000,0.01",
    options: "--hyperfine 0.05",
    columns: with_transitions,
  )
}

test "a plausible rival still makes a blend of a line's components" with scenarios {
  report = """
    Molecules
    rank  molecule  verdict     km/s  score  peaks  unblended  absent  share
       1  Rival     accepted   5.999      4      4          3       0   0.0%
       2  Nitrile   tentative  5.799      3      3          2       0   0.0%

    Assigned peaks
         peak MHz  intensity  molecule  transition       rest MHz   km/s  predicted  note
     89998.259000        2.1  Rival     p            90000.060000  5.999        0.5  blend
     89998.259000        2.1  Nitrile   10-9 a       89999.970000  5.699        0.4  blend, tentative
     89998.259000        2.1  Nitrile   10-9 b       90000.000000  5.799       0.56  blend, tentative
     89998.259000        2.1  Nitrile   10-9 c       90000.030000  5.899       0.64  blend, tentative
    103997.919000          1  Rival     q           104000.000000  5.999          1
    116997.658000        0.8  Rival     r           117000.000000  6.001        0.8
    130997.378000        0.7  Rival     s           131000.000000  6.000        0.7

    Unidentified peaks
        peak MHz  intensity  may include  note
    80998.433000          2  Nitrile
    98998.085000        1.2  Nitrile

    Absent lines: none

    """
  expect_report(
    report,
    peaks: "80998.433,2.0;89998.259,2.1;98998.085,1.2;103997.919,1.0;116997.658,0.8;130997.378,0.7",
    catalog: "Nitrile,9-8 a,80999.97,0.25;Nitrile,9-8 b,81000.0,0.35;Nitrile,9-8 c,81000.03,0.4;"
      + "Nitrile,10-9 a,89999.97,0.2;Nitrile,10-9 b,90000.0,0.28;Nitrile,10-9 c,90000.03,0.32;"
      + "Nitrile,11-10 a,98999.97,0.15;Nitrile,11-10 b,99000.0,0.21;"
      + "Nitrile,11-10 c,99000.03,0.24;Rival,p,90000.06,0.5;Rival,q,104000,1;Rival,r,117000,0.8;"
      + "Rival,s,131000,0.7",
    bands: "70000,150000,0.01",
    options: "--hyperfine 0.1",
    columns: with_transitions,
  )
}

test "a missing line counts once, and each component keeps its row" with scenarios {
  report = """
    Molecules
    rank  molecule  verdict    km/s  score  peaks  unblended  absent  share
       1  Nitrile   accepted  5.799      3      4          4       1  13.3%
       2  Plain     accepted  6.000      2      3          3       1  10.7%
       3  Decoy     rejected  3.001      1      3          3       2  37.2%

    Assigned peaks
         peak MHz  intensity  molecule  transition       rest MHz   km/s  predicted  note
     75998.479000          1  Plain     p            76000.000000  6.000          1
     80998.433000          2  Nitrile   9-8 a        80999.970000  5.689        0.5
     80998.433000          2  Nitrile   9-8 b        81000.000000  5.800        0.7
     80998.433000          2  Nitrile   9-8 c        81000.030000  5.911        0.8
     89998.259000        1.6  Nitrile   10-9 a       89999.970000  5.699        0.4
     89998.259000        1.6  Nitrile   10-9 b       90000.000000  5.799       0.56
     89998.259000        1.6  Nitrile   10-9 c       90000.030000  5.899       0.64
     98998.085000        1.2  Nitrile   11-10 a      98999.970000  5.708        0.3
     98998.085000        1.2  Nitrile   11-10 b      99000.000000  5.799       0.42
     98998.085000        1.2  Nitrile   11-10 c      99000.030000  5.890       0.48
    103997.919000        0.8  Plain     q           104000.000000  5.999        0.8
    116997.736000        0.4  Nitrile   13-12       117000.000000  5.801        0.4
    130997.378000        0.7  Plain     r           131000.000000  6.000        0.7

    Unidentified peaks
         peak MHz  intensity  may include  note
     84999.149000        0.5
     94999.049000       0.45
    111998.879000        0.4

    Absent lines
    molecule  transition       rest MHz   expected MHz  predicted  noise  peak
    Nitrile   12-11 c     108000.030000  107997.940914       0.32   0.01  none
    Nitrile   12-11 b     108000.000000  107997.910915       0.28   0.01  none
    Nitrile   12-11 a     107999.970000  107997.880915        0.2   0.01  none
    Plain     s           141000.000000  140997.178048        0.3   0.01  none
    Decoy     s c         122000.030000  121998.808748        0.2   0.01  none
    Decoy     s b         122000.000000  121998.778748      0.175   0.01  none
    Decoy     s a         121999.970000  121998.748749      0.125   0.01  none
    Decoy     (3 more)

    """
  expect_report(
    report,
    peaks: "75998.479,1.0;80998.433,2.0;84999.149,0.5;89998.259,1.6;94999.049,0.45;98998.085,1.2;"
      + "103997.919,0.8;111998.879,0.4;116997.736,0.4;130997.378,0.7",
    catalog: "Nitrile,9-8 a,80999.97,0.25;Nitrile,9-8 b,81000.0,0.35;Nitrile,9-8 c,81000.03,0.4;"
      + "Nitrile,10-9 a,89999.97,0.2;Nitrile,10-9 b,90000.0,0.28;Nitrile,10-9 c,90000.03,0.32;"
      + "Nitrile,11-10 a,98999.97,0.15;Nitrile,11-10 b,99000.0,0.21;"
      + "Nitrile,11-10 c,99000.03,0.24;Nitrile,12-11 a,107999.97,0.1;"
      + "Nitrile,12-11 b,108000.0,0.14;Nitrile,12-11 c,108000.03,0.16;Nitrile,13-12,117000,0.2;"
      + "Plain,p,76000,1;Plain,q,104000,0.8;Plain,r,131000,0.7;Plain,s,141000,0.3;"
      + "Decoy,p,85000,1;Decoy,q,95000,0.9;Decoy,r,112000,0.8;Decoy,s a,121999.97,0.25;"
      + "Decoy,s b,122000.0,0.35;Decoy,s c,122000.03,0.4;Decoy,t a,135999.97,0.15;"
      + "Decoy,t b,136000.0,0.21;Decoy,t c,136000.03,0.24",
    bands: "70000,150000,0.01",
    options: "--hyperfine 0.1",
    columns: with_transitions,
  )
}

test "--hyperfine 0 joins only lines at the same frequency" with scenarios {
  report = """
    Twins is tentative at 5.799 km/s
    transition      rest MHz  expected MHz  predicted  noise      peak MHz  intensity  outcome
    1 a         81000.000000  80998.433186        0.8   0.01  80998.433000          2  unblended
    1 b         81000.000000  80998.433186        1.2   0.01  80998.433000          2  unblended
    2 a         90000.000000  89998.259096        0.6   0.01  89998.259000        1.6  unblended
    2 b         90000.000000  89998.259096          1   0.01  89998.259000        1.6  unblended
    3 a         99000.000000  98998.085005        0.4   0.01  98998.085000        1.3  blended
    3 b         99000.000001  98998.085006        0.8   0.01  98998.085000        1.3  blended

    """
  expect_report(
    report,
    peaks: "80998.433,2.0;89998.259,1.6;98998.085,1.3",
    catalog: "Twins,1 a,81000,0.4;Twins,1 b,81000,0.6;Twins,2 a,90000,0.3;Twins,2 b,90000,0.5;"
      + "Twins,3 a,99000,0.2;Twins,3 b,99000.000001,0.4",
    bands: "70000,150000,0.01",
    options: "--hyperfine 0 --explain Twins",
    columns: with_transitions,
  )
}

test "a peak that holds only one line's components isn't a blend" with scenarios {
  report = """
    Molecules
    rank  molecule  verdict    km/s  score  peaks  unblended  absent  share
       1  Nitrile   accepted  5.799      3      3          3       0   0.0%

    Assigned peaks
        peak MHz  intensity  molecule  transition      rest MHz   km/s  predicted  note
    80998.433000          2  Nitrile   9-8 a       80999.970000  5.689        0.5
    80998.433000          2  Nitrile   9-8 b       81000.000000  5.800        0.7
    80998.433000          2  Nitrile   9-8 c       81000.030000  5.911        0.8
    89998.259000        1.6  Nitrile   10-9 a      89999.970000  5.699        0.4
    89998.259000        1.6  Nitrile   10-9 b      90000.000000  5.799       0.56
    89998.259000        1.6  Nitrile   10-9 c      90000.030000  5.899       0.64
    98998.085000        1.3  Nitrile   11-10 a     98999.970000  5.708        0.3
    98998.085000        1.3  Nitrile   11-10 b     99000.000000  5.799       0.42
    98998.085000        1.3  Nitrile   11-10 c     99000.030000  5.890       0.48

    Unidentified peaks: none

    Absent lines: none

    """
  expect_report(
    report,
    peaks: "80998.433,2.0;89998.259,1.6;98998.085,1.3",
    catalog: "Nitrile,9-8 a,80999.97,0.25;Nitrile,9-8 b,81000.0,0.35;Nitrile,9-8 c,81000.03,0.4;"
      + "Nitrile,10-9 a,89999.97,0.2;Nitrile,10-9 b,90000.0,0.28;Nitrile,10-9 c,90000.03,0.32;"
      + "Nitrile,11-10 a,98999.97,0.15;Nitrile,11-10 b,99000.0,0.21;"
      + "Nitrile,11-10 c,99000.03,0.24",
    bands: "70000,150000,0.01",
    options: "--hyperfine 0.1",
    columns: with_transitions,
  )
}

test "components are joined in a catalog of energies too" with scenarios {
  report = """
    Molecules
    rank  molecule  verdict     km/s  score  peaks  unblended  absent  share     K  basis
       1  Pairs     accepted  -1.979      4      4          4       0   0.0%  24.7  fitted
       2  Narrow    accepted  -2.099      3      3          3       0   0.0%  12.5  assumed

    Assigned peaks
         peak MHz  intensity  molecule  transition       rest MHz    km/s  predicted  note
     83200.595000       1.38  Pairs                  83200.000000  -2.144     0.9384
     83200.595000       1.38  Pairs                  83200.100000  -1.784     0.4416
     90000.630000        0.9  Narrow                 90000.000000  -2.099     0.9465
     98000.686000      0.699  Narrow                 98000.000000  -2.099      0.699
    104000.734000       1.53  Pairs                 104000.000000  -2.116     0.9989
    104000.734000       1.53  Pairs                 104000.100000  -1.828       0.47
    112000.785000      0.484  Narrow                112000.000000  -2.101     0.4649
    124800.873000        1.3  Pairs                 124800.000000  -2.097     0.9036
    124800.873000        1.3  Pairs                 124800.100000  -1.857     0.4253
    145601.011000       1.07  Pairs                 145600.000000  -2.082     0.7128
    145601.011000       1.07  Pairs                 145600.100000  -1.876     0.3354

    Unidentified peaks: none

    Absent lines: none

    """
  expect_report(
    report,
    peaks: pairs_peaks,
    catalog: pairs_catalog,
    bands: "70000,150000,0.02",
    options: "--temperature 12.5 --hyperfine 0.1",
    columns: with_energies,
  )
}

test "the hyperfine example gives its report, and is tentative without the option" with scenarios {
  with_example(:hyperfine, () => {
    expect run_command("peaks catalog bands --hyperfine 0.1") == Example.hyperfine.result()
    expect run_command("peaks catalog bands").stdout.lines()[2]
      == "   1  Nitrile   tentative  5.799      1      4          1       3  13.3%"
  })
}

test "a second weak peak doesn't excuse strong missing lines" with scenarios {
  report = """
    Molecules
    rank  molecule  verdict    km/s  score  peaks  unblended  absent  share
       1  A         rejected  0.000      0      3          3       3  47.4%

    Assigned peaks: none

    Unidentified peaks
         peak MHz  intensity  may include  note
     85000.000000          1
     90000.000000          1
    100000.000000          1
    110000.000000        0.2
    110000.300000        0.2

    Absent lines
    molecule  transition       rest MHz   expected MHz  predicted  noise  peak
    A                     110000.000000  110000.000000        0.9   0.01   0.2
    A                     110000.000000  110000.000000        0.9   0.01   0.2
    A                     110000.000000  110000.000000        0.9   0.01   0.2

    """
  expect_report(
    report,
    peaks: "85000,1;90000,1;100000,1;110000,0.2;110000.3,0.2",
    catalog: "A,85000,1;A,90000,1;A,100000,1;A,110000,0.9;A,110000,0.9;A,110000,0.9",
    bands: "80000,120000,0.01",
  )
}

test "a second weak peak doesn't excuse a missing line's components" with scenarios {
  report = """
    Molecules
    rank  molecule  verdict    km/s  score  peaks  unblended  absent  share
       1  A         rejected  0.000      2      3          3       1  50.0%

    Assigned peaks: none

    Unidentified peaks
         peak MHz  intensity  may include  note
     85000.000000          1
     90000.000000          1
    100000.000000          1
    110000.000000       0.12
    110000.300000       0.12

    Absent lines
    molecule  transition       rest MHz   expected MHz  predicted  noise  peak
    A                     109999.975000  109999.975000        0.5   0.01  0.12
    A                     109999.985000  109999.985000        0.5   0.01  0.12
    A                     109999.995000  109999.995000        0.5   0.01  0.12
    A         (3 more)

    """
  expect_report(
    report,
    peaks: "85000,1;90000,1;100000,1;110000,0.12;110000.3,0.12",
    catalog: "A,85000,1;A,90000,1;A,100000,1;A,109999.975,0.5;A,109999.985,0.5;"
      + "A,109999.995,0.5;A,110000.005,0.5;A,110000.015,0.5;A,110000.025,0.5",
    bands: "80000,120000,0.01",
    options: "--hyperfine 0.1",
  )
}

test "lines move together to a peak that's enough for their sum" with scenarios {
  report = """
    Molecules
    rank  molecule  verdict    km/s  score  peaks  unblended  absent  share
       1  A         accepted  0.000      4      4          3       0   0.0%

    Assigned peaks
         peak MHz  intensity  molecule  transition       rest MHz    km/s  predicted  note
     85000.000000          1  A                      85000.000000   0.000          1
     90000.000000          1  A                      90000.000000   0.000          1
    100000.000000          1  A                     100000.000000   0.000          1
    110000.300000          1  A                     110000.000000  -0.818        0.5  blend
    110000.300000          1  A                     110000.000000  -0.818        0.5  blend

    Unidentified peaks
         peak MHz  intensity  may include  note
    110000.000000       0.05

    Absent lines: none

    """
  expect_report(
    report,
    peaks: "85000,1;90000,1;100000,1;110000,0.05;110000.3,1",
    catalog: "A,85000,1;A,90000,1;A,100000,1;A,110000,0.5;A,110000,0.5",
    bands: "80000,120000,0.01",
  )
}

test "a shared scale that gets a molecule accepted is used, though the usual ones spare it"
    with scenarios {
  report = """
    Molecules
    rank  molecule  verdict    km/s  score  peaks  unblended  absent  share
       1  A         accepted  0.000      3      3          3       0   0.0%

    Assigned peaks
         peak MHz  intensity  molecule  transition       rest MHz   km/s  predicted  note
     90000.000000       1.35  A                      90000.000000  0.000     0.7297
    100000.000000       1.35  A                     100000.000000  0.000     0.7297
    110000.000000       1.35  A                     110000.000000  0.000     0.7297

    Unidentified peaks: none

    Absent lines: none

    """
  expect_report(
    report,
    peaks: "90000,1.35;100000,1.35;110000,1.35",
    catalog: "A,90000,1;A,90000,0.35;A,90000,0.25;A,90000,0.25;A,100000,1;A,100000,0.35;"
      + "A,100000,0.25;A,100000,0.25;A,110000,1;A,110000,0.35;A,110000,0.25;A,110000,0.25",
    bands: "80000,120000,0.1",
  )
}

test "a line that's below the noise at that shared scale changes nothing" with scenarios {
  report = """
    Molecules
    rank  molecule  verdict    km/s  score  peaks  unblended  absent  share
       1  A         accepted  0.000      3      3          3       0   0.0%

    Assigned peaks
         peak MHz  intensity  molecule  transition       rest MHz   km/s  predicted  note
     90000.000000       1.35  A                      90000.000000  0.000     0.7297
    100000.000000       1.35  A                     100000.000000  0.000     0.7297
    110000.000000       1.35  A                     110000.000000  0.000     0.7297

    Unidentified peaks: none

    Absent lines: none

    """
  expect_report(
    report,
    peaks: "90000,1.35;100000,1.35;110000,1.35",
    catalog: "A,90000,1;A,90000,0.35;A,90000,0.25;A,90000,0.25;A,100000,1;A,100000,0.35;"
      + "A,100000,0.25;A,100000,0.25;A,110000,1;A,110000,0.35;A,110000,0.25;A,110000,0.25;"
      + "A,85000,0.4",
    bands: "80000,120000,0.1",
    options: "--max-absent {each(0, 20)}",
  )
}

test "the velocity is the median of the lines that the report shows" with scenarios {
  report = """
    Molecules
    rank  molecule  verdict    km/s  score  peaks  unblended  absent  share
       1  A         accepted  0.000      3      3          3       0   0.0%

    Assigned peaks
         peak MHz  intensity  molecule  transition       rest MHz    km/s  predicted  note
     90000.000000          1  A                      90000.000000   0.000          1
    100000.000000          1  A                     100000.000000   0.000          1
    110000.200000          1  A                     110000.000000  -0.545          1

    Unidentified peaks
         peak MHz  intensity  may include  note
    100000.400000          1

    Absent lines: none

    """
  expect_report(
    report,
    peaks: "90000,1;100000,1;100000.4,1;110000.2,1",
    catalog: "A,90000,1;A,100000,1;A,110000,1",
    bands: "80000,120000,0.01",
  )
}

test "a spectrum that's exactly a molecule's doublets gets their velocity" with scenarios {
  report = """
    Molecules
    rank  molecule  verdict    km/s  score  peaks  unblended  absent  share
       1  A         accepted  0.000      6      6          6       0   0.0%

    Assigned peaks
        peak MHz  intensity  molecule  transition      rest MHz   km/s  predicted  note
    84000.000000        0.3  A                     84000.000000  0.000        0.3
    84000.390000       0.09  A                     84000.390000  0.000       0.09
    90000.000000        0.3  A                     90000.000000  0.000        0.3
    90000.420000       0.09  A                     90000.420000  0.000       0.09
    96000.000000        0.3  A                     96000.000000  0.000        0.3
    96000.450000       0.09  A                     96000.450000  0.000       0.09

    Unidentified peaks: none

    Absent lines: none

    """
  expect_report(
    report,
    peaks: "84000,0.3;84000.39,0.09;90000,0.3;90000.42,0.09;96000,0.3;96000.45,0.09",
    catalog: "A,84000,0.3;A,84000.39,0.09;A,90000,0.3;A,90000.42,0.09;A,96000,0.3;"
      + "A,96000.45,0.09",
    bands: "80000,120000,0.01",
  )
}

test "a spectrum that's exactly a molecule's shifted triplets gets their velocity" with scenarios {
  report = """
    Molecules
    rank  molecule  verdict    km/s  score  peaks  unblended  absent  share
       1  A         accepted  5.800      9      9          9       0   0.0%

    Assigned peaks
        peak MHz  intensity  molecule  transition      rest MHz   km/s  predicted  note
    83998.374876        0.1  A                     84000.000000  5.800        0.1
    83998.738869       0.04  A                     84000.364000  5.800       0.04
    83999.103862      0.025  A                     84000.729000  5.800      0.025
    89998.258795        0.1  A                     90000.000000  5.800        0.1
    89998.648788       0.04  A                     90000.390000  5.800       0.04
    89999.039780      0.025  A                     90000.781000  5.800      0.025
    95998.142715        0.1  A                     96000.000000  5.800        0.1
    95998.558707       0.04  A                     96000.416000  5.800       0.04
    95998.975699      0.025  A                     96000.833000  5.800      0.025

    Unidentified peaks: none

    Absent lines: none

    """
  expect_report(
    report,
    peaks: "83998.374876,0.1;83998.738869,0.04;83999.103862,0.025;89998.258795,0.1;"
      + "89998.648788,0.04;89999.039780,0.025;95998.142715,0.1;95998.558707,0.04;"
      + "95998.975699,0.025",
    catalog: "A,84000.000000,1;A,84000.364000,0.4;A,84000.729000,0.25;A,90000.000000,1;"
      + "A,90000.390000,0.4;A,90000.781000,0.25;A,96000.000000,1;A,96000.416000,0.4;"
      + "A,96000.833000,0.25",
    bands: "80000,120000,0.008",
  )
}
