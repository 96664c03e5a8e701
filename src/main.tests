// These tests run the real main on a simulated machine. They cover its options, files and exit
// codes, and those in reports/ cover what it decides, by subject.
import server/scenarios { CommandResult, run_command, start_command, write_file }

const example_files = embed "../example/"

pub table Example | folder: Str {
  cloud           | ""
  protostar       | "protostar/"
  hyperfine       | "hyperfine/"
}

pub fn Example.file(self, name: Str) -> Text {
  (_, contents) = example_files.first_where(it => it.0 == "{@folder}{name}")
    else panic("the example has no such file")
  contents.utf8_lossy()
}

// What the command gives when it prints the example's report.
pub fn Example.result(self) -> CommandResult { CommandResult { stdout: @file("report.txt") } }

fn with_files(peaks: Str, catalog: Str, bands: Str, scene: fn()) {
  files = [("peaks", peaks.bytes), ("catalog", catalog.bytes), ("bands", bands.bytes)]
  scenarios.run(main, autostart: false, files: files, scene)
}

// Runs the scene with the example's three files, named peaks, catalog and bands.
pub fn with_example(it: Example, scene: fn()) {
  with_files(it.file("peaks.csv"), it.file("catalog.csv"), it.file("bands.csv"), scene)
}

// Other columns that a test's catalog may have.
pub const with_transitions = "molecule,transition,frequency_mhz,strength"
pub const with_energies = "molecule,frequency_mhz,log_intensity,lower_energy_cm"

// Each file is given without its header, and with semicolons between its rows.
pub fn expect_report(
  report: Str,
  peaks: Str,
  catalog: Str,
  bands: Str,
  options: Str = "",
  columns: Str = "molecule,frequency_mhz,strength",
  warning: Str = "",
) {
  with_files(
    "frequency_mhz,intensity;{peaks}".replace(";", "\n"),
    "{columns};{catalog}".replace(";", "\n"),
    "low_mhz,high_mhz,noise;{bands}".replace(";", "\n"),
    () => {
      expect run_command("peaks catalog bands {options}")
        == CommandResult { stdout: report, stderr: warning }
    },
  )
}

// Runs the example, and returns a molecule's verdict.
pub fn verdict_of(name: Str, options: Str) -> Text? {
  for row in run_command("peaks catalog bands {options}").stdout.lines() {
    if row.is_empty() { break }
    if row.words().get(1) == name { return "{try row.words().get(2)}" }
  }

  none
}

fn refusal(exit_code: u8, message: Str) -> CommandResult {
  CommandResult { exit_code, stderr: "assign-lines: {message}\n" }
}

test "the example gives its report" with scenarios {
  with_example(:cloud, () => {
    expect run_command("peaks catalog bands") == Example.cloud.result()
  })
}

test "each option changes a verdict" with scenarios {
  with_example(:cloud, () => {
    expect verdict_of("OCS", "") == "accepted"
    expect verdict_of("OCS", "--min-peaks 4") == "tentative"
    expect verdict_of("OCS", "--tolerance 0.04") == "rejected"
    expect verdict_of("OCS", "--min-velocity 7") is none
    expect verdict_of("OCS", "--max-velocity -7") is none
    expect verdict_of("OCS", "--factor 1") != "accepted"
    expect verdict_of("Decoy", "") == "rejected"
    expect verdict_of("Decoy", "--max-absent 60") == "accepted"
    expect verdict_of("OCS", "--sigma 10") == "tentative"
    expect verdict_of("Decoy", "--sigma 20") is none
  })
}

test "--explain says what became of each line" with scenarios {
  with_example(:cloud, () => {
    rows = run_command("peaks catalog bands --explain HC3N").stdout.lines().map(row => "{row}")
    expect rows[0] == "HC3N is accepted at 5.814 km/s"
    expect rows[2..].map(row => (row.split_text("  ").last() else "").trim())
      == ["unblended", "unblended", "blended", "unblended", "outside the bands"]
    expect run_command("peaks catalog bands --explain CCS").stdout.count("too faint") == 1
    expect run_command("peaks catalog bands --explain SiO").stdout
      == "SiO has no detectable line that matches a peak\n"
    expect run_command("peaks catalog bands --explain H2O")
      == refusal(2, "the catalog has no molecule named H2O")
  })
}

test "a bad option is refused" with scenarios {
  option = each(
    "--min-peaks 0",
    "--min-peaks 2.5",
    "--tolerance 0",
    "--min-velocity 101",
    "--max-velocity 299792.458",
    "--max-absent 101",
    "--sigma 0.5",
    "--factor nan",
    "--hyperfine 1000.000001",
    "--hyperfine -0.000001",
    "--hyperfine 0.0000001",
    "--hyperfine nan",
    "--temperature 2.9",
    "--temperature 1000.1",
    "--temperature 12.55",
  )
  with_example(:cloud, () => {
    result = run_command("peaks catalog bands {option}")
    expect result.exit_code == 2 and result.stdout == ""
    expect result.stderr.contains(option.cut(' ').0)
  })
}

test "energies need a temperature, and strengths ignore one" with scenarios {
  with_example(:protostar, () => {
    expect run_command("peaks catalog bands {each("", "--no-fit")}")
      == refusal(2, "a catalog with energies needs --temperature")
    write_file("peaks", Example.cloud.file("peaks.csv"))
    write_file("catalog", Example.cloud.file("catalog.csv"))
    write_file("bands", Example.cloud.file("bands.csv"))
    expect run_command("peaks catalog bands --temperature {each("3", "1000.0 --no-fit")}")
      == Example.cloud.result()
  })
}

test "a bad file is named" with scenarios {
  with_example(:cloud, () => {
    expect run_command("peaks nothing bands") == refusal(2, "nothing: no such file or folder")
    expect run_command("peaks bands catalog")
      == refusal(1, "bands: line 1: the header has no column named molecule")
  })
}

test "two peaks that round to one frequency are a mistake in the file" with scenarios {
  with_example(:cloud, () => {
    write_file("peaks", "frequency_mhz,intensity\n90000,1\n100000,1\n90000.0000001,2\n")
    expect run_command("peaks catalog bands")
      == refusal(1, "peaks: line 4: line 2 already has a peak at this frequency")
  })
}

test "a molecule with rows of both forms is a mistake in the catalog" with scenarios {
  with_example(:protostar, () => {
    write_file("catalog", Example.protostar.file("catalog.csv") + "HC3N,145560.946,0.1,,\n")
    expect run_command("peaks catalog bands --temperature 150")
      == refusal(1, "catalog: line 2: HC3N has energies here, and a strength in another row")
  })
}

test "bands that miss the peaks get a warning" with scenarios {
  with_example(:cloud, () => {
    write_file("bands", "low_mhz,high_mhz,noise\n80,110,0.02\n")
    expect run_command("peaks catalog bands").stderr
      == "assign-lines: warning: no band covers 18 peaks\n"
  })
}

test "a name can't send the terminal a command" with scenarios {
  with_example(:cloud, () => {
    write_file("catalog", "molecule,frequency_mhz,strength\nA\u{1b}c,5,1\nB\u{1b}c,101234.5,1\n")
    result = run_command("peaks catalog bands")
    expect result.stdout.count("\u{fffd}c") == 3 and not result.stdout.contains("\u{1b}")
  })
}

test "a reader that goes away ends the tool with 141" with scenarios {
  with_example(:cloud, () => {
    process = start_command("peaks catalog bands")
    process.close_output()
    expect process.wait_for_exit(1m) == 141
  })
}
