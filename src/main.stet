// The command: reads the options and the files, and prints the report.
import cli
import io
import system
import ./criteria { Criteria, Multiple, PeakCount, Percent }
import ./doppler { KilometersPerSecond, Megahertz }
import ./identify
import ./input
import ./report
import ./survey { Survey }
import ./temperature { Policy }
import ./thermal { Kelvin }

type VelocityOption = KilometersPerSecond
  where -299_792.458 < it < 299_792.458, "has to be slower than light"

type SpacingOption = Megahertz where 0 <= it <= 1000, "has to be from 0 to 1000"

// Assigns the peaks in a spectrum to the molecules in a catalog. Each file is CSV with a header.
data Options {
  peaks: cli.File,  // frequency_mhz, intensity
  catalog: cli.File,  // molecule, frequency_mhz, strength or log_intensity and lower_energy_cm
  bands: cli.File,  // low_mhz, high_mhz, noise
  min_velocity: VelocityOption = -100,  // the lowest velocity to try
  max_velocity: VelocityOption = 100,  // the highest velocity to try
  tolerance: VelocityOption = 1,  // how far a line may be from its molecule's velocity
  min_peaks: PeakCount = 3,  // the unblended peaks needed to accept a molecule
  max_absent: Percent = 20,  // the share of a molecule's strength that may be absent
  sigma: Multiple = 3.0,  // a line should appear from N times the noise
  factor: Multiple = 5.0,  // a peak may be N times more or less than predicted
  hyperfine: SpacingOption?,  // count a molecule's lines as one if they're at most this far apart
  temperature: Kelvin?,  // assumed for a molecule with energies, if none is fitted
  no_fit: Bool,  // use the assumed temperature for every molecule with energies
  explain: Text?,  // list every line of this molecule, in place of the report
}
  where min_velocity <= max_velocity, "--min-velocity is above --max-velocity",
    tolerance > 0, "--tolerance has to be above 0"

Options is cli.Cli {
  peaks as "PEAKS"
  catalog as "CATALOG"
  bands as "BANDS"
  min_velocity as "--min-velocity KM/S"
  max_velocity as "--max-velocity KM/S"
  tolerance as "--tolerance KM/S"
  min_peaks as "--min-peaks N"
  max_absent as "--max-absent PERCENT"
  sigma as "--sigma N"
  factor as "--factor N"
  hyperfine as "--hyperfine MHZ"
  temperature as "--temperature K"
  explain as "--explain MOLECULE"
}

fn Options.criteria(self) -> Criteria {
  Criteria {
    min_velocity: @min_velocity.units,
    max_velocity: @max_velocity.units,
    tolerance: @tolerance.units,
    required_peaks: @min_peaks,
    sigma: @sigma,
    factor: @factor,
    max_absent: @max_absent,
    hyperfine: @hyperfine?.units,
  }
}

fn Options.policy(self) -> Policy? {
  Policy { assumed: try @temperature, should_fit: not @no_fit }
}

data Failure { exit_code: u8, message: Text }

fn load<T: Owned>(file: cli.File, parse: fn(Str) -> T fails input.Mistake) -> T {
  text = io.read_text(file.path()) catch e { fail Failure { exit_code: 2, message: e.unquoted() } }
  parse(text) catch mistake {
    fail Failure { exit_code: 1, message: "{file.text()}: line {mistake.line}: {mistake.message}" }
  }
}

// Bands in the wrong unit would otherwise excuse every absent line, without a sign.
fn warn_of_stray_peaks(spectrum: Survey) {
  strays = spectrum.peaks.count(peak => spectrum.noise_at(peak.frequency) is none)
  if strays > 0 {
    io.print_error("assign-lines: warning: no band covers {strays.with_noun("peak", "peaks")}")
  }
}

fn run(options: Options) {
  peaks = load(options.peaks, input.read_peaks)
  catalog = load(options.catalog, input.read_catalog)
  spectrum = Survey(peaks, load(options.bands, input.read_bands))
  warn_of_stray_peaks(spectrum)

  thresholds = options.criteria()
  resolved = catalog.resolve(options.policy(), spectrum, thresholds)
    else fail Failure { exit_code: 2, message: "a catalog with energies needs --temperature" }
  found = identify.identify(resolved.molecules, spectrum, thresholds)
  output = if options.explain is some(name) {
    report.explanation(found, resolved.temperatures, name, spectrum)
      else fail Failure { exit_code: 2, message: "the catalog has no molecule named {name}" }
  } else {
    report.summary(found, resolved.temperatures, spectrum, thresholds)
  }

  io.with_stdout(add => add(output)) catch e {
    fail Failure { exit_code: 3, message: "the output is incomplete: {e.text()}" }
  }
}

fn main() -> u8 {
  options = cli.read<Options>("assign-lines") catch e { return cli.report(e) }
  run(options) catch failure {
    return io.report(failure.exit_code, "assign-lines: {system.unquoted_line(failure.message)}")
  }

  0
}
