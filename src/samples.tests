// Helpers for writing small spectra in tests. Frequencies are given in gigahertz.
import ./catalog { Line, Molecule }
import ./criteria { Criteria }
import ./doppler { Frequency, Velocity }
import ./fit { Fit }
import ./identify { Candidate }
import ./resolve { Catalog }
import ./scaling
import ./survey { Band, Level, Peak, Survey }
import ./thermal { ThermalLine }

pub const usual = Criteria {
  min_velocity: -100_000,
  max_velocity: 100_000,
  tolerance: 1000,
  required_peaks: 3,
  sigma: 3.0,
  factor: 5.0,
  max_absent: 20,
}

pub fn hertz(gigahertz: F64) -> Frequency {
  (gigahertz * 1e9).round().to_int() else panic("the test's frequency is too high")
}

pub fn line(gigahertz: F64, strength: Level = 1.0) -> Line {
  Line { frequency: hertz(gigahertz), strength }
}

// The peak that a line at `gigahertz` makes.
pub fn peak(gigahertz: F64, intensity: Level = 1.0, velocity: Velocity = 0) -> Peak {
  Peak { frequency: doppler.shifted(hertz(gigahertz), velocity), intensity }
}

// One band from 80 to 120 GHz, in which a line is detectable from an intensity of 0.1875.
pub fn observed(peaks: [Peak]) -> Survey {
  Survey(peaks, [Band { low: hertz(80.0), high: hertz(120.0), noise: 0.0625 }])
}

pub fn upper_level(source: ThermalLine) -> F64 {
  1.438777 * source.lower_energy + 0.00004799243 * F64(source.frequency) / 1e6
}

// The formula in README.md, as it's written. It overflows for extreme values.
pub fn plain_strength(source: ThermalLine, kelvin: F64) -> F64 {
  (lower, upper) = (1.438777 * source.lower_energy, upper_level(source))
  10.0.pow(source.log_intensity) * (-upper / kelvin).exp()
    / ((-lower / 300.0).exp() - (-upper / 300.0).exp())
}

// The lines by rising frequency, with those joined that are at most `megahertz` apart.
pub fn joined(lines: [Line], megahertz: F64) -> List<Line> {
  var sorted = lines.sorted_by(it => it.order())
  catalog.join_components(edit sorted, (megahertz * 1e6).round().to_int() else panic("too high"))
  sorted
}

// The molecules that the command would make of a catalog with these rows.
pub fn resolved(rows: [(Text, Line)], spectrum: Survey, criteria: Criteria) -> List<Molecule> {
  listed = Catalog { plain: catalog.molecules_of(copy rows) }
  listed.resolve(none, spectrum, criteria)?.molecules else panic("strengths need no temperature")
}

// What becomes of a molecule that's the only one in the catalog, or none if it has no match.
pub fn judged_alone(lines: [Line], spectrum: Survey, criteria: Criteria = usual) -> Candidate? {
  molecule = Molecule { name: "A", lines: copy lines }
  identify.identify([molecule], spectrum, criteria).candidates.first()
}

pub const three_lines: List<Line> = [line(90.0), line(91.0), line(92.0)]

// Fits three lines that match their peaks exactly, along with the given lines and peaks.
pub fn fit_with(lines: [Line], peaks: [Peak], criteria: Criteria = usual) -> Fit {
  spectrum = observed([peak(90.0), peak(91.0), peak(92.0)] + peaks)
  scaling.fit_at(three_lines + lines, spectrum, 0, criteria) else panic("three lines match")
}

// Like `fit_with`, with components that are up to 1 MHz apart. At 100 GHz, that's 3 km/s.
pub fn joined_fit_with(lines: [Line], peaks: [Peak]) -> Fit { fit_with(joined(lines, 1.0), peaks) }
