// Works out a molecule's strengths at a temperature, from what the public catalogs give.
import ./catalog { Line }
import ./criteria { Criteria }
import ./doppler { Frequency }
import ./fit { Outcome }
import ./search
import ./survey { Level, Survey }

pub type Tenths = Decimal(1)
pub type Kelvin = Tenths where 3 <= it <= 1000, "has to be from 3 to 1000"

// The logarithm, to base 10, of a line's intensity at the catalogs' temperature.
pub type LogIntensity = F64 where -100.0 <= it <= 100.0

// An energy in cm⁻¹.
pub type Wavenumber = F64 where 0.0 <= it <= 100_000.0

const catalog_kelvin = 300.0
const kelvin_per_wavenumber = 1.438777
const kelvin_per_megahertz = 0.00004799243
const ln_10 = 10.0.ln()

// A Level is within this many powers of ten of 1.
const level_decades = 100.0

// A line whose strength depends on the temperature.
pub data ThermalLine {
  frequency: Frequency,
  log_intensity: LogIntensity,
  lower_energy: Wavenumber,
  transition: Text = "",
}

fn ThermalLine.order(self) -> (Frequency, LogIntensity, Wavenumber, Str) {
  (@frequency, @log_intensity, @lower_energy, @transition[..])
}

pub ThermalLine is catalog.Listed {
  fn is_before(self, other: ThermalLine) -> Bool { @order() < other.order() }
}

pub type ThermalMolecule = catalog.Entry<ThermalLine>

fn to_float(kelvin: Kelvin) -> F64 { F64(kelvin.units) / 10.0 }

// These three are in kelvin.
fn ThermalLine.lower_level(self) -> F64 { kelvin_per_wavenumber * @lower_energy }
fn ThermalLine.gap(self) -> F64 { kelvin_per_megahertz * F64(@frequency) / 1e6 }
fn ThermalLine.upper_level(self) -> F64 { @lower_level() + @gap() }

// To base 10. The strength itself can be under 1e-27000, which no F64 holds.
fn ThermalLine.log_strength(self, kelvin: Kelvin) -> F64 {
  exponent = @lower_level() / catalog_kelvin - @upper_level() / to_float(kelvin)
  @log_intensity + exponent / ln_10 - (-(-@gap() / catalog_kelvin).expm1()).log10()
}

// A molecule's lines at one temperature.
pub type Excited {
  pub readonly lines: List<Line>,
  kelvin: Kelvin,
  emissions: List<Emission>,  // one for each line
}

// A line's true strength, which may be beyond what a Line holds, and its upper level in kelvin.
data Emission { log_strength: F64, upper_level: F64 }

// Returns the logarithm of the strength to count as 1, since only ratios matter. It makes every
// strength a Level if that can be done. If not, it leaves room on both sides of the strongest line
// that can matter, so that one far outside the bands can't flatten the rest.
fn log_unit(lines: [ThermalLine], logs: [F64], survey: Survey, criteria: Criteria) -> F64 {
  var lowest = F64.infinity(), highest = -F64.infinity(), main = -F64.infinity()
  for at, log in logs {
    lowest = min(lowest, log)
    highest = max(highest, log)
    if log > main and search.can_matter(lines[at].frequency, survey, criteria) { main = log }
  }

  min(highest - level_decades, max(lowest + level_decades, main))
}

// The lines come out ordered and joined as a catalog of their strengths would be.
pub fn Excited.new(
  lines: [ThermalLine],
  kelvin: Kelvin,
  survey: Survey,
  criteria: Criteria,
) -> Excited {
  logs = lines.map(line => line.log_strength(kelvin))
  unit = log_unit(lines, logs, survey, criteria)
  plain = List.filled_by(lines.size, at => Line {
    frequency: lines[at].frequency,
    strength: ((logs[at] - unit) * ln_10).exp().clamp(1e-100, 1e100),
    transition: lines[at].transition,
  })

  order = List.filled_by(lines.size, at => Size(at)).sorted_by(at => plain[at].order())
  var sorted = order.map(at => copy plain[at])
  catalog.join_components(edit sorted, criteria.hyperfine)
  Excited {
    lines: sorted,
    kelvin,
    emissions: order.map(at => Emission {
      log_strength: logs[at],
      upper_level: lines[at].upper_level(),
    }),
  }
}

// A peak on a rotation diagram.
data Point {
  x: F64,  // its lines' mean upper level, weighted by strength
  y: F64,  // the natural logarithm of its intensity over their total strength
}

fn Point.new(intensity: Level, lines: [Emission]) -> Point {
  strongest = lines.max_by(line => line.log_strength) else panic("a matched peak has a line")
  var total = 0.0, weighted = 0.0
  for line in lines {
    weight = ((line.log_strength - strongest.log_strength) * ln_10).exp()
    total += weight
    weighted += weight * line.upper_level
  }

  Point { x: weighted / total, y: (intensity / total).ln() - strongest.log_strength * ln_10 }
}

// By least squares.
fn slope(points: [Point]) -> F64 {
  mean_x = points.sum(it => it.x) / F64(points.size)
  mean_y = points.sum(it => it.y) / F64(points.size)
  points.sum(it => (it.x - mean_x) * (it.y - mean_y)) / points.sum(it => (it.x - mean_x).powi(2))
}

// Returns the temperature that the matched peaks give, if they give one.
pub fn Excited.given_by(self, outcomes: [Outcome], survey: Survey) -> Kelvin? {
  var lines_by_peak = Map<Size, List<Emission>>()
  for at, outcome in outcomes {
    if outcome is :matched(peak) { lines_by_peak.get_or_insert(peak, []).push(@emissions[at]) }
  }

  if lines_by_peak.size < 3 { return none }
  points = lines_by_peak.map((peak, lines) => Point(survey.peaks[peak].intensity, lines))

  // Peaks that all have one level have no slope, so this isn't a number.
  exact = 1.0 / (1.0 / to_float(@kelvin) - slope(points))
  given = try Kelvin.of(try Tenths.from_float(exact, :half_up))
  levels = points.map(it => it.x).sorted_by(x => x)
  if levels[levels.size - 1] - levels[0] >= to_float(given) / 4.0 { given } else { none }
}
