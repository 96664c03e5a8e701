// Chooses a temperature for each molecule that has energies.
import ./criteria { Criteria }
import ./fit { Fit }
import ./search
import ./survey { Survey }
import ./thermal { Excited, Kelvin, ThermalLine }

const starts: [Kelvin; 4] = [5, 20, 80, 320]

// How many times a molecule may be judged again, after each start.
const max_rounds = 5

pub type Basis = fitted | assumed

pub data Temperature { kelvin: Kelvin, basis: Basis }

// What the user asked for.
pub data Policy { assumed: Kelvin, should_fit: Bool }

// A molecule that's been judged by itself at `kelvin`, where its peaks give `given`.
data Reading { kelvin: Kelvin, fit: Fit, given: Kelvin }

// In tenths of a kelvin.
fn Reading.drift(self) -> Int { (@given.units - @kelvin.units).abs() }

fn Reading.has_settled(self) -> Bool { 100 * @drift() <= 5 * @kelvin.units }

// Greater is better. With three peaks, a molecule's standing is just its verdict by itself.
fn Reading.merit(self, criteria: Criteria) -> ((Int, Int, Int), Int, Int) {
  (@fit.tally.merit(criteria), -@drift(), -@kelvin.units)
}

// Rule 8 of NOTES.md. The peaks that are matched at this temperature give one within 5% of it.
spec fn is_supported(
  kelvin: Kelvin,
  lines: [ThermalLine],
  survey: Survey,
  criteria: Criteria,
) -> Bool {
  opaque
  excited = Excited(lines, kelvin, survey, criteria)
  search.fit_alone(excited.lines, survey, criteria) is some(fit)
    and excited.given_by(fit.outcomes, survey) is some(given)
    and 19 * kelvin.units <= 20 * given.units <= 21 * kelvin.units
}

// Returns none if the peaks give no temperature.
fn reading_at(
  kelvin: Kelvin,
  lines: [ThermalLine],
  survey: Survey,
  criteria: Criteria,
) -> Reading? {
  claim if result is some(it) and it.has_settled() {
    is_supported(it.kelvin, lines, survey, criteria)
  }

  excited = Excited(lines, kelvin, survey, criteria)
  fit = try search.fit_alone(excited.lines, survey, criteria)
  given = try excited.given_by(fit.outcomes, survey)
  Reading { kelvin, fit, given }
}

// Only a temperature that peaks gave can settle, so the start itself doesn't.
fn settle(start: Kelvin, read_at: fn(Kelvin) -> Reading?) -> Reading? {
  var reading = try read_at(start)
  for _ in 0..max_rounds {
    reading = try read_at(reading.given)
    if reading.has_settled() { return reading }
  }

  none
}

fn fitted_kelvin(
  lines: [ThermalLine],
  assumed: Kelvin,
  survey: Survey,
  criteria: Criteria,
) -> Kelvin? {
  claim if result is some(kelvin) { is_supported(kelvin, lines, survey, criteria) }

  settled =
    starts.filter_map(start => settle(start, kelvin => reading_at(kelvin, lines, survey, criteria)))
  best = try settled.max_by(reading => reading.merit(criteria))
  if not best.fit.tally.is_contradicted(criteria) { return best.kelvin }

  // Chance peaks mustn't reject a faint molecule.
  other = search.fit_alone(Excited(lines, assumed, survey, criteria).lines, survey, criteria)
  is_spared_elsewhere = other is some(fit)
    and not fit.tally.is_contradicted(criteria)
    and not fit.supporting_peaks().has_any(best.fit.supporting_peaks())
  if is_spared_elsewhere { none } else { best.kelvin }
}

pub fn choose(
  lines: [ThermalLine],
  policy: Policy,
  survey: Survey,
  criteria: Criteria,
) -> Temperature {
  claim if result.basis is :assumed { result.kelvin == policy.assumed }
  claim if not policy.should_fit { result.basis is :assumed }

  claim if result.basis is :fitted { is_supported(result.kelvin, lines, survey, criteria) }

  if policy.should_fit and fitted_kelvin(lines, policy.assumed, survey, criteria) is some(kelvin) {
    return Temperature { kelvin, basis: :fitted }
  }

  Temperature { kelvin: policy.assumed, basis: :assumed }
}
