// Compares the fitting with the steps in README.md, which are taken here with plain strengths.
import random
import ./catalog { Line, Molecule }
import ./identify { Candidate }
import ./report
import ./resolve { Catalog, Resolved }
import ./samples { plain_strength, upper_level }
import ./survey { Band, Peak }
import ./thermal { Tenths }
import ./worlds { base }

data Cloud {
  rows: List<(Text, ThermalLine)>,  // A line's transition is its row's index.
  spectrum: Survey,
  criteria: Criteria,
  assumed: Kelvin,
}

// Each molecule has up to three components, at their own velocities and temperatures, and each
// of those lacks some lines. So different starts often settle on different peaks.
fn cloud_from(seed: u64) -> Cloud {
  var rng = random.new(seed), rows = List<(Text, ThermalLine)>(), intensities = Map<Int, F64>()
  for name in ["A", "B"] {
    highest = 10.0 * 20.0.pow(rng.float())
    lines = List.filled_by(rng.between(3, 12), _ => ThermalLine {
      frequency: base + rng.below(600),
      log_intensity: rng.float() - 5.0,
      lower_energy: highest * rng.float().powi(2),
    })

    for line in lines {
      rows.push((name, ThermalLine { ..line, transition: "{rows.size}" }))
    }

    for _ in 0..rng.between(1, 3) {
      velocity = rng.between(-20, 20)
      kelvin = 4.0 * 100.0.pow(rng.float())
      strongest = lines.map(it => plain_strength(it, kelvin)).max_by(it => it) else panic("a line")
      for line in lines {
        if rng.chance(0.25) { continue }
        intensity = plain_strength(line, kelvin) / strongest * 3.0.pow(rng.float())
        if intensity < 0.05 { continue }
        intensities.get_or_insert(line.frequency - velocity, 0.0) += intensity
      }
    }
  }

  peaks = intensities.map((frequency, intensity) => Peak { frequency, intensity })
  band = Band { low: base - 30, high: base + 580, noise: 0.02 * 5.0.pow(rng.float()) }
  criteria = Criteria {
    ..samples.usual,
    min_velocity: -20,
    max_velocity: 20,
    tolerance: rng.between(1, 3),
    required_peaks: rng.between(2, 5),
    max_absent: 10 * rng.below(4),
  }

  Cloud {
    rows,
    spectrum: Survey(peaks, [band]),
    criteria,
    assumed: Tenths.units(rng.between(30, 600)),
  }
}

// A cloud in which half of the lines are split into three close components.
fn split_cloud_from(seed: u64) -> Cloud {
  var cloud = cloud_from(seed), rng = random.new(~seed)
  for at in 0..cloud.rows.size {
    if rng.chance(0.5) { continue }
    cloud.rows[at].1.log_intensity -= 3.0.log10()
    for _ in 0..2 {
      (name, line) = copy cloud.rows[at]
      frequency = line.frequency + rng.below(2)
      cloud.rows.push((name, ThermalLine { ..line, frequency, transition: "{cloud.rows.size}" }))
    }
  }

  cloud
}

fn Cloud.resolved(self, should_fit: Bool = true) -> Resolved {
  listed = Catalog { thermal: catalog.molecules_of(@rows) }
  listed.resolve(Policy { assumed: @assumed, should_fit }, @spectrum, @criteria)
    else panic("there's a policy")
}

fn Cloud.report(self, molecules: [Molecule], temperatures: Map<Text, Temperature>) -> Text {
  found = identify.identify(molecules, @spectrum, @criteria)
  report.summary(found, temperatures, @spectrum, @criteria)
    + molecules
      .map(it => report.explanation(found, temperatures, it.name, @spectrum) else "")
      .join("")
}

// The model counts temperatures in tenths of a kelvin.
fn Cloud.plain_rows(self, name: Str, tenths: Int) -> List<(Text, Line)> {
  var rows = List<(Text, Line)>()
  for (owner, line) in @rows {
    if owner != name { continue }
    strength = plain_strength(line, F64(tenths) / 10.0)
    rows.push((owner, Line { frequency: line.frequency, strength, transition: line.transition }))
  }

  rows
}

fn Cloud.candidate_at(self, name: Str, tenths: Int) -> Candidate? {
  molecules = samples.resolved(@plain_rows(name, tenths), @spectrum, @criteria)
  samples.judged_alone(molecules[0].lines, @spectrum, @criteria)
}

fn Cloud.given(self, candidate: Candidate, tenths: Int) -> Int? {
  kelvin = F64(tenths) / 10.0
  var xs = List<F64>(), ys = List<F64>()
  for peak in 0..@spectrum.peaks.size {
    var total = 0.0, weighted = 0.0
    for at, line in candidate.molecule.lines {
      if candidate.fit.outcomes[at] != :matched(peak) { continue }
      source = @rows[line.transition.to_int() else panic("a transition is a row's index")].1
      total += plain_strength(source, kelvin)
      weighted += plain_strength(source, kelvin) * upper_level(source)
    }

    if total == 0.0 { continue }
    xs.push(weighted / total)
    ys.push((@spectrum.peaks[peak].intensity / total).ln())
  }

  if xs.size < 3 { return none }

  // The least-squares slope, from every pair of points.
  var rise = 0.0, run = 0.0, span = 0.0
  for i in 0..xs.size {
    for j in 0..i {
      rise += (xs[i] - xs[j]) * (ys[i] - ys[j])
      run += (xs[i] - xs[j]) * (xs[i] - xs[j])
      span = max(span, (xs[i] - xs[j]).abs())
    }
  }

  given = try (10.0 / (1.0 / kelvin - rise / run)).round().to_int(30, 10_000)
  if 40.0 * span >= F64(given) { given } else { none }
}

// Returns the temperature that a start settles on, and the one that its peaks give.
fn Cloud.settled(self, name: Str, start: Int) -> (Int, Int)? {
  var chain: List<Int> = [start]
  for round in 0..=5 {
    chain.push(try @given(try @candidate_at(name, chain[round]), chain[round]))
    if round > 0 and 20 * (chain[round + 1] - chain[round]).abs() <= chain[round] {
      return (chain[round], chain[round + 1])
    }
  }

  none
}

fn peaks_under(candidate: Candidate) -> List<Size> {
  matched = candidate.fit.outcomes.filter_map(it => if it is :matched(peak) { peak } else { none })
  if matched.is_empty() { candidate.fit.faint_peaks.keys() } else { matched }
}

// Returns a molecule's temperature, and which of README.md's cases gave it.
fn Cloud.expected(self, name: Str) -> (Temperature, Str) {
  assumed = Temperature { kelvin: @assumed, basis: :assumed }
  settled = [50, 200, 800, 3200].filter_map(start => @settled(name, start))
  (tenths, _) = settled.min_by(((tenths, given)) => {
    it = @candidate_at(name, tenths) else panic("it has peaks")
    (Int(it.verdict), -it.fit.tally.score(), -it.fit.tally.peaks, (given - tenths).abs(), tenths)
  }) else return (assumed, "none settled")

  fitted = Temperature { kelvin: Tenths.units(tenths), basis: :fitted }
  best = @candidate_at(name, tenths) else panic("it has peaks")
  if best.verdict is not :rejected {
    return (fitted, if settled.all(it => it.0 == tenths) { "one settled" } else { "several" })
  }

  other = @candidate_at(name, @assumed.units) else return (fitted, "rejected at both")
  if other.verdict is :rejected { return (fitted, "rejected at both") }
  if peaks_under(other).any(peak => peaks_under(best).has(peak)) { return (fitted, "rejected") }
  (assumed, "dropped")
}

// Rules 8 and 9, and the choice itself. Returns the cases that came up.
fn check_cloud(cloud: Cloud) -> List<Text> {
  Resolved { molecules, temperatures } = cloud.resolved()
  var cases = List<Text>(), plain = List<(Text, Line)>()
  for name, temperature in temperatures {
    (expected, case) = cloud.expected(name)
    expect temperature == expected
    cases.push(case)
    plain.append(cloud.plain_rows(name, temperature.kelvin.units))
  }

  expect cloud.report(molecules, temperatures)
    == cloud.report(samples.resolved(plain, cloud.spectrum, cloud.criteria), temperatures)

  found = identify.identify(molecules, cloud.spectrum, cloud.criteria)
  for name, Temperature { kelvin, basis } in temperatures {
    if basis is :assumed { continue }
    reported = found.candidates.first_where(it => it.molecule.name == name) else panic("no match")
    given = cloud.given(reported, kelvin.units) else panic("its peaks give no temperature")
    expect 0.95 * F64(kelvin.units) - 1e-9 <= F64(given) <= 1.05 * F64(kelvin.units) + 1e-9
  }

  cases
}

test "the fitting agrees with README.md's steps in any small cloud" (seed: u64) {
  _ = check_cloud(cloud_from(seed))
}

test "the fitting agrees with README.md's steps in 500 clouds, which reach every case" {
  set_time_limit(120s)
  var counts = Map<Text, Int>()
  for seed in 0..500 {
    for case in check_cloud(cloud_from(u64(seed))) { counts.increment(case) }
  }

  expect counts.size == 6 and counts.all((_, count) => count >= 5)
}

test "the fitting agrees with those steps with --hyperfine, which changes some temperatures" {
  set_time_limit(120s)
  var changed = 0
  for seed in 0..300 {
    cloud = split_cloud_from(u64(seed))
    joined = Cloud {
      ..cloud,
      criteria: Criteria { ..cloud.criteria, hyperfine: [0, 1, 4, 40][seed % 4] },
    }

    _ = check_cloud(joined)
    if joined.resolved().temperatures != cloud.resolved().temperatures { changed += 1 }
  }

  expect changed >= 5
}

test "with no fitting, every molecule takes the assumed temperature" (seed: u64) {
  cloud = cloud_from(seed)
  assumed = Temperature { kelvin: cloud.assumed, basis: :assumed }
  expect cloud.resolved(should_fit: false).temperatures.values() == [assumed, assumed]
}

test "the order of the rows doesn't change a temperature or a strength" (seed: u64) {
  cloud = cloud_from(seed)
  var shuffled = copy cloud, rng = random.new(seed)
  rng.shuffle(edit shuffled.rows)
  expect shuffled.resolved() == cloud.resolved()
}

fn reading(
  kelvin: Kelvin,
  given: Kelvin,
  peaks: Size = 3,
  absences: Size = 0,
  lone_peaks: Size = 3,
) -> Reading {
  tally = fit.Tally {
    peaks,
    lone_peaks,
    absences,
    matched_strength: 1.0,
    absent_strength: 0.1 * F64(absences),
  }

  found = Fit {
    velocity: 0,
    scale: 1.0,
    outcomes: [],
    lone_peaks: Set(),
    faint_peaks: Set(),
    tally,
  }

  Reading { kelvin, fit: found, given }
}

// Each temperature's peaks give the next, and the last one's give none.
fn settled_along(chain: [Kelvin]) -> Kelvin? {
  settle(chain[0], kelvin => reading(kelvin, try chain.get((try chain.find(kelvin)) + 1)))?.kelvin
}

test "a temperature settles if its peaks give one within 5% of it" {
  expect settled_along([20, 100, each(Kelvin(95), 100, 105)]) == 100
  expect settled_along([20, 100, each(Kelvin(94.9), 105.1)]) is none
}

test "the start doesn't settle unless peaks give it, and the first that settles is taken" {
  expect settled_along([20, 20.5, 20.6, 20.6]) == 20.5
  expect settled_along([20, 20]) == 20
  expect settled_along([20, 20.5]) is none
}

test "a molecule is judged again five times, and no more" {
  expect settled_along([5, 10, 20, 30, 40, 50, 50]) == 50
  expect settled_along([5, 10, 20, 30, 40, 50, 60, 60]) is none
}

test "the best goes by verdict, score, peaks, kelvin from its peaks' own, and then the lowest" {
  best_first = [
    reading(90, 94, peaks: 5),
    reading(80, 83, peaks: 6, absences: 2),
    reading(60, 61, peaks: 4),
    reading(70, 69, peaks: 4),
    reading(50, 52, peaks: 4),
    reading(500, 490, peaks: 4),
    reading(40, 40, peaks: 9, lone_peaks: 2),
    reading(30, 30, peaks: 20, absences: 3),
  ]

  for at in 1..best_first.size {
    expect best_first[at - 1].merit(samples.usual) > best_first[at].merit(samples.usual)
  }
}

// At 20 K, three triplets explain their peaks, and no line is detectable. Those same peaks give
// 40 K, where the last line should have appeared.
test "a molecule with no matched line isn't spared on the peaks that reject it" {
  var lines = List<ThermalLine>(), peaks = List<Peak>()
  for (gigahertz, energy, strength, count) in [
    (90.0, 0.0, 1.0, 3),
    (100.0, 4.0, 1.0, 3),
    (110.0, 8.0, 1.0, 3),
    (85.0, 4.0, 1.0, 1),
    (95.0, 4.0, 1.0, 1),
    (105.0, 4.0, 1.0, 1),
    (115.0, 100.0, 6.0, 1),
  ] {
    unit = ThermalLine {
      frequency: samples.hertz(gigahertz),
      log_intensity: 0.0,
      lower_energy: energy,
    }

    log_intensity = (strength / plain_strength(unit, 40.0)).log10()
    lines.extend(List.filled(count, ThermalLine { ..unit, log_intensity }))
    if count == 3 { peaks.push(samples.peak(gigahertz, 0.3)) }
  }

  spectrum = samples.observed(peaks)
  criteria = Criteria { ..samples.usual, min_velocity: 0, max_velocity: 0 }
  standings = [Kelvin(20), 40].map(kelvin => {
    found = search.fit_alone(Excited(lines, kelvin, spectrum, criteria).lines, spectrum, criteria)
    found.map(it => it.tally.standing(criteria))
  })

  expect standings == [fit.Standing.faint, :contradicted]
  expect fitted_kelvin(lines, 20, spectrum, criteria) == 40
}

test "no values in range make a run fail" {
  set_time_limit(120s)
  for seed in 0..500 {
    var cloud = cloud_from(u64(seed)), rng = random.new(u64(seed))
    for edit row in cloud.rows {
      if rng.chance(0.3) { row.1.log_intensity = [-100.0, 100.0][rng.below(2)] }
      if rng.chance(0.3) { row.1.lower_energy = [0.0, 2000.0, 100_000.0][rng.below(3)] }
      if rng.chance(0.1) {
        row.1.frequency = [1_000_000, 1_000_000_000_000_000][rng.below(2)]
      }
    }

    peaks = cloud.spectrum.peaks.map(it => {
      Peak { ..it, intensity: [1e-100, it.intensity, it.intensity, 1e100][rng.below(4)] }
    })

    noise = [1e-100, 0.02][rng.below(2)]
    cloud.spectrum = Survey(peaks, [Band { ..cloud.spectrum.bands[0], noise }])
    cloud.assumed = [Kelvin(3), 1000][rng.below(2)]
    Resolved { molecules, temperatures } = cloud.resolved()
    words = cloud.report(molecules, temperatures).lower_ascii()
    expect not words.contains("nan") and not words.contains("inf")
  }
}
