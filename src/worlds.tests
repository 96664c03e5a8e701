// Small, crowded spectra for tests, each made from a seed.
import random
import ./catalog { Line, Molecule }
import ./criteria { Criteria }
import ./identify { Identification }
import ./report
import ./samples
import ./survey { Band, Peak, Survey }

// Near this frequency, a velocity of one meter per second lowers a line by exactly one hertz, once
// that's rounded.
pub const base = 299_792_458

pub data World {
  rows: List<(Text, Line)>,
  peaks: List<Peak>,
  bands: List<Band>,
  criteria: Criteria,
}

// Powers of two keep the sums exact, and make ties common.
pub fn any_level(edit rng: random.Rng) -> F64 { 2.0.powi(rng.between(-3, 3)) }

// Most lines make a peak near their molecule's velocity, and the rest are absent.
pub fn world_from(seed: u64) -> World {
  var rng = random.new(seed)
  var rows = List<(Text, Line)>(), intensities = Map<Int, F64>()
  for name in ["A", "B", "C"] {
    velocity = rng.between(-12, 12)
    for _ in 0..rng.below(8) {
      line = Line { frequency: base + rng.below(150), strength: any_level(edit rng) }
      rows.push((name, line))
      if rng.chance(0.2) { continue }
      intensity = if rng.chance(0.2) { any_level(edit rng) } else { line.strength }
      intensities.get_or_insert(line.frequency - velocity + rng.between(-2, 2), 0.0) += intensity
    }
  }

  var bands = List<Band>()
  for _ in 0..rng.below(4) {
    low = base + rng.between(-20, 100)
    bands.push(Band { low, high: low + rng.below(120), noise: any_level(edit rng) / 4.0 })
  }

  criteria = Criteria {
    min_velocity: -10,
    max_velocity: 10,
    tolerance: rng.between(1, 3),
    required_peaks: rng.between(1, 3),
    sigma: F64(rng.between(1, 3)),
    factor: F64(rng.between(1, 5)),
    max_absent: 20 * rng.below(6),
  }

  peaks = intensities.map((frequency, intensity) => Peak { frequency, intensity })
  World { rows, peaks: peaks.sorted_by(peak => peak.frequency), bands, criteria }
}

// A world in which much depends on the scale and the velocity. Its peaks are often well off their
// predictions, and its bands are narrow, with some gaps.
pub fn rough_world_from(seed: u64) -> World {
  var world = world_from(seed), rng = random.new(~seed)
  for edit peak in world.peaks { peak.intensity *= 2.0.powi(rng.between(-1, 1)) }
  world.criteria.factor = 5.0
  world.bands.clear()
  for low in base - 20..base + 170 by 5 {
    if rng.chance(0.15) { continue }
    world.bands.push(Band { low, high: low + 4, noise: any_level(edit rng) / 4.0 })
  }

  world
}

// A world whose lines are split into four close ones. In some, each is about half of what's
// detectable, and their peaks are about twice that.
pub fn split_world_from(seed: u64) -> World {
  var world = if seed % 2 == 0 { world_from(seed) } else { rough_world_from(seed) }
  var rng = random.new(seed +% 1), rows = List<(Text, Line)>()
  is_faint = rng.chance(0.5)
  for (name, line) in world.rows {
    strength = if is_faint { 0.25 } else { line.strength / 4.0 }
    for _ in 0..4 {
      rows.push((name, Line { frequency: line.frequency + rng.below(2), strength }))
    }
  }

  if is_faint {
    world.criteria.sigma = 2.0
    for edit band in world.bands { band.noise = 0.25 }
    for edit peak in world.peaks { peak.intensity = 2.0.powi(rng.between(-2, 1)) }
  }

  World { ..world, rows }
}

// One molecule, whose peaks each hold a main line and others that are just below the noise. Whether
// those are detectable, and a few that are missing, depends on the scale.
pub fn shared_world_from(seed: u64) -> World {
  var world = world_from(seed), rng = random.new(~seed)
  world.rows.clear()
  world.peaks.clear()
  world.bands = [Band { low: base - 20, high: base + 170, noise: 1.0 }]
  world.criteria = Criteria { ..world.criteria, sigma: 1.0, factor: 5.0 }
  for group in 0..rng.between(2, 5) {
    frequency = base + 30 * group
    var strengths = List.filled_by(rng.below(4), _ => F64(rng.between(4, 7)) / 8.0)
    for strength in strengths {
      world.rows.push(("A", Line { frequency: frequency + rng.between(-1, 1), strength }))
    }

    strengths.push(F64(rng.between(8, 16)) / 8.0)
    world.rows.push(("A", Line { frequency, strength: strengths[strengths.size - 1] }))
    world.peaks.push(Peak { frequency, intensity: strengths.sum() })
    if rng.chance(0.5) {
      missing = Line { frequency: frequency + 15, strength: F64(rng.between(4, 12)) / 8.0 }
      world.rows.push(("A", missing))
    }
  }

  world
}

// One molecule with lines on many more peaks than the three that give its scales. Its strengths
// often tie, some lines are listed twice, and a few of the strongest may really be there.
pub fn crowded_world_from(seed: u64) -> World {
  var world = world_from(seed), rng = random.new(~seed), intensities = Map<Int, F64>()
  world.criteria = Criteria {
    ..world.criteria,
    min_velocity: -25,
    max_velocity: 25,
    tolerance: rng.between(3, 12),
  }

  world.rows.clear()
  velocity = rng.between(-25, 25)
  for _ in 0..30 {
    strength = any_level(edit rng) * any_level(edit rng) / 8.0
    line = Line { frequency: base + rng.below(1000), strength }
    world.rows.extend(List.filled(if rng.chance(0.2) { 2 } else { 1 }, ("A", line)))
    intensities[base + rng.below(1000)] = any_level(edit rng)
    if strength >= 1.0 and rng.chance(0.5) {
      intensities[line.frequency - velocity + rng.between(-8, 8)] = strength
    }
  }

  peaks = intensities.map((frequency, intensity) => Peak { frequency, intensity })
  world.peaks = peaks.sorted_by(peak => peak.frequency)
  world.bands.clear()
  for low in base..base + 1000 by 100 {
    noise = 2.0.powi(rng.between(-3, -1))
    world.bands.push(Band { low, high: low + rng.between(80, 99), noise })
  }

  world
}

// The same world at another frequency, where hertz and meters per second don't round to each other.
pub fn World.moved(self, new_base: Int, hertz_per_step: Int, velocity_per_step: Int) -> World {
  var moved = copy self
  for edit row in moved.rows {
    row.1.frequency = new_base + (row.1.frequency - base) * hertz_per_step
  }

  for edit peak in moved.peaks {
    peak.frequency = new_base + (peak.frequency - base) * hertz_per_step
  }

  for edit band in moved.bands {
    band.low = new_base + (band.low - base) * hertz_per_step
    band.high = new_base + (band.high - base) * hertz_per_step
  }

  moved.criteria = Criteria {
    ..@criteria,
    min_velocity: @criteria.min_velocity * velocity_per_step,
    max_velocity: @criteria.max_velocity * velocity_per_step,
    tolerance: @criteria.tolerance * velocity_per_step,
  }

  moved
}

// The same world with --hyperfine, at a spacing from zero to several tolerances.
pub fn World.joined(self, seed: u64) -> World {
  var rng = random.new(seed +% 2)
  World { ..self, criteria: Criteria { ..@criteria, hyperfine: [0, 1, 2, 4, 12][rng.below(5)] } }
}

pub fn World.survey(self) -> Survey { Survey(@peaks, @bands) }

pub fn World.molecules(self) -> List<Molecule> { samples.resolved(@rows, @survey(), @criteria) }

pub fn World.identify(self) -> Identification {
  identify.identify(@molecules(), @survey(), @criteria)
}

pub fn World.report(self) -> Text { report.summary(@identify(), Map(), @survey(), @criteria) }
