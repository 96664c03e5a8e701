// Makes up molecules whose right verdict is known from how they were made, and judges each alone.
import random
import ./catalog { Line }
import ./doppler
import ./samples { hertz, joined, judged_alone, line, observed, peak, usual }
import ./search
import ./survey { Band, Peak, Survey }

// The least intensity that's detectable in the samples' band.
const limit = 0.1875

fn any_between(edit rng: random.Rng, low: F64, high: F64) -> F64 {
  low + (high - low) * rng.float()
}

// Three equal lines, or groups of them, have peaks within the factor of each other. Three more
// lines are missing, and by the middle peak they'd be at over twice the limit.
test "no low peak saves a molecule whose strong lines are missing" {
  for seed in 0..1000 {
    var rng = random.new(u64(seed)), lines = List<Line>(), peaks = List<Peak>()
    velocity = rng.between(-90_000, 90_000)
    group = rng.between(1, 3)
    middle = limit * any_between(edit rng, 2.1, 5.0)
    var intensities = [middle / any_between(edit rng, 1.0, 4.5), middle, middle * 1.1]
    rng.shuffle(edit intensities)
    for at, intensity in intensities {
      gigahertz = 90.0 + 10.0 * F64(at)
      lines.extend(List.filled(group, line(gigahertz, 1.0 / F64(group))))
      peaks.push(peak(gigahertz, intensity, velocity))
      lines.push(line(gigahertz + 5.0, any_between(edit rng, 2.05 * limit / middle, 1.0)))
    }

    expect judged_alone(lines, observed(peaks))?.verdict == :rejected
  }
}

// Three weak lines have peaks within 0.4 km/s of the middle one's velocity. There, the main line is
// missing, just inside the band. Beyond the edge is nothing, or a band that's too noisy for it.
test "no stray velocity saves a molecule whose main line is missing" {
  for seed in 0..1000 {
    var rng = random.new(u64(seed))
    velocity = rng.between(-90_000, 90_000)
    main = line(if rng.chance(0.5) { 85.0 } else { 115.0 }, 10.0)
    lines = [line(90.0), line(100.0), line(110.0), main]
    peaks = [
      peak(90.0, 1.0, velocity - rng.below(400)),
      peak(100.0, 1.0, velocity),
      peak(110.0, 1.0, velocity + rng.below(400)),
    ]

    var bands = copy observed([]).bands
    if rng.chance(0.5) { bands.push(Band { ..bands[0], noise: 50.0 }) }
    if main.frequency < hertz(100.0) {
      bands[0].low = doppler.shifted(main.frequency, velocity + rng.below(1000))
    } else {
      bands[0].high = doppler.shifted(main.frequency, velocity - rng.below(1000))
    }

    found = judged_alone(lines, Survey(peaks, bands)) else panic("it has no match")
    expect (found.verdict, found.fit.velocity) == (:rejected, velocity)
  }
}

// A real molecule has two or more detectable peaks, each the sum of a group of close lines. Its
// other lines are below the noise, and have no peak.
test "no line below the noise rejects a real molecule" {
  for seed in 0..1000 {
    var rng = random.new(u64(seed)), lines = List<Line>(), peaks = List<Peak>()
    velocity = rng.between(-90_000, 90_000)
    for group in 0..rng.between(2, 5) {
      gigahertz = 90.0 + 5.0 * F64(group)
      size = rng.between(2, 12)
      var intensity = 0.0
      for _ in 0..size {
        strength = limit * any_between(edit rng, 0.5, 1.05)
        lines.push(line(gigahertz + any_between(edit rng, -2e-5, 2e-5), strength))
        intensity += strength
      }

      peaks.push(peak(gigahertz, intensity, velocity))
    }

    for _ in 0..rng.below(30) {
      lines.push(
        line(any_between(edit rng, 112.0, 119.0), limit * any_between(edit rng, 0.5, 0.99))
      )
    }

    expect judged_alone(lines, observed(peaks)) is some(found) and found.verdict != :rejected
  }
}

// A real molecule has three peaks, each the sum of one detectable line and a few that aren't. Some
// more lines that are below the noise have no peak.
test "no line below the noise keeps a real molecule from being accepted" {
  for seed in 0..1000 {
    var rng = random.new(u64(seed)), lines = List<Line>(), peaks = List<Peak>()
    velocity = rng.between(-90_000, 90_000)
    for gigahertz in [90.0, 100.0, 110.0] {
      group = [line(gigahertz, limit * any_between(edit rng, 1.0, 4.0))] + List.filled_by(
        rng.below(4),
        _ => line(gigahertz, limit * any_between(edit rng, 0.5, 0.99)),
      )
      lines.extend(group)
      peaks.push(peak(gigahertz, group.sum(it => F64(it.strength)), velocity))
      if rng.chance(0.3) {
        lines.push(line(gigahertz + 5.0, limit * any_between(edit rng, 0.5, 0.99)))
      }
    }

    expect judged_alone(lines, observed(peaks))?.verdict == :accepted
  }
}

// A real molecule's lines each have up to six detectable components, within 0.2 km/s of one peak.
// Strangers' peaks are nearby, but too far for the telescope to have resolved a component there.
test "with --hyperfine, a molecule is accepted exactly if three of its lines have peaks" {
  for seed in 0..1000 {
    var rng = random.new(u64(seed)), lines = List<Line>(), peaks = List<Peak>()
    velocity = rng.between(-90_000, 90_000)
    count = rng.between(1, 5)
    for group in 0..count {
      gigahertz = 90.0 + 5.0 * F64(group)
      components = List.filled_by(rng.between(1, 6), _ => {
        line(gigahertz + any_between(edit rng, -5e-5, 5e-5), any_between(edit rng, 0.5, 2.0))
      })

      intensity = components.sum(it => F64(it.strength))
      lines.extend(components)
      peaks.push(peak(gigahertz, intensity, velocity))
      if rng.chance(0.3) {
        peaks.push(peak(gigahertz, intensity, velocity + rng.between(700, 2000)))
      }
    }

    found = judged_alone(joined(lines, 0.1), observed(peaks)) else panic("it has no match")
    expect (found.verdict is :accepted) == (count >= 3)
  }
}

// Makes the spectrum that's exactly the detectable lines, and expects their velocity and every
// peak.
fn check_exact(lines: [Line], bands: [Band], velocity: Int) {
  sky = Survey([], bands)
  peaks = lines.filter_map(it => {
    frequency = doppler.shifted(it.frequency, velocity)
    noise = try sky.noise_at(frequency)
    if it.strength >= 3.0 * noise { Peak { frequency, intensity: it.strength } } else { none }
  })

  // Where a band's edge may hide the main line, a lone peak is exactly any line that's left.
  if peaks.is_empty() or (peaks.size == 1 and bands != observed([]).bands) { return }
  found = search.fit_alone(lines, Survey(peaks, bands), usual)
  expect (found?.velocity, found?.tally.score()) == (velocity, peaks.size)
}

// The lines of a group are evenly spaced, from a fiftieth of the tolerance apart to four times it.
// Some are below the noise. A band's edge may cut through a group, with a noisier band beyond it.
fn check_exact_groups(seed: u64) {
  var rng = random.new(seed), lines = List<Line>(), bands = copy observed([]).bands
  velocity = rng.between(-100_000, 100_000)
  spacing = if rng.chance(0.5) { rng.between(900, 2100) } else { rng.between(20, 4000) }
  strengths =
    List.filled_by(rng.between(2, 6), _ => limit * 2.0.pow(any_between(edit rng, -1.0, 4.0)))
  for group in 0..rng.between(1, 4) {
    for at, strength in strengths {
      frequency = doppler.shifted(hertz(85.0 + 7.0 * F64(group)), -at * spacing)
      lines.push(Line { frequency, strength })
    }
  }

  if rng.chance(0.3) { bands.push(Band { ..bands[0], noise: 0.5 }) }
  if rng.chance(0.5) {
    bands[0].low = doppler.shifted(hertz(85.0), velocity - rng.below(spacing * strengths.size))
  }

  check_exact(lines, bands, velocity)
}

test "an exact spectrum gets its velocity, however its lines are spaced" (seed: u64) {
  check_exact_groups(seed)
}

test "close lines get their velocity beside a stranger's peak, and with one of them missing" {
  lines = [84.0, 90.0, 96.0].flat_map(gigahertz => {
    [line(gigahertz), line(gigahertz * 1.0000047, 0.3)]  // 1.4 km/s apart
  })

  peaks = lines.map(it => Peak { frequency: it.frequency, intensity: it.strength }) + [peak(115.0)]
  found = judged_alone(lines + [line(100.0, 0.2)], observed(peaks))?.fit
  expect (found?.velocity, found?.tally.peaks) == (0, 6)
}

test "2,000 exact spectra get their velocities" {
  for seed in 0..2000 { check_exact_groups(u64(seed)) }
}

test "an exact spectrum of close lines gets its velocity between the steps of the grid" {
  var rng = random.new(each(0..3))
  lines = List
    .filled_by(150, _ => any_between(edit rng, 90.0, 90.1))
    .flat_map(gigahertz => { [line(gigahertz, 5.0), line(gigahertz + 3e-5, 0.2)] })

  check_exact(lines, observed([]).bands, 250 + 500 * rng.between(-100, 100))
}
