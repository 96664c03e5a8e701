import random
import ./samples { hertz, joined, line, observed, peak, usual }
import ./survey { Band, Level, Peak }
import ./worlds { World, crowded_world_from, rough_world_from, split_world_from, world_from }

const spread_lines: List<Line> = [line(90.0), line(100.0), line(110.0)]

// The peaks of `spread_lines`, each at its own velocity.
fn shifted_peaks(velocities: [Velocity], intensity: Level = 1.0) -> List<Peak> {
  List.filled_by(velocities.size, at => peak(90.0 + 10.0 * F64(at), intensity, velocities[at]))
}

// A survey with just those peaks.
fn observed_at(velocities: [Velocity], intensity: Level = 1.0) -> Survey {
  observed(shifted_peaks(velocities, intensity))
}

test "a shared velocity is found, up to the ends of the range" {
  velocity = each(-100_000, -5, 0, 5830, 100_000)
  expect fit_alone(spread_lines, observed_at([velocity; 3]), usual)?.velocity == velocity
}

test "the velocity stays in the range" {
  expect fit_alone(spread_lines, observed_at([101_000; 3]), usual)?.velocity == 100_000
  expect fit_alone(spread_lines, observed_at([each(101_001, -101_001); 3]), usual) is none
}

test "the velocity is the median, unless that would lose a line" {
  expect fit_alone(spread_lines, observed_at([5000, 5100, 5900]), usual)?.velocity == 5100
  expect fit_alone(spread_lines, observed_at([5000, 5100, 7000]), usual)?.velocity == 6000
}

test "where moves to the median go round in a circle, its lowest velocity is taken" {
  // All three lines give 0.4 km/s, where the first is outside the band. The other two give 0.2.
  band = Band { low: doppler.shifted(hertz(90.0), 350), high: hertz(120.0), noise: 0.0625 }
  spectrum = Survey(shifted_peaks([600, 0, 400]), [band])
  expect best_velocity(spread_lines, spectrum, Criteria { ..usual, required_peaks: 2 }) == 200
}

test "a faint line's coincidence doesn't drag the velocity" {
  lines = spread_lines + [line(95.0, 0.1)]
  peaks = shifted_peaks([5000; 3]) + [peak(95.0, 0.3, 6800)]
  expect fit_alone(lines, observed(peaks), usual)?.velocity == 5000
}

test "the velocity doesn't stray to push an absent line out of its band" {
  lines = spread_lines + [line(95.0, 0.1), line(80.0015, 0.5)]
  peaks = shifted_peaks([5000; 3]) + [peak(95.0, 0.3, 6800)]
  found = fit_alone(lines, observed(peaks), usual)
  expect found?.velocity == 5000 and found?.tally.absences == 1
}

// The velocity of `spread_lines` and one that's missing, and how many are absent. The missing line
// is at the band's lower edge at one velocity, and the last of the three is at its upper edge at
// another.
fn judged_in_band(peaks: [Peak], missing: F64, lower_edge: Int, upper_edge: Int) -> (Int, Int)? {
  lines = spread_lines + [line(85.0, missing)]
  low = doppler.shifted(hertz(85.0), lower_edge)
  high = doppler.shifted(hertz(110.0), upper_edge)
  spectrum = Survey(peaks, [Band { low, high, noise: 0.0625 }])
  found = try fit_alone(lines, spectrum, usual)
  (found.velocity, found.tally.absences)
}

test "components are joined through a line that no velocity puts in a band" {
  lines = joined(
    spread_lines + [114.0, 115.0, 116.0].map(gigahertz => line(gigahertz, 0.25)),
    1000.0,
  ) + [line(85.0, 0.25), line(87.0, 0.25)]
  bands = [(80.0, 114.5), (115.5, 120.0)].map(((low, high)) => Band {
    low: hertz(low),
    high: hertz(high),
    noise: 0.0625,
  })

  // Here the pair is missing, and in the other cloud, the two lone lines are.
  here = shifted_peaks([30_000; 3]) + [85.0, 87.0].map(gigahertz => peak(gigahertz, 0.25, 30_000))
  other = shifted_peaks([0; 3]) + [114.0, 116.0].map(gigahertz => peak(gigahertz, 0.25))
  found = fit_alone(lines, Survey(here + other, bands), usual)
  expect found?.velocity == 30_000 and found?.tally.absences == 1
}

test "a move that keeps a line in its band, or off a far stronger peak, may excuse another" {
  at_rest = shifted_peaks([0; 3])
  expect judged_in_band(at_rest, 10.0, lower_edge: 299, upper_edge: 300) == (300, 0)
  expect judged_in_band(at_rest, 10.0, lower_edge: 300, upper_edge: 300) == (0, 1)

  stranger = peak(100.0, 500.0, -501)  // This is the nearer peak up to 0.2 km/s.
  peaks = shifted_peaks([0, 900, 0]) + [stranger]
  expect judged_in_band(peaks, 10.0, lower_edge: 199, upper_edge: -9000) == (200, 0)
  expect judged_in_band(peaks, 10.0, lower_edge: 200, upper_edge: -9000)?.1 == 1
}

test "a move that's further than the lines need doesn't bring a missing one into a band" {
  lines = spread_lines + [line(115.0, 0.5)]
  bands = [
    Band { low: hertz(80.0), high: doppler.shifted(hertz(110.0), 200), noise: 0.0625 },
    Band { low: hertz(112.0), high: doppler.shifted(hertz(115.0), 400), noise: 0.0625 },
  ]

  expect best_velocity(lines, Survey(shifted_peaks([0, 900, 0]), bands), usual) == 200
}

test "a needless move doesn't bring in another component of a line that's missing anyway" {
  lines = joined(spread_lines + [line(114.999, 0.25), line(115.0, 0.25)], 1.0)
  bands = [
    Band { low: hertz(80.0), high: doppler.shifted(hertz(110.0), 200), noise: 0.0625 },
    Band { low: hertz(112.0), high: doppler.shifted(hertz(115.0), 400), noise: 0.0625 },
  ]

  expect best_velocity(lines, Survey(shifted_peaks([0, 900, 0]), bands), usual) == 200
}

test "an alignment isn't overlooked because its middle would excuse a line" {
  lines = spread_lines + [line(95.0), line(105.0), line(80.0001, 0.5)]
  peaks = shifted_peaks([0, 0, 1000]) + [peak(95.0), peak(105.0)]
  elsewhere = shifted_peaks([-30_000; 3]) + [peak(95.0, 1.0, -30_000), peak(105.0, 50.0, -30_000)]
  found = fit_alone(lines, observed(peaks + elsewhere), usual)
  expect found?.velocity == 0 and found?.tally.absences == 1
}

// Three triplets whose lines are each below the noise on a peak of 0.3, and four more such lines.
fn faint_lines() -> List<Line> {
  [90.0, 100.0, 110.0].flat_map(gigahertz => List.filled(3, line(gigahertz)))
    + [85.0, 95.0, 105.0, 115.0].map(gigahertz => line(gigahertz))
}

test "a faint molecule's velocity is the median of the lines that explain its peaks" {
  expect fit_alone(faint_lines(), observed_at([5000, 5100, 5900], 0.3), usual)?.velocity == 5100
  expect fit_alone(faint_lines(), observed_at([5000, 5200, 6600], 0.3), usual)?.velocity == 5100
  expect fit_alone(faint_lines(), observed_at([5000, 6600], 0.3), usual)?.velocity == 5800
}

test "a faint molecule takes the velocity that explains the most peaks" {
  peaks = shifted_peaks([0, 0], 0.3) + shifted_peaks([30_000, 30_100, 30_200], 0.3)
  expect fit_alone(faint_lines(), observed(peaks), usual)?.velocity == 30_100
}

test "a faint molecule needs two peaks that are themselves detectable" {
  (intensity, standing) = each((0.1875, Standing.faint), (0.187, Standing.contradicted))
  found = fit_alone(faint_lines(), observed([peak(90.0, 0.3), peak(100.0, intensity)]), usual)
  expect found?.tally.standing(usual) == standing
}

test "a faint molecule doesn't stray to put a missing line outside the band, or under a peak" {
  lines = faint_lines() + [line(each(80.0002, 97.0), 6.0)]
  peaks = shifted_peaks([0; 3], 0.3) + [peak(97.0, 0.01, 0), peak(97.0, 500.0, 1500)]
  found = fit_alone(lines, observed(peaks), usual)
  expect found?.tally.standing(usual) == :contradicted
}

test "a molecule that's tentative on one peak stays so" {
  lone = peak(97.0, 0.2, 40_000)
  peaks = shifted_peaks([0; 3], 0.3) + [lone]
  found = fit_alone(faint_lines() + [line(97.0, 1.5)], observed(peaks), usual)
  expect found?.velocity == 40_000 and found?.tally.peaks == 1
}

test "a molecule that a shared scale accepts stays at its peaks' own velocity" {
  lines = [(90.0, 2e-5), (100.0, 2e-5), (110.0, 1e-5)].flat_map(((gigahertz, gap)) => {
    [line(gigahertz - gap, 0.18), line(gigahertz, 0.19), line(gigahertz + gap, 0.18)]
  })

  peaks = [90.0, 100.0, 110.0].map(gigahertz => peak(gigahertz, 0.55))
  found = fit_alone(lines, observed(peaks), usual)
  expect found?.velocity == 0 and found?.tally.standing(usual) == :acceptable
}

test "a molecule doesn't stray for a lower shared scale, even from a velocity that rejects it" {
  (max_absent, standing) = each((20, Standing.plausible), (0, Standing.contradicted))
  criteria = Criteria { ..usual, max_absent }

  // At 0.5 km/s, each pair's faint neighbor shares its peak, and the lines of 0.2 are undetectable.
  lines = [line(85.0, 0.2)] + [90.0, 100.0, 110.0].flat_map(gigahertz => {
    [line(gigahertz, 0.3), line(gigahertz, 0.2), line(gigahertz * 1.000005, 0.1)]
  })

  peaks = [90.0, 100.0, 110.0].map(gigahertz => peak(gigahertz, 0.5))
  found = fit_alone(lines, observed(peaks), criteria)
  expect found?.velocity == 0 and found?.tally.standing(criteria) == standing
}

test "a faint molecule doesn't stray to shed a line from a peak, for a scale that suits it better" {
  quintet = List.filled_by(5, at => line(110.0 + 1e-5 * F64(at), 0.05))
  lines = [line(90.0, 0.2), line(107.0, 0.17)] + quintet
  found = fit_alone(lines, observed([peak(90.0, 0.24), peak(110.00002, 0.2)]), usual)
  expect found?.velocity == 0 and found?.tally.standing(usual) == :faint
}

test "lines that are over two tolerances apart aren't assigned together" {
  expect fit_alone(spread_lines, observed_at([5000, 6000, 7000]), usual)?.tally.peaks == 3
  expect fit_alone(spread_lines, observed_at([5000, 6000, 7001]), usual)?.tally.peaks == 2
}

test "more coincidences don't win if the strong lines are absent there" {
  weak = [91.0, 92.0, 93.0, 94.0]
  lines = spread_lines + weak.map(gigahertz => line(gigahertz, 0.01))
  peaks = shifted_peaks([5000; 3]) + weak.map(gigahertz => peak(gigahertz, velocity: -40_000))
  expect fit_alone(lines, observed(peaks), usual)?.velocity == 5000
}

test "a tie goes to the closer agreement, and then to the middle of the range" {
  peaks = shifted_peaks([0, 0, 300]) + shifted_peaks([50_000; 3])
  expect fit_alone(spread_lines, observed(peaks), usual)?.velocity == 50_000
  two_clouds = shifted_peaks([-20_000; 3]) + shifted_peaks([30_000; 3])
  expect fit_alone(spread_lines, observed(two_clouds), usual)?.velocity == -20_000
  narrower = Criteria { ..usual, min_velocity: -25_000 }
  expect fit_alone(spread_lines, observed(two_clouds), narrower)?.velocity == 30_000
}

test "any set of pairings that one velocity holds is held by an alignment" (
  offsets: List<i8>,
  velocity: i8,
) {
  criteria = Criteria { ..usual, min_velocity: -128, max_velocity: 127, tolerance: 20 }
  pairings = offsets.map(offset => Int(offset)).sorted()
  held = pairings.filter(pairing => (pairing - Int(velocity)).abs() <= 20)
  if held.is_empty() { return }
  expect alignments(pairings, criteria).any(middle => held.all(it => (it - middle).abs() <= 20))
}

test "three strong lines are found among a crowd of weak ones" {
  var rng = random.new(each(0..3))
  velocity = rng.between(-90_000, 90_000)
  lines = spread_lines + List.filled_by(400, _ => line(80.0 + 40.0 * rng.float(), 0.001))
  peaks = shifted_peaks([velocity - 750, velocity, velocity + 750])
    + List.filled_by(3000, _ => peak(80.0 + 40.0 * rng.float(), 10.0))

  pairings = copy Sweep(lines, observed(peaks), usual).pairings
  expect aligned_velocities(pairings, usual).size == 401  // It takes the grid.
  expect fit_alone(lines, observed(peaks), usual)?.velocity == velocity
}

test "nearer peaks in the middle of an alignment don't hide the velocity that's accepted" {
  peaks = [peak(89.9995, 0.5), peak(90.0), peak(100.0), peak(109.9998, 20.0), peak(110.0)]
  spectrum = Survey(peaks, [Band { low: hertz(80.0), high: hertz(120.0), noise: 0.05 }])
  velocity = best_velocity(spread_lines, spectrum, usual) else panic("three lines match")
  expect velocity == 0
  expect scaling.fit_at(spread_lines, spectrum, velocity, usual)?.tally.standing(usual)
    == :acceptable
}

test "lines that only one velocity holds are found between the steps of the grid" {
  var rng = random.new(0)
  lines = spread_lines + List.filled_by(400, _ => line(80.0 + 40.0 * rng.float(), 0.001))
  peaks = shifted_peaks([4123, 5123, 6123])
    + List.filled_by(3000, _ => peak(80.0 + 40.0 * rng.float(), 10.0))

  expect fit_alone(lines, observed(peaks), usual)?.velocity == 5123
}

// The best standing at any of these velocities, or -1 if there's no fit.
fn best_standing(lines: [Line], world: World, velocities: [Int]) -> Int {
  spectrum = world.survey()
  fits =
    velocities.filter_map(velocity => scaling.fit_at(lines, spectrum, velocity, world.criteria))
  fits.map(it => Int(it.tally.standing(world.criteria))).max() else -1
}

fn check_against_every_velocity(world: World) {
  Criteria { min_velocity, max_velocity, .. } = world.criteria
  all = List.filled_by(max_velocity - min_velocity + 1, at => min_velocity + at)
  for molecule in world.molecules() {
    found = best_velocity(molecule.lines, world.survey(), world.criteria)
    expect best_standing(molecule.lines, world, all.filter(velocity => velocity == found))
      == best_standing(molecule.lines, world, all)
  }
}

test "no velocity sees a molecule stand better than the one that's found" (seed: u64) {
  world = world_from(seed)
  check_against_every_velocity(world)
  check_against_every_velocity(world.moved(41_000_000, 1, 7))
  check_against_every_velocity(world.moved(90_000_000_000, 1100, 4))
}

test "no velocity sees a molecule stand better in 1,000 worlds" {
  set_time_limit(120s)
  for seed in 0..1000 { check_against_every_velocity(world_from(u64(seed))) }
}

test "no velocity sees a molecule stand better in 300 rough worlds, and 300 of split lines" {
  set_time_limit(120s)
  for seed in 0..300 {
    check_against_every_velocity(rough_world_from(u64(seed)))
    check_against_every_velocity(split_world_from(u64(seed)))
  }
}

test "no velocity sees a molecule stand better in 600 worlds with --hyperfine" {
  set_time_limit(120s)
  for seed in 0..300 {
    check_against_every_velocity(rough_world_from(u64(seed)).joined(u64(seed)))
    check_against_every_velocity(split_world_from(u64(seed)).joined(u64(seed)))
  }
}

test "no velocity sees a molecule of many lines stand better" (seed: u64) {
  check_against_every_velocity(crowded_world_from(seed))
}
