import ./worlds { World, crowded_world_from, rough_world_from, split_world_from, world_from }
import ./samples

// Each velocity has the fit of the turning point at or before it, and the bound keeps that point
// for every goal that the fit reaches.
fn check_sweep(lines: [Line], world: World) {
  spectrum = world.survey()
  criteria = world.criteria
  sweep = Sweep(lines, spectrum, criteria)
  points = turning_points(lines, sweep.pairings, spectrum, criteria)
  kept = Standing.all.map(it => promising_velocities(sweep, it))
  for velocity in criteria.min_velocity..=criteria.max_velocity {
    here = scaling.fit_at(lines, spectrum, velocity, criteria) else continue
    point = points.last_where(it => it <= velocity) else panic("the range starts at a point")
    expect scaling.fit_at(lines, spectrum, point, criteria) == fit.Fit { ..here, velocity: point }
    for goal in 0..=Int(here.tally.standing(criteria)) {
      expect kept[goal].has(point) and could_reach(sweep, Standing.all[goal], velocity)
    }
  }
}

test "the sweep leaves out no fit that reaches its goal" {
  set_time_limit(120s)
  for seed in 0..200 {
    world = world_from(u64(seed))
    for it in [copy world, world.moved(41_000_000, 1, 7), world.moved(90_000_000_000, 1100, 4)] {
      for molecule in it.molecules() { check_sweep(molecule.lines, it) }
    }
  }
}

test "the sweep leaves out no fit in rough worlds, or those of split lines" {
  set_time_limit(120s)
  for seed in 0..200 {
    for world in [rough_world_from(u64(seed)), split_world_from(u64(seed))] {
      for molecule in world.molecules() { check_sweep(molecule.lines, world) }
    }
  }
}

test "the sweep leaves out no fit of a molecule with many lines" {
  set_time_limit(120s)
  for seed in 0..100 {
    world = crowded_world_from(u64(seed))
    for it in [copy world, world.joined(u64(seed))] { check_sweep(it.molecules()[0].lines, it) }
  }
}

test "the bound rules out the velocities at which a strong line has no peak" {
  lines = [samples.line(90.0), samples.line(91.0), samples.line(100.0, each(0.5, 2.0))]
  spectrum = samples.observed([samples.peak(90.0), samples.peak(91.0)])
  expected: List<Velocity> = if lines[2].strength < 1.0 { [-1000] } else { [] }
  expect promising_velocities(Sweep(lines, spectrum, samples.usual), :plausible) == expected
}

test "the bound allows for peaks at both ends of the factor" {
  lines = [samples.line(90.0), samples.line(91.0), samples.line(92.0)]
  peaks = [samples.peak(90.0, 1.0), samples.peak(91.0, 5.0), samples.peak(92.0, each(25.0, 26.0))]
  spectrum = samples.observed(peaks)
  expect could_reach(Sweep(lines, spectrum, samples.usual), :acceptable, 0)
    == (peaks[2].intensity == 25.0)
}
