// Tries the rules in NOTES.md on small, crowded spectra, with arithmetic of its own.
import random
import ./catalog { Line, Molecule }
import ./fit { Fit, Outcome }
import ./identify { Candidate, Identification }
import ./samples { judged_alone }
import ./scaling
import ./survey { Band, Peak }
import ./trial { Trial }
import ./worlds {
  World, any_level, base, rough_world_from, shared_world_from, split_world_from, world_from,
}
import ./criteria { Criteria }

fn indexes(count: Size) -> List<Size> { List.filled_by(count, at => Size(at)) }

fn is_detectable(line: Line, fit: Fit, world: World) -> Bool {
  world.bands.any(band => {
    band.low <= line.frequency - fit.velocity <= band.high
      and fit.scale * line.strength >= world.criteria.sigma * band.noise
  })
}

fn peaks_near(line: Line, fit: Fit, world: World) -> List<Peak> {
  frequency = line.frequency - fit.velocity
  world.peaks.filter(peak => (peak.frequency - frequency).abs() <= world.criteria.tolerance)
}

// The line at `at`, and all that a chain of steps within --hyperfine leads to from it.
fn components_of(at: Size, lines: [Line], world: World) -> List<Size> {
  var found: List<Size> = [at], done = 0
  spacing = world.criteria.hyperfine else return found
  while done < found.size {
    for other, line in lines {
      if (line.frequency - lines[found[done]].frequency).abs() <= spacing {
        found.push_unique(other)
      }
    }

    done += 1
  }

  found
}

// How many lines have such an outcome, if components count as one.
fn count_lines(candidate: Candidate, world: World, counts: fn(Outcome) -> Bool) -> Int {
  var seen = Set<Size>(), count = 0
  for at, outcome in candidate.fit.outcomes {
    if not counts(outcome) or seen.has(at) { continue }
    seen.extend(components_of(at, candidate.molecule.lines, world))
    count += 1
  }

  count
}

fn missing_lines(candidate: Candidate, world: World) -> Int {
  count_lines(candidate, world, it => it is :absent | :too_weak(_))
}

fn lines_on(peak: Size, candidate: Candidate, world: World) -> Int {
  count_lines(
    candidate,
    world,
    it => it == :matched(peak) or it == :buried(peak) or it == :uncounted(peak),
  )
}

// The peak that each detectable line ends up being compared with, in the words of NOTES.md.
fn final_peaks(candidate: Candidate, world: World) -> List<Peak?> {
  Candidate { molecule: Molecule { lines, .. }, fit, .. } = candidate
  all = indexes(lines.size)
  nearest: List<Peak?> = lines.map(line => {
    if not is_detectable(line, fit, world) { return none }
    peaks_near(line, fit, world).min_by(it => (it.frequency - line.frequency + fit.velocity).abs())
  })

  wanted: List<Peak?> = all.map(at => {
    first = try nearest[at]
    if is_enough(first, all.filter(it => nearest[it] == first), candidate, world) { return none }
    others = peaks_near(lines[at], fit, world).filter(it => it != first)
    other = try others.min_by(it => -it.intensity)
    if is_enough(other, [at], candidate, world) { other } else { none }
  })

  all.map(at => {
    other = wanted[at] else return nearest[at]
    sharing = all.filter(it => nearest[it] == other or wanted[it] == other)
    if is_enough(other, sharing, candidate, world) { other } else { nearest[at] }
  })
}

fn is_enough(peak: Peak, sharing: [Size], candidate: Candidate, world: World) -> Bool {
  candidate.fit.scale * sharing.sum(at => F64(candidate.molecule.lines[at].strength))
    <= peak.intensity * world.criteria.factor * (1.0 + 1e-9)
}

// Each detectable line has the right peak, and is absent exactly if that's too weak for its lines.
fn check_peaks(candidate: Candidate, world: World) {
  peaks = final_peaks(candidate, world)
  all = indexes(peaks.size)
  for at, outcome in candidate.fit.outcomes {
    peak = peaks[at] else continue
    expect outcome.peak() is some(it) and world.peaks[it] == peak
    expect (outcome is :too_weak(_))
      != is_enough(peak, all.filter(it => peaks[it] == peak), candidate, world)
  }
}

// Rule 10.
fn check_loads(candidate: Candidate, world: World) {
  var loads = Map<Size, F64>()
  for at, outcome in candidate.fit.outcomes {
    if outcome is :matched(peak) | :buried(peak) {
      loads.get_or_insert(peak, 0.0) += candidate.molecule.lines[at].strength
    }
  }

  for peak, load in loads {
    expect candidate.fit.scale * load
      <= world.peaks[peak].intensity * world.criteria.factor * (1.0 + 1e-9)
  }
}

// An assigned line's peak is strong enough for it. If it's matched, the peak isn't too strong for
// all the lines that are near it. If it's buried, the peak is too strong for it.
fn check_intensity(candidate: Candidate, at: Size, peak: Peak, world: World) {
  Candidate { molecule, fit, .. } = candidate
  factor = world.criteria.factor
  own_scale = peak.intensity / molecule.lines[at].strength
  expect own_scale * factor >= fit.scale
  if fit.outcomes[at] is :buried(_) {
    expect own_scale > fit.scale * factor
  } else {
    near = molecule.lines.filter(line => peaks_near(line, fit, world).has(peak))
    expect peak.intensity / near.sum(line => F64(line.strength))
      <= fit.scale * factor * (1.0 + 1e-9)
  }
}

// Rules 1, 3 and 4.
fn check_lines(candidate: Candidate, world: World) {
  criteria = world.criteria
  expect criteria.min_velocity <= candidate.fit.velocity <= criteria.max_velocity
  var absent_strength = 0.0, matched_strength = 0.0
  for at, line in candidate.molecule.lines {
    outcome = candidate.fit.outcomes[at]
    should_appear = is_detectable(line, candidate.fit, world)
    near = peaks_near(line, candidate.fit, world)
    if outcome is :matched(peak) | :buried(peak) | :uncounted(peak) {
      expect near.has(world.peaks[peak])
      expect (outcome is :uncounted(_)) != should_appear
      check_intensity(candidate, at, world.peaks[peak], world)
      if outcome is :matched(_) { matched_strength += line.strength }
    } else {
      expect (outcome is :absent | :too_weak(_)) == should_appear
      if outcome is :absent { expect near.is_empty() }
      if outcome is :too_weak(weak) { expect near.has(world.peaks[weak]) }
      if should_appear { absent_strength += line.strength }
    }
  }

  expect candidate.fit.tally.absences == missing_lines(candidate, world)
  allowed = F64(criteria.max_absent) * (absent_strength + matched_strength)
  expect (candidate.verdict is :rejected) == (100.0 * absent_strength > allowed)
}

fn matched_peaks(candidate: Candidate) -> Set<Size> {
  Set.of(candidate.fit.outcomes.filter_map(it => if it is :matched(peak) { peak } else { none }))
}

// The peak that a line was judged by, or else the nearest within tolerance.
fn peak_of(candidate: Candidate, at: Size, world: World) -> Peak? {
  Candidate { molecule, fit, .. } = candidate
  if fit.outcomes[at].peak() is some(peak) { return world.peaks[peak] }
  frequency = molecule.lines[at].frequency - fit.velocity
  peaks_near(molecule.lines[at], fit, world).min_by(peak => (peak.frequency - frequency).abs())
}

// The matched lines, or if there are none, those that explain a detectable peak.
fn supporting_lines(candidate: Candidate, world: World) -> List<Size> {
  Candidate { molecule: Molecule { lines, .. }, fit, .. } = candidate
  Criteria { sigma, factor, .. } = world.criteria
  all = indexes(lines.size)
  matched = all.filter(at => fit.outcomes[at] is :matched(_))
  if not matched.is_empty() { return matched }
  all.filter(at => {
    peak = world.peaks[fit.outcomes[at].assigned_peak() else return false]
    sharing = all.filter(other => peak_of(candidate, other, world) == peak)
    predicted = fit.scale * sharing.sum(other => F64(lines[other].strength))
    peak.intensity <= factor * predicted * (1.0 + 1e-9)
      and world.bands.any(
        it => it.low <= peak.frequency <= it.high and peak.intensity >= sigma * it.noise
      )
  })
}

fn supporting_peaks(candidate: Candidate, world: World) -> List<Peak> {
  var peaks = List<Peak>()
  for at in supporting_lines(candidate, world) {
    peaks.push_unique(peak_of(candidate, at, world) else panic("the line is assigned"))
  }

  peaks
}

// A molecule with no matched line is tentative, has no absent one, and explains two peaks.
fn check_faint(candidate: Candidate, world: World) {
  if not matched_peaks(candidate).is_empty() { return }
  expect candidate.verdict == :tentative and candidate.fit.tally.absences == 0
  expect supporting_peaks(candidate, world).size >= 2
}

// Rule 4. The scale is at least half of what the three most prominent supporting peaks give.
fn check_scale(candidate: Candidate, world: World) {
  Candidate { molecule: Molecule { lines, .. }, fit, .. } = candidate
  all = indexes(lines.size)
  by_prominence = all.sorted_by(at => {
    frequency = lines[at].frequency - fit.velocity
    covering = world.bands.filter(band => band.low <= frequency <= band.high)
    noise = covering.map(band => F64(band.noise)).min() else F64.infinity()
    (-lines[at].strength / noise, -lines[at].strength)
  })

  supporting = supporting_peaks(candidate, world)
  var peaks = List<Peak>()
  for at in by_prominence {
    if peak_of(candidate, at, world) is some(peak) and supporting.has(peak) {
      peaks.push_unique(peak)
    }
  }

  scales = peaks.first_items(3).map(peak => {
    sharing = all.filter(at => peak_of(candidate, at, world) == peak)
    peak.intensity / sharing.sum(at => F64(lines[at].strength))
  })

  expect 2 * scales.count(scale => scale <= 2.0 * fit.scale) >= scales.size
}

fn supporting_velocities(candidate: Candidate, world: World) -> List<Int> {
  supporting_lines(candidate, world).map(at => {
    peak = peak_of(candidate, at, world) else panic("the line is assigned")
    candidate.molecule.lines[at].frequency - peak.frequency
  })
}

fn median_of(velocities: [Int]) -> Int {
  sorted = velocities.sorted()
  (sorted[(sorted.size - 1) / 2] + sorted[sorted.size / 2]).floor_div(2)
}

// Tries every velocity, for the nearest to the supporting lines' median that keeps them within
// tolerance of the peaks that they have, and keeps the matched ones matched.
fn own_velocity(candidate: Candidate, world: World) -> Int {
  Candidate { molecule: Molecule { lines, .. }, fit: found, .. } = candidate
  Criteria { min_velocity, max_velocity, tolerance, .. } = world.criteria
  matched = indexes(lines.size).filter(at => found.outcomes[at] is :matched(_))
  velocities = supporting_velocities(candidate, world)
  median = median_of(velocities)
  spectrum = world.survey()
  List
      .filled_by(max_velocity - min_velocity + 1, at => min_velocity + at)
      .filter(velocity => velocities.all(it => (it - velocity).abs() <= tolerance))
      .filter(velocity => {
        there = Trial(lines, spectrum, velocity, world.criteria).outcomes(found.scale)
        matched.all(at => there[at] is :matched(_))
      })
      .min_by(velocity => (velocity - median).abs())
    else panic("the fit's velocity keeps them")
}

// Rule 4. A line that's absent at the peaks' own velocity is still detectable at the molecule's.
fn check_velocity(candidate: Candidate, world: World) {
  Candidate { molecule: Molecule { lines, .. }, fit: found, .. } = candidate
  velocity = own_velocity(candidate, world)
  for at, outcome in Trial(lines, world.survey(), velocity, world.criteria).outcomes(found.scale) {
    if outcome is :absent | :too_weak(_) { expect is_detectable(lines[at], found, world) }
  }
}

// The molecule at another velocity, unless it would stand lower or lose a matched line there.
fn moved_to(velocity: Int, candidate: Candidate, world: World) -> Candidate? {
  Candidate { molecule, fit: found, .. } = candidate
  there = try scaling.fit_at(molecule.lines, world.survey(), velocity, world.criteria)
  for at, outcome in found.outcomes {
    if outcome is :matched(_) and there.outcomes[at] is :absent | :too_weak(_) { return none }
  }

  is_lower = Int(there.tally.standing(world.criteria)) < Int(found.tally.standing(world.criteria))
  if is_lower { none } else { Candidate { ..candidate, fit: there } }
}

// The molecule is at its lines' median, or can't move there, or is at the lowest of a circle of
// moves. Where a median is barred, a move in the circle goes only as far as keeps the lines near.
fn check_median(candidate: Candidate, world: World) {
  Criteria { min_velocity, max_velocity, tolerance, .. } = world.criteria
  var current = copy candidate
  for step in min_velocity..=max_velocity {
    velocities = supporting_velocities(current, world).sorted()
    median = median_of(velocities).clamp(min_velocity, max_velocity)
    nearest = median.clamp(velocities[velocities.size - 1] - tolerance, velocities[0] + tolerance)
    at_median = moved_to(median, current, world)
    if step == min_velocity and at_median is none { return }
    current = at_median else moved_to(nearest, current, world) else break
    expect current.fit.velocity >= candidate.fit.velocity
    if current.fit.velocity == candidate.fit.velocity { return }
  }

  expect current.fit.velocity == candidate.fit.velocity
}

// Every component on the peak is held against the other lines, and the outermost against the rest
// of their own line.
fn has_unresolved_neighbor(candidate: Candidate, peak: Size, world: World) -> Bool {
  Candidate { molecule, fit, .. } = candidate
  first = fit.outcomes.find(:matched(peak)) else panic("the peak is matched")
  components = components_of(first, molecule.lines, world)
  here = components
    .filter(at => fit.outcomes[at].assigned_peak() == peak)
    .map(at => Int(molecule.lines[at].frequency))
    .sorted()

  for at, line in molecule.lines {
    is_own = components.has(at)
    held = here.filter(it => not is_own or it == here.first() or it == here.last())
    gap = held.map(it => (line.frequency - it).abs()).min() else panic("the peak has a line")
    if gap > 2 * world.criteria.tolerance { continue }
    if fit.outcomes[at] is :absent | :too_weak(_) and not is_own { return true }
    if fit.outcomes[at] is :matched(other) | :buried(other)
        and (world.peaks[other].frequency - world.peaks[peak].frequency).abs() > 2 * gap {
      return true
    }
  }

  false
}

fn is_plausible(candidate: Candidate, world: World) -> Bool {
  candidate.verdict is not :rejected
    and matched_peaks(candidate).size >= min(2, world.criteria.required_peaks)
}

// Rule 2.
fn check_verdict(candidate: Candidate, found: Identification, world: World) {
  if candidate.verdict is :rejected { return }
  criteria = world.criteria
  rivals = found.candidates.filter(other => {
    other.molecule.name == candidate.molecule.name or is_plausible(other, world)
  })

  unblended = matched_peaks(candidate).count(peak => {
    rivals.sum(rival => lines_on(peak, rival, world)) == 1
      and not has_unresolved_neighbor(candidate, peak, world)
  })

  expect candidate.unblended_peaks.size == unblended
  expect (candidate.verdict is :accepted) == (unblended >= criteria.required_peaks)
}

// Better is lower.
fn rank_of(candidate: Candidate, world: World) -> (Int, Int, Int, Text) {
  score = matched_peaks(candidate).size - missing_lines(candidate, world)
  (Int(candidate.verdict), -score, -candidate.unblended_peaks.size, candidate.molecule.name)
}

// The ranking prints what the outcomes add up to, and no absent line goes unmentioned.
fn check_printed(found: Identification, sections: [Text], world: World) {
  for at, candidate in found.candidates {
    name = candidate.molecule.name
    peaks = matched_peaks(candidate).size
    absences = missing_lines(candidate, world)
    row = sections[0].lines()[at + 2].words().map(word => "{word}")
    expect row[..3].join(" ") == "{at + 1} {name} {candidate.verdict.name}"
    expect row[4..8].join(" ")
      == "{peaks - absences} {peaks} {candidate.unblended_peaks.size} {absences}"

    absent_rows = sections[3].lines().filter(it => it.starts_with("{name} "))
    components = candidate.fit.outcomes.count(it => it is :absent | :too_weak(_))
    expect absent_rows.size == min(components, 4)
    if components > 3 { expect absent_rows[3].contains("({components - 3} more)") }
  }
}

// Rule 5, in the report itself.
fn check_peaks_are_listed(found: Identification, sections: [Text], world: World) {
  for at, peak in world.peaks {
    accepted = found.candidates.filter(it => it.verdict is :accepted)
    is_uncounted = accepted.any(it => it.fit.outcomes.has(:uncounted(at)))
    is_explained = is_uncounted or accepted.any(it => matched_peaks(it).has(at))
    row_start = "\n299.{(peak.frequency % 1_000_000).zero_pad(6)} "
    expect sections[1].contains(row_start) == is_explained
    expect sections[2].count(row_start) == if is_explained { 0 } else { 1 }
    if not is_explained { continue }
    rows = sections[1].lines().filter(row => row.starts_with(row_start[1..]))
    plausible = found.candidates.filter(it => is_plausible(it, world))
    expect rows.size
      == plausible.sum(it => it.fit.outcomes.count(line => line.assigned_peak() == at))
    is_unblended = accepted.any(it => it.unblended_peaks.has(at))
      or (is_uncounted and plausible.sum(it => lines_on(at, it, world)) == 1)
    if is_uncounted { expect rows.any(row => row.contains("not counted")) }
    expect rows.all(row => row.contains("blend") != is_unblended)
  }
}

fn check_rules(world: World) -> Identification {
  found = world.identify()
  for candidate in found.candidates {
    check_lines(candidate, world)
    check_peaks(candidate, world)
    check_loads(candidate, world)
    check_faint(candidate, world)
    check_scale(candidate, world)
    check_velocity(candidate, world)
    check_median(candidate, world)
    check_verdict(candidate, found, world)
  }

  expect found.candidates.map(candidate => rank_of(candidate, world)).is_sorted()
  names = found.candidates.map(it => copy it.molecule.name) + found.unmatched
  expect names.sorted() == Set.of(world.rows.map(row => copy row.0)).keys().sorted()

  sections = world.report().split_text("\n\n").list().map(section => "{section}")
  check_printed(found, sections, world)
  check_peaks_are_listed(found, sections, world)
  found
}

test "the rules hold in any small world" (seed: u64) { _ = check_rules(world_from(seed)) }

test "the rules hold in 2,000 worlds, which reach every verdict" {
  var verdicts = Map<Text, Int>()
  for seed in 0..2000 {
    for it in check_rules(world_from(u64(seed))).candidates { verdicts.increment(it.verdict.name) }
  }

  expect verdicts.size == 3 and verdicts.all((_, count) => count > 100)
}

test "the rules hold in 1,000 rough worlds" {
  set_time_limit(120s)
  for seed in 0..1000 { _ = check_rules(rough_world_from(u64(seed))) }
}

test "the rules hold in 1,000 worlds of split lines, where some molecules are faint" {
  set_time_limit(120s)
  var faint = 0
  for seed in 0..1000 {
    faint += check_rules(split_world_from(u64(seed))).candidates
      .count(it => it.fit.tally.peaks == 0)
  }

  expect faint > 50
}

test "the rules hold in any small world with --hyperfine" (seed: u64) {
  _ = check_rules(world_from(seed).joined(seed))
  _ = check_rules(split_world_from(seed).joined(seed))
}

test "the rules hold in 1,000 worlds with --hyperfine, where many counts depend on it" {
  set_time_limit(120s)
  var shared_peaks = 0, shared_absences = 0
  for seed in 0..500 {
    for world in [rough_world_from(u64(seed)), split_world_from(u64(seed))] {
      for it in check_rules(world.joined(u64(seed))).candidates {
        outcomes = it.fit.outcomes
        shared_peaks += it.unblended_peaks.count(
          peak => outcomes.count(line => line == :matched(peak)) > 1
        )
        if it.fit.tally.absences < it.fit.absent_components() { shared_absences += 1 }
      }
    }
  }

  expect shared_peaks > 100 and shared_absences > 100
}

test "the rules hold where a shared scale is rounded, with a factor of 1" {
  _ = check_rules(split_world_from(34528))
}

test "the rules hold where a peak is exactly the factor above its lines, at a rounded scale" {
  world = split_world_from(7285)
  _ = check_rules(each(copy world, world.joined(7285)))
}

test "the order of the rows doesn't change the report" (seed: u64) {
  world = each(world_from(seed), split_world_from(seed).joined(seed))
  var shuffled = copy world, rng = random.new(seed)
  rng.shuffle(edit shuffled.rows)
  rng.shuffle(edit shuffled.peaks)
  rng.shuffle(edit shuffled.bands)
  expect shuffled.report() == world.report()
}

// The worlds' levels are powers of two, which often put a line exactly at a limit. In other units
// they're rounded.
test "the units of intensity and strength don't change a line's outcome" {
  (intensity_unit, strength_unit) = each((0.1, 1.0), (1.0, 0.7), (1e-3, 3e7))
  for seed in 0..150 {
    world = world_from(u64(seed))
    var converted = copy world
    for edit peak in converted.peaks { peak.intensity *= intensity_unit }
    for edit band in converted.bands { band.noise *= intensity_unit }
    for edit row in converted.rows { row.1.strength *= strength_unit }
    expect all_outcomes(converted) == all_outcomes(world)
  }
}

// What becomes of each molecule's lines, at each velocity in the range.
fn all_outcomes(world: World) -> List<List<Outcome>> {
  spectrum = world.survey()
  var outcomes = List<List<Outcome>>()
  for molecule in world.molecules() {
    for velocity in world.criteria.min_velocity..=world.criteria.max_velocity {
      outcomes.push(
        scaling.fit_at(molecule.lines, spectrum, velocity, world.criteria)?.outcomes else []
      )
    }
  }

  outcomes
}

test "a strong line far outside the bands doesn't change the report" (seed: u64) {
  world = world_from(seed)
  var more = copy world
  for (name, _) in world.rows {
    more.rows.push((name, Line { frequency: 2 * base, strength: 1e6 }))
  }

  expect more.report() == world.report()
}

// Where the added lines leave the velocity and the scale alone, they cost no unblended peak.
fn check_among_rivals(molecule: Molecule, more: Molecule, world: World) {
  rivals = world.molecules().filter(it => it.name != molecule.name)
  [before, after] = [copy molecule, copy more].map(own => {
    identify.identify(rivals + [own], world.survey(), world.criteria).candidates
        .first_where(it => it.molecule.name == own.name)
      else panic("it fits by itself")
  }) else panic("there are two")

  if (before.fit.velocity, before.fit.scale) != (after.fit.velocity, after.fit.scale) { return }
  expect after.unblended_peaks.has_all(before.unblended_peaks)
  expect Int(after.verdict) <= Int(before.verdict)
}

// Whether the fit depends on sharing its peaks among all their lines, however faint.
fn rests_on_faint_lines(candidate: Candidate, world: World) -> Bool {
  Candidate { molecule, fit, .. } = candidate
  usual = scaling.usual_scales(Trial(molecule.lines, world.survey(), fit.velocity, world.criteria))
  fit.tally.peaks == 0 or not usual.has(fit.scale)
}

// Rule 3, by its harm. Gives each molecule more lines that can't be detected at its scale, whether
// at its velocity or at the one that its peaks give. They're aimed at the peaks. Expects no worse a
// verdict, and returns how many it tried.
fn check_undetectable_lines(seed: u64) -> Int {
  world = world_from(seed)
  var rng = random.new(seed), tried = 0
  for molecule in world.molecules() {
    before = judged_alone(molecule.lines, world.survey(), world.criteria) else continue
    centered = Fit { ..before.fit, velocity: own_velocity(before, world) }
    is_shared = rests_on_faint_lines(before, world)
    var more = copy molecule
    for _ in 0..rng.between(1, 12) {
      target = rng.choice(world.peaks) else panic("the molecule has a peak")
      line = Line {
        frequency: target.frequency + before.fit.velocity + rng.between(-4, 4),
        strength: any_level(edit rng) / F64(rng.between(1, 8)),
      }

      if is_detectable(line, before.fit, world) or is_detectable(line, centered, world) { continue }

      // A line that takes a share of a peak changes the scale that the peak gives.
      near = peaks_near(line, before.fit, world) + peaks_near(line, centered, world)
      if is_shared and not near.is_empty() { continue }
      more.lines.push(line)
      after = judged_alone(more.lines, world.survey(), world.criteria)
        else panic("a line made its molecule match nothing")
      expect Int(after.verdict) <= Int(before.verdict)
      check_among_rivals(molecule, more, world)
      tried += 1
    }
  }

  tried
}

test "undetectable lines never lower a verdict" (seed: u64) { _ = check_undetectable_lines(seed) }

test "undetectable lines never lower a verdict in 3,000 worlds" {
  set_time_limit(120s)
  var tried = 0
  for seed in 0..3000 { tried += check_undetectable_lines(u64(seed)) }
  expect tried > 5000
}

// Rule 2, by its harm.
test "a molecule whose lines all come in identical pairs is never accepted" {
  for seed in 0..500 {
    var world = world_from(u64(seed))
    world.rows = world.rows + world.rows
    expect world.identify().candidates.all(it => it.unblended_peaks.is_empty())
  }
}

test "a molecule whose lines all come in pairs, far closer than any two peaks, is never accepted" {
  for seed in 0..500 {
    // Its peaks are at least 10 m/s apart, and no band's edge comes between a pair.
    var world = world_from(u64(seed)).moved(base, 10, 10)
    world.bands = [Band { low: base - 5000, high: base + 5000, noise: 0.0625 }]
    twins = world.rows.map(
      ((name, line)) => (copy name, Line { ..line, frequency: line.frequency + 1 + seed % 4 })
    )
    world.rows = world.rows + twins
    expect world.identify().candidates.all(it => it.unblended_peaks.is_empty())
  }
}

// Rule 2, by its harm.
test "with --hyperfine, a plausible molecule and its copy under another name unblend no peak" {
  for seed in 0..200 {
    var world = split_world_from(u64(seed)).joined(u64(seed))
    world.rows = world.rows + world.rows.map(((name, line)) => ("{name}2", copy line))
    expect world.identify().candidates.all(it => {
      it.verdict is not :accepted and (it.unblended_peaks.is_empty() or not is_plausible(it, world))
    })
  }
}

test "--hyperfine never lowers the verdict that a molecule gets by itself" {
  set_time_limit(120s)
  for seed in 0..300 {
    for apart in [rough_world_from(u64(seed)), split_world_from(u64(seed))] {
      world = apart.joined(u64(seed))
      for at, molecule in world.molecules() {
        before =
          judged_alone(apart.molecules()[at].lines, apart.survey(), apart.criteria) else continue
        after = judged_alone(molecule.lines, world.survey(), world.criteria)
          else panic("the option left it with no match")
        expect Int(after.verdict) <= Int(before.verdict)
      }
    }
  }
}

// Rule 11. Having no match is worse than any verdict.
fn check_stricter_limits(world: World) {
  for molecule in world.molecules() {
    verdicts = [100, 40, 20, 10, 0].map(max_absent => {
      limited = Criteria { ..world.criteria, max_absent }
      judged_alone(molecule.lines, world.survey(), limited).map(it => Int(it.verdict)) else 3
    })

    expect verdicts.is_sorted()
  }
}

test "lowering --max-absent never raises a verdict" (seed: u64) {
  check_stricter_limits(each(rough_world_from(seed), split_world_from(seed).joined(seed)))
  check_stricter_limits(shared_world_from(seed))
}

test "lowering --max-absent never raises a verdict in 1,000 worlds of shared peaks" {
  set_time_limit(120s)
  for seed in 0..1000 { check_stricter_limits(shared_world_from(u64(seed))) }
}
