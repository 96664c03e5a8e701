// Finds the velocity that suits a molecule best.
import ./bound
import ./catalog { Line }
import ./criteria { Criteria }
import ./doppler { Frequency, Velocity }
import ./fit { Fit, Standing, Tally }
import ./placement { Signal }
import ./scaling
import ./scatter { Scatter, own_velocity }
import ./survey { Survey }
import ./sweep { Pairing, Sweep }
import ./trial { Trial }

// Up to this many alignments are always tried one by one, even where a grid would be quicker.
const few_alignments = 500

// Of the velocities that the first two passes missed, this many are compared at a time.
const sample_size = 50

// An alignment is a run of pairings that one velocity can hold within tolerance, and that isn't
// part of a longer run. Returns such a velocity for each.
fn alignments(pairings: [Int], criteria: Criteria) -> List<Velocity> {
  var velocities = List<Velocity>(), end = 0
  for first in pairings {
    previous_end = end
    while end < pairings.size and pairings[end] - first <= 2 * criteria.tolerance { end += 1 }
    if end == previous_end { continue }
    middle = (first + pairings[end - 1]).floor_div(2)
    velocities.push(middle.clamp(criteria.min_velocity, criteria.max_velocity))
  }

  velocities.dedup()
  velocities
}

// A molecule with thousands of lines has an alignment almost everywhere, and trying them all would
// take time in proportion to the square of its lines. It's tried on a grid instead, which comes
// within a quarter of the tolerance of every velocity.
fn aligned_velocities(pairings: [Pairing], criteria: Criteria) -> List<Velocity> {
  aligned = alignments(pairings.map(pairing => pairing.velocity), criteria)
  step = max(criteria.tolerance / 2, 1)
  steps = (criteria.max_velocity - criteria.min_velocity).ceil_div(step)
  if aligned.size <= max(steps, few_alignments) { return aligned }
  List.filled_by(steps + 1, at => min(criteria.min_velocity + at * step, criteria.max_velocity))
}

// Returns each velocity that puts the line that's most prominent there exactly on a peak. The
// middle of an alignment, or a step of the grid, can be far enough off for close lines to swap
// peaks.
fn main_line_velocities(sweep: Sweep) -> List<Velocity> {
  Sweep { lines, pairings, survey, criteria, .. } = sweep
  var velocities = List<Velocity>(), main: Size = 0
  for pairing in pairings {
    velocity = pairing.velocity.clamp(criteria.min_velocity, criteria.max_velocity)

    // Most lines lose to the last main one, which saves looking at them all.
    if pairing.line != main
        and prominence(lines[pairing.line], velocity, survey)
          <= prominence(lines[main], velocity, survey) {
      continue
    }

    main = lines.find_max_by(line => prominence(line, velocity, survey))
      else panic("a pairing has a line")
    if main == pairing.line { velocities.push(velocity) }
  }

  velocities
}

fn prominence(line: Line, velocity: Velocity, survey: Survey) -> (F64, F64, Frequency) {
  (against_noise, strength) = Signal(line, survey, velocity).prominence()
  (against_noise, strength, line.frequency)
}

// The fit at another velocity, if it stands as well, and none of the matched lines is absent there.
fn moved(fit: Fit, to: Velocity, sweep: Sweep) -> Fit? {
  Sweep { lines, survey, criteria, .. } = sweep
  if to == fit.velocity { return fit }
  there = try scaling.fit_at(lines, survey, to, criteria)
  for at, outcome in fit.outcomes {
    if outcome is :matched(_) and there.outcomes[at].counts_against() { return none }
  }

  if there.tally.reaches(fit.tally.standing(criteria), criteria) { there } else { none }
}

// Moves to the matched lines' median, or else to the nearest velocity to it that keeps them all.
fn toward_median(fit: Fit, sweep: Sweep) -> Fit {
  Sweep { lines, survey, criteria, .. } = sweep
  scatter = Scatter(fit, lines, survey)
  median = scatter.median.clamp(criteria.min_velocity, criteria.max_velocity)
  nearest = median.clamp(scatter.highest - criteria.tolerance, scatter.lowest + criteria.tolerance)
  for velocity in [median, nearest] {
    if moved(fit, velocity, sweep) is some(there) { return there }
  }

  // It may have gone further than its lines need, and brought a missing one into a band.
  own = own_velocity(fit, lines, survey, criteria)
  there = moved(fit, own, sweep) else return fit
  if there.absent_components() < fit.absent_components() { there } else { fit }
}

// The best score is often off center, where it gains a weak line by coincidence. Moving to the
// median can give lines other peaks, and so another median. So the molecule moves until it stays
// put, or comes round in a circle, of which it takes the lowest velocity.
fn centered(take start: Fit, sweep: Sweep) -> Velocity {
  var fit = start, visited = List<Velocity>()
  loop {
    if visited.find(fit.velocity) is some(first) {
      return visited[first..].min() else panic("a circle has a velocity")
    }

    visited.push(fit.velocity)
    fit = toward_median(fit, sweep)
  }
}

// Whether the matched lines are the whole spectrum, to a hundredth of the tolerance and of each
// peak's intensity.
fn is_exact(fit: Fit, sweep: Sweep) -> Bool {
  Sweep { lines, survey, criteria, .. } = sweep
  if fit.tally.score() < survey.peaks.size { return false }
  scatter = Scatter(fit, lines, survey)
  if 100 * (scatter.highest - scatter.lowest) > criteria.tolerance { return false }
  strict = Criteria { ..criteria, factor: 1.01 }
  outcomes = Trial(lines, survey, fit.velocity, strict).outcomes(fit.scale)
  outcomes.all(it => it is not (:buried(_) | :too_weak(_)))
}

// Between fits of equal merit, this prefers an exact one, then more faint peaks or stronger lines,
// then closer agreement, and then the middle of the range.
fn tie_break(fit: Fit, sweep: Sweep) -> (Bool, Int, F64, Int, Int) {
  Sweep { lines, survey, criteria, .. } = sweep
  scatter = Scatter(fit, lines, survey)
  from_middle = (2 * fit.velocity - criteria.min_velocity - criteria.max_velocity).abs()
  (
    is_exact(fit, sweep),
    fit.faint_peaks.size,
    fit.tally.matched_strength,
    scatter.lowest - scatter.highest,
    -from_middle,
  )
}

fn is_better(fit: Fit, best: Fit, sweep: Sweep) -> Bool {
  merit = fit.tally.merit(sweep.criteria)
  best_merit = best.tally.merit(sweep.criteria)
  if merit != best_merit { return merit > best_merit }
  tie_break(fit, sweep) > tie_break(best, sweep)
}

// Returns the best fit at or around these velocities. It may pass over any that can't equal
// `to_beat`.
fn best_among(velocities: [Velocity], sweep: Sweep, to_beat: Tally? = none) -> Fit? {
  Sweep { lines, survey, criteria, .. } = sweep
  var best: Fit? = none
  for velocity in velocities {
    bar = best?.tally else to_beat
    if bar is some(tally) and not bound.could_reach(sweep, tally.standing(criteria), velocity) {
      continue
    }

    for fit in take scaling.fits_around(lines, survey, velocity, criteria, to_beat: bar) {
      if best is some(so_far) and not is_better(fit, so_far, sweep) { continue }
      best = fit
    }
  }

  best
}

// Returns a fit with the main line exactly on a peak, if it's better than `best` by more than a
// choice between chance matches. So it has to be exact, or else plausible and of greater merit.
fn better_on_main_line(best: Fit?, sweep: Sweep) -> Fit? {
  criteria = sweep.criteria

  // An exact fit is plausible too, so long as the spectrum has more than one peak for it to match.
  must_be_plausible = sweep.survey.peaks.size != 1
  velocities = main_line_velocities(sweep)
    .filter(it => not must_be_plausible or bound.could_reach(sweep, :plausible, it))
  found = try best_among(velocities, sweep, to_beat: best?.tally)
  other = best else return found
  is_taken = if is_exact(found, sweep) {
    is_better(found, other, sweep)
  } else {
    found.tally.is_plausible(criteria) and found.tally.merit(criteria) > other.tally.merit(criteria)
  }

  if is_taken { found } else { none }
}

// Returns a fit that stands better than `best`, or none only if no velocity has one. A large
// molecule may do so at hundreds of points in a row, with much the same fit, so a sample of them is
// tried first.
fn standing_above(best: Fit?, sweep: Sweep) -> Fit? {
  next = if best is some(fit) { Int(fit.tally.standing(sweep.criteria)) + 1 } else { 0 }
  goal = try Standing.all.get(next)
  promising = bound.promising_velocities(sweep, goal)
  step = max(promising.size.ceil_div(sample_size), 1)
  for offset in 0..step {
    sample = promising.chunks(step).filter_map(chunk => chunk.get(offset))
    found = best_among(sample, sweep) else continue
    if found.tally.reaches(goal, sweep.criteria) { return found }
  }

  none
}

// Whether some velocity in the range puts a line at `rest` on a peak or in a band.
pub fn can_matter(rest: Frequency, survey: Survey, criteria: Criteria) -> Bool {
  (first, end) = sweep.peaks_in_range(rest, survey, criteria)
  low = doppler.shifted(rest, criteria.max_velocity)
  high = doppler.shifted(rest, criteria.min_velocity)
  first < end or survey.observes_any(low, high)
}

// Returns a velocity at which the molecule stands as well as at any in the range, or none if no
// velocity has a fit.
pub fn best_velocity(all_lines: [Line], survey: Survey, criteria: Criteria) -> Velocity? {
  // Most of a catalog is usually far from the bands.
  lines = all_lines.filter(line => can_matter(line.frequency, survey, criteria))
  sweep = Sweep(lines, survey, criteria)

  // The first two passes look for the best score. They can miss a better standing, since lines
  // change peaks and bands between the velocities that they try, so the third covers the rest.
  var best = best_among(aligned_velocities(sweep.pairings, criteria), sweep)
  if better_on_main_line(best, sweep) is some(better) { best = better }
  while standing_above(best, sweep) is some(better) { best = better }

  centered(try best, sweep)
}

// Judges a molecule by itself. Returns none if it has no match.
pub fn fit_alone(lines: [Line], survey: Survey, criteria: Criteria) -> Fit? {
  claim if result is some(found) { found.is_fair(lines, survey, criteria) }

  scaling.fit_at(lines, survey, try best_velocity(lines, survey, criteria), criteria)
    else panic("the search found a fit at this velocity")
}
