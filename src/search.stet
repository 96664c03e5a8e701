// Finds the velocity that suits a molecule best.
import ./bound
import ./catalog { Line }
import ./criteria { Criteria }
import ./doppler { Frequency, Velocity }
import ./fit { Fit, Standing, Tally }
import ./placement { Signal }
import ./scaling
import ./scatter { Scatter, own_velocity }
import ./survey { Survey }
import ./sweep { Pairing, Sweep }
import ./trial { Trial }

// Up to this many alignments are always tried one by one, even where a grid would be quicker.
const few_alignments = 500

// Of the velocities that the trials missed, this many are compared at a time.
const sample_size = 50

// An alignment is a run of pairings that one velocity can hold within tolerance, and that isn't
// part of a longer run. Returns such a velocity for each.
fn alignments(pairings: [Int], criteria: Criteria) -> List<Velocity> {
  var velocities = List<Velocity>(), end = 0
  for first in pairings {
    previous_end = end
    while end < pairings.size and pairings[end] - first <= 2 * criteria.tolerance { end += 1 }
    if end == previous_end { continue }
    middle = (first + pairings[end - 1]).floor_div(2)
    velocities.push(middle.clamp(criteria.min_velocity, criteria.max_velocity))
  }

  velocities.dedup()
  velocities
}

// A molecule with thousands of lines has an alignment almost everywhere, and trying them all would
// take time in proportion to the square of its lines. It's tried on a grid instead, which comes
// within a quarter of the tolerance of every velocity.
fn trial_velocities(pairings: [Pairing], criteria: Criteria) -> List<Velocity> {
  aligned = alignments(pairings.map(pairing => pairing.velocity), criteria)
  step = max(criteria.tolerance / 2, 1)
  steps = (criteria.max_velocity - criteria.min_velocity).ceil_div(step)
  if aligned.size <= max(steps, few_alignments) { return aligned }
  List.filled_by(steps + 1, at => min(criteria.min_velocity + at * step, criteria.max_velocity))
}

// Returns each velocity that puts the line that's most prominent there exactly on a peak. The
// middle of an alignment, or a step of the grid, can be far enough off for close lines to swap
// peaks.
fn main_line_velocities(
  pairings: [Pairing],
  lines: [Line],
  survey: Survey,
  criteria: Criteria,
) -> List<Velocity> {
  var velocities = List<Velocity>(), main: Size = 0
  for pairing in pairings {
    velocity = pairing.velocity.clamp(criteria.min_velocity, criteria.max_velocity)

    // Most lines lose to the last main one, which saves looking at them all.
    if pairing.line != main
        and prominence(lines[pairing.line], velocity, survey)
          <= prominence(lines[main], velocity, survey) {
      continue
    }

    main = lines.find_max_by(line => prominence(line, velocity, survey))
      else panic("a pairing has a line")
    if main == pairing.line { velocities.push(velocity) }
  }

  velocities
}

fn prominence(line: Line, velocity: Velocity, survey: Survey) -> (F64, F64, Frequency) {
  (against_noise, strength) = Signal(line, survey, velocity).prominence()
  (against_noise, strength, line.frequency)
}

// The fit at another velocity, if it stands as well, and none of the matched lines is absent there.
fn moved(trial: Fit, to: Velocity, lines: [Line], survey: Survey, criteria: Criteria) -> Fit? {
  if to == trial.velocity { return trial }
  there = try scaling.fit_at(lines, survey, to, criteria)
  for at, outcome in trial.outcomes {
    if outcome is :matched(_) and there.outcomes[at].counts_against() { return none }
  }

  if there.tally.reaches(trial.tally.standing(criteria), criteria) { there } else { none }
}

// Moves to the matched lines' median, or else to the nearest velocity to it that keeps them all.
fn toward_median(trial: Fit, lines: [Line], survey: Survey, criteria: Criteria) -> Fit {
  scatter = Scatter(trial, lines, survey)
  median = scatter.median.clamp(criteria.min_velocity, criteria.max_velocity)
  nearest = median.clamp(scatter.highest - criteria.tolerance, scatter.lowest + criteria.tolerance)
  for velocity in [median, nearest] {
    if moved(trial, velocity, lines, survey, criteria) is some(there) { return there }
  }

  // It may have gone further than its lines need, and brought a missing one into a band.
  own = own_velocity(trial, lines, survey, criteria)
  there = moved(trial, own, lines, survey, criteria) else return trial
  if there.absent_components() < trial.absent_components() { there } else { trial }
}

// The best score is often off center, where it gains a weak line by coincidence. Moving to the
// median can give lines other peaks, and so another median. So the molecule moves until it stays
// put, or comes round in a circle, of which it takes the lowest velocity.
fn centered(take start: Fit, lines: [Line], survey: Survey, criteria: Criteria) -> Velocity {
  var trial = start, visited = List<Velocity>()
  loop {
    if visited.find(trial.velocity) is some(first) {
      return visited[first..].min() else panic("a circle has a velocity")
    }

    visited.push(trial.velocity)
    trial = toward_median(trial, lines, survey, criteria)
  }
}

// Whether the matched lines are the whole spectrum, to a hundredth of the tolerance and of each
// peak's intensity.
fn is_exact(trial: Fit, lines: [Line], survey: Survey, criteria: Criteria) -> Bool {
  if trial.tally.score() < survey.peaks.size { return false }
  scatter = Scatter(trial, lines, survey)
  if 100 * (scatter.highest - scatter.lowest) > criteria.tolerance { return false }
  strict = Criteria { ..criteria, factor: 1.01 }
  outcomes = Trial(lines, survey, trial.velocity, strict).outcomes(trial.scale)
  outcomes.all(it => it is not (:buried(_) | :too_weak(_)))
}

// Between fits of equal merit, this prefers an exact one, then more faint peaks or stronger lines,
// then closer agreement, and then the middle of the range.
fn tie_break(
  trial: Fit,
  lines: [Line],
  survey: Survey,
  criteria: Criteria,
) -> (Bool, Int, F64, Int, Int) {
  scatter = Scatter(trial, lines, survey)
  from_middle = (2 * trial.velocity - criteria.min_velocity - criteria.max_velocity).abs()
  (
    is_exact(trial, lines, survey, criteria),
    trial.faint_peaks.size,
    trial.tally.matched_strength,
    scatter.lowest - scatter.highest,
    -from_middle,
  )
}

fn is_better(trial: Fit, best: Fit, lines: [Line], survey: Survey, criteria: Criteria) -> Bool {
  merit = trial.tally.merit(criteria)
  best_merit = best.tally.merit(criteria)
  if merit != best_merit { return merit > best_merit }
  tie_break(trial, lines, survey, criteria) > tie_break(best, lines, survey, criteria)
}

// Whether the fit is better by more than a choice between chance matches.
fn is_clearly_better(
  trial: Fit,
  best: Fit?,
  lines: [Line],
  survey: Survey,
  criteria: Criteria,
) -> Bool {
  other = best else return true
  if is_exact(trial, lines, survey, criteria) {
    return is_better(trial, other, lines, survey, criteria)
  }

  trial.tally.is_plausible(criteria) and trial.tally.merit(criteria) > other.tally.merit(criteria)
}

// Whether some velocity in the range puts a line at `rest` on a peak or in a band.
pub fn can_matter(rest: Frequency, survey: Survey, criteria: Criteria) -> Bool {
  (first, end) = sweep.peaks_in_range(rest, survey, criteria)
  low = doppler.shifted(rest, criteria.max_velocity)
  high = doppler.shifted(rest, criteria.min_velocity)
  first < end or survey.observes_any(low, high)
}

fn best_fit(
  velocities: [Velocity],
  sweep: Sweep,
  lines: [Line],
  survey: Survey,
  criteria: Criteria,
  to_beat: Tally? = none,
) -> Fit? {
  var best: Fit? = none
  for velocity in velocities {
    bar = best?.tally else to_beat
    if bar is some(tally) and not bound.could_reach(sweep, tally.standing(criteria), velocity) {
      continue
    }

    for trial in take scaling.fits_around(lines, survey, velocity, criteria, to_beat: bar) {
      if best is some(so_far) and not is_better(trial, so_far, lines, survey, criteria) { continue }
      best = trial
    }
  }

  best
}

// Returns none only if no velocity reaches the goal. A large molecule may reach it at hundreds of
// points in a row, with much the same fit, so a sample of them is tried first.
fn fit_that_reaches(
  goal: Standing,
  sweep: Sweep,
  lines: [Line],
  survey: Survey,
  criteria: Criteria,
) -> Fit? {
  promising = bound.promising_velocities(sweep, goal)
  step = max(promising.size.ceil_div(sample_size), 1)
  for offset in 0..step {
    sample = promising.chunks(step).filter_map(chunk => chunk.get(offset))
    found = best_fit(sample, sweep, lines, survey, criteria) else continue
    if found.tally.reaches(goal, criteria) { return found }
  }

  none
}

// Returns a velocity at which the molecule stands as well as at any in the range, or none if no
// velocity has a fit.
pub fn best_velocity(all_lines: [Line], survey: Survey, criteria: Criteria) -> Velocity? {
  // Most of a catalog is usually far from the bands.
  lines = all_lines.filter(line => can_matter(line.frequency, survey, criteria))
  sweep = Sweep(lines, survey, criteria)
  var best = best_fit(trial_velocities(sweep.pairings, criteria), sweep, lines, survey, criteria)

  // To be clearly better, a fit has to be plausible, unless there's only one peak to match.
  on_peaks = main_line_velocities(sweep.pairings, lines, survey, criteria)
    .filter(it => survey.peaks.size == 1 or bound.could_reach(sweep, :plausible, it))
  if best_fit(on_peaks, sweep, lines, survey, criteria, to_beat: best?.tally) is some(it)
      and is_clearly_better(it, best, lines, survey, criteria) {
    best = it
  }

  // The trials can miss a better standing, since lines change peaks and bands between them.
  loop {
    next_standing = if best is some(so_far) { Int(so_far.tally.standing(criteria)) + 1 } else { 0 }
    goal = Standing.all.get(next_standing) else break
    best = fit_that_reaches(goal, sweep, lines, survey, criteria) else break
  }

  centered(try best, lines, survey, criteria)
}

// Judges a molecule by itself. Returns none if it has no match.
pub fn fit_alone(lines: [Line], survey: Survey, criteria: Criteria) -> Fit? {
  claim if result is some(found) { found.is_fair(lines, survey, criteria) }

  scaling.fit_at(lines, survey, try best_velocity(lines, survey, criteria), criteria)
    else panic("the search found a fit at this velocity")
}
