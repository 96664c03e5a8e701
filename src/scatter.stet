// The velocity that a fit's own peaks give, and whether the fit has strayed from it.
import ./catalog { Line }
import ./criteria { Criteria }
import ./doppler { Velocity }
import ./fit { Fit }
import ./survey { Survey }
import ./sweep
import ./trial { Trial }

// Where the velocities lie of the lines that support a fit, which are usually its matched ones.
pub data Scatter { lowest: Int, median: Int, highest: Int }

pub fn Scatter.new(fit: Fit, lines: [Line], survey: Survey) -> Scatter {
  var velocities = List<Int>()
  for at, outcome in fit.outcomes {
    peak = fit.supporting_peak(outcome) else continue
    velocities.push(doppler.implied_velocity(lines[at].frequency, survey.peaks[peak].frequency))
  }

  velocities.sort()
  lowest = velocities.first() else panic("every fit has a line that supports it")
  last = velocities.size - 1
  median = (velocities[last / 2] + velocities[(last + 1) / 2]).floor_div(2)
  Scatter { lowest, median, highest: velocities[last] }
}

// Narrows the range to the velocities that hold all the lines within tolerance.
pub fn Scatter.narrow(self, criteria: Criteria) -> Criteria {
  Criteria {
    ..criteria,
    min_velocity: max(criteria.min_velocity, @highest - criteria.tolerance),
    max_velocity: min(criteria.max_velocity, @lowest + criteria.tolerance),
  }
}

// Returns the nearest velocity to the lines' median that keeps the matched ones matched, or the
// lower of two. Short of that, one is out of tolerance, is undetectable, or takes the wrong peak.
pub fn own_velocity(fit: Fit, lines: [Line], survey: Survey, criteria: Criteria) -> Velocity {
  scatter = Scatter(fit, lines, survey)
  narrowed = scatter.narrow(criteria)

  // A line that's near no peak has no effect on the others. The range is at most two tolerances
  // wide, so any peak that's in reach is within tolerance at one of its ends.
  ends = [narrowed.min_velocity, narrowed.max_velocity]
  var near = List<Line>(), matched = List<Size>()
  for at, line in lines {
    if fit.outcomes[at] is :matched(_) { matched.push(near.size) }
    if ends.any(end => survey.peak_under(line.frequency, end, criteria.tolerance) is not none) {
      near.push(line)
    }
  }

  // Between turning points, only the velocity that's nearest to the median needs trying.
  points = sweep.turning_points(near, sweep.pairings_of(near, survey, narrowed), survey, narrowed)
  var velocities = points[1..].map(point => if point > scatter.median { point } else { point - 1 })
  velocities.push(scatter.median.clamp(narrowed.min_velocity, narrowed.max_velocity))
  velocities.sort_by(velocity => ((velocity - scatter.median).abs(), velocity))
  for velocity in velocities {
    outcomes = Trial(near, survey, velocity, criteria).outcomes(fit.scale)
    if matched.all(at => outcomes[at] is :matched(_)) { return velocity }
  }

  panic("the fit's own velocity keeps its lines matched")
}

// Returns the velocity that the fit's peaks give, if a line is absent there that the fit excuses by
// putting it outside the bands or in a noisier one. A fit with no matched line belongs at its
// median, so nor may it put that line under a stronger peak.
pub fn strayed_from(fit: Fit, lines: [Line], survey: Survey, criteria: Criteria) -> Velocity? {
  narrowed = Scatter(fit, lines, survey).narrow(criteria)
  var excused = List<Size>()
  for at, outcome in fit.outcomes {
    if outcome is :buried(_) and fit.tally.peaks == 0 { excused.push(at) }
    if outcome is not (:uncounted(_) | :too_faint | :out_of_band) { continue }
    low = doppler.shifted(lines[at].frequency, narrowed.max_velocity)
    high = doppler.shifted(lines[at].frequency, narrowed.min_velocity)
    if not survey.edges_between(low, high).is_empty() { excused.push(at) }
  }

  if excused.is_empty() { return none }
  velocity = own_velocity(fit, lines, survey, criteria)
  outcomes = Trial(lines, survey, velocity, criteria).outcomes(fit.scale)
  if excused.any(at => outcomes[at].counts_against()) { velocity } else { none }
}
