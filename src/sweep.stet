// Pairs a molecule's lines with peaks over the whole range of velocities, and finds the few turning
// points at which a fit can change.
import ./catalog { Line }
import ./criteria { Criteria }
import ./doppler { Frequency, Velocity }
import ./survey { Survey }

// A line and a peak, by their indexes, and the velocity that puts one exactly on the other.
pub data Pairing { velocity: Int, line: Size, peak: Size }

pub fn peaks_in_range(rest: Frequency, survey: Survey, criteria: Criteria) -> (Size, Size) {
  lowest = criteria.min_velocity - criteria.tolerance
  highest = criteria.max_velocity + criteria.tolerance
  survey.peaks_in_reach(rest, lowest, highest)
}

// Returns each pairing that the range allows, by rising velocity.
pub fn pairings_of(lines: [Line], survey: Survey, criteria: Criteria) -> List<Pairing> {
  var pairings = List<Pairing>()
  for at, line in lines {
    (first, end) = peaks_in_range(line.frequency, survey, criteria)
    for peak in first..end {
      velocity = doppler.implied_velocity(line.frequency, survey.peaks[peak].frequency)
      pairings.push(Pairing { velocity, line: at, peak })
    }
  }

  pairings.sort_by_int(pairing => pairing.velocity)
  pairings
}

// Returns the start of the range, and each velocity in it at which a line may have another noise or
// other peaks than at the velocity before.
pub fn turning_points(
  lines: [Line],
  pairings: [Pairing],
  survey: Survey,
  criteria: Criteria,
) -> List<Velocity> {
  var points: List<Int> = [criteria.min_velocity]
  for pairing in pairings {
    points.push(pairing.velocity - criteria.tolerance)
    points.push(pairing.velocity + criteria.tolerance + 1)

    // Past halfway to the next lower peak, that's the nearer one.
    lower = survey.peaks.get(pairing.peak - 1) else continue
    halfway = (lower.frequency + survey.peaks[pairing.peak].frequency) / 2
    point = doppler.first_velocity_below(lines[pairing.line].frequency, halfway + 1)
    if point <= pairing.velocity + criteria.tolerance { points.push(point) }
  }

  for line in lines {
    low = doppler.shifted(line.frequency, criteria.max_velocity)
    high = doppler.shifted(line.frequency, criteria.min_velocity)
    for edge in survey.edges_between(low, high) {
      points.push(doppler.first_velocity_below(line.frequency, edge))
    }
  }

  points.retain(point => criteria.min_velocity <= point <= criteria.max_velocity)
  points.sort()
  points.dedup()
  points.map(point => Velocity(point))
}

// One molecule, ready to be looked for at any velocity in the range.
pub type Sweep {
  pub readonly lines: [Line],
  pub readonly strongest_first: List<Size>,  // the lines' indexes
  pub readonly pairings: List<Pairing>,
  pub readonly survey: read Survey,
  pub readonly criteria: Criteria,
}

pub fn Sweep.new(lines: [Line], survey: Survey, criteria: Criteria) -> Sweep {
  strongest_first = List.filled_by(lines.size, at => Size(at)).sorted_by(at => -lines[at].strength)
  Sweep { pairings: pairings_of(lines, survey, criteria), lines, strongest_first, survey, criteria }
}
