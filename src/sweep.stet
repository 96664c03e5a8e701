// Covers every velocity in the range without trying them all. A fit only changes at a few turning
// points, and a quick bound rules most of those out.
import parallel
import ./catalog { Line }
import ./criteria { Criteria }
import ./doppler { Frequency, Velocity }
import ./fit { Standing }
import ./stretch { Stretch }
import ./survey { Survey }

// This many points are quicker to try one by one than to divide further.
const few_points = 32

// A line and a peak, by their indexes, and the velocity that puts one exactly on the other.
pub data Pairing { velocity: Int, line: Size, peak: Size }

pub fn peaks_in_range(rest: Frequency, survey: Survey, criteria: Criteria) -> (Size, Size) {
  lowest = criteria.min_velocity - criteria.tolerance
  highest = criteria.max_velocity + criteria.tolerance
  survey.peaks_in_reach(rest, lowest, highest)
}

// Returns each pairing that the range allows, by rising velocity.
pub fn pairings_of(lines: [Line], survey: Survey, criteria: Criteria) -> List<Pairing> {
  var pairings = List<Pairing>()
  for at, line in lines {
    (first, end) = peaks_in_range(line.frequency, survey, criteria)
    for peak in first..end {
      velocity = doppler.implied_velocity(line.frequency, survey.peaks[peak].frequency)
      pairings.push(Pairing { velocity, line: at, peak })
    }
  }

  pairings.sort_by_int(pairing => pairing.velocity)
  pairings
}

// Returns the start of the range, and each velocity in it at which a line may have another noise or
// other peaks than at the velocity before.
pub fn turning_points(
  lines: [Line],
  pairings: [Pairing],
  survey: Survey,
  criteria: Criteria,
) -> List<Velocity> {
  var points: List<Int> = [criteria.min_velocity]
  for pairing in pairings {
    points.push(pairing.velocity - criteria.tolerance)
    points.push(pairing.velocity + criteria.tolerance + 1)

    // Past halfway to the next lower peak, that's the nearer one.
    lower = survey.peaks.get(pairing.peak - 1) else continue
    halfway = (lower.frequency + survey.peaks[pairing.peak].frequency) / 2
    point = doppler.first_velocity_below(lines[pairing.line].frequency, halfway + 1)
    if point <= pairing.velocity + criteria.tolerance { points.push(point) }
  }

  for line in lines {
    low = doppler.shifted(line.frequency, criteria.max_velocity)
    high = doppler.shifted(line.frequency, criteria.min_velocity)
    for edge in survey.edges_between(low, high) {
      points.push(doppler.first_velocity_below(line.frequency, edge))
    }
  }

  points.retain(point => criteria.min_velocity <= point <= criteria.max_velocity)
  points.sort()
  points.dedup()
  points.map(point => Velocity(point))
}

pub type Sweep {
  pub readonly pairings: List<Pairing>,
  lines: [Line],
  strongest_first: List<Size>,
  survey: read Survey,
  criteria: Criteria,
}

pub fn Sweep.new(lines: [Line], survey: Survey, criteria: Criteria) -> Sweep {
  strongest_first = List.filled_by(lines.size, at => Size(at)).sorted_by(at => -lines[at].strength)
  Sweep { pairings: pairings_of(lines, survey, criteria), lines, strongest_first, survey, criteria }
}

fn Sweep.stretch(self, low: Velocity, high: Velocity) -> Stretch {
  first = @pairings.partition_point(it => it.velocity < low - @criteria.tolerance)
  end = @pairings.partition_point(it => it.velocity <= high + @criteria.tolerance)
  Stretch(low, high, @pairings[first..end], @lines, @strongest_first, @survey, @criteria)
}

// Returns false only if no velocity from `low` to `high` reaches the goal.
pub fn Sweep.could_reach(self, goal: Standing, low: Velocity, high: Velocity) -> Bool {
  @stretch(low, high).highest_scale(goal) is not none
}

fn Sweep.collect(self, goal: Standing, points: [Velocity], edit promising: List<Velocity>) {
  here = @stretch(points[0], points[points.size - 1])
  scale = here.highest_scale(goal) else return
  if points.size <= few_points and here.is_worth_a_close_look() {
    // The bound is loose, so the lines that matter are fitted at each point.
    lines = here.lines_that_matter(goal, scale)
    reaches =
      parallel.map(points, it => fit.could_reach(goal, scale, lines, @survey, it, @criteria))
    for at, point in points {
      if reaches[at] { promising.push(point) }
    }
  } else if points.size == 1 {
    promising.push(points[0])
  } else {
    @collect(goal, points[..points.size / 2], edit promising)
    @collect(goal, points[points.size / 2..], edit promising)
  }
}

// If the lines stand as well as `goal` or better at any velocity in the range, then they have that
// same fit at one of the velocities that this returns.
pub fn Sweep.promising_velocities(self, goal: Standing) -> List<Velocity> {
  var promising = List<Velocity>()
  @collect(goal, turning_points(@lines, @pairings, @survey, @criteria), edit promising)
  promising
}
