// Covers every velocity in the range without trying them all. A fit only changes at a few turning
// points, and a quick bound rules most of those out.
import ./catalog { Line }
import ./criteria { Criteria }
import ./doppler { Frequency, Velocity }
import ./fit { Standing, Tally }
import ./placement { Placement }
import ./survey { Survey }

// The bound adds strengths in another order than a fit does, so it leaves this much for rounding,
// and for a fit's own leeway.
const slack = 1.000001

// A line and a peak, by their indexes, and the velocity that puts one exactly on the other.
pub data Pairing { velocity: Int, line: Size, peak: Size }

pub fn peaks_in_range(rest: Frequency, survey: Survey, criteria: Criteria) -> (Size, Size) {
  lowest = criteria.min_velocity - criteria.tolerance
  highest = criteria.max_velocity + criteria.tolerance
  survey.peaks_in_reach(rest, lowest, highest)
}

// Returns each pairing that the range allows, by rising velocity.
pub fn pairings_of(lines: [Line], survey: Survey, criteria: Criteria) -> List<Pairing> {
  var pairings = List<Pairing>()
  for at, line in lines {
    (first, end) = peaks_in_range(line.frequency, survey, criteria)
    for peak in first..end {
      velocity = doppler.implied_velocity(line.frequency, survey.peaks[peak].frequency)
      pairings.push(Pairing { velocity, line: at, peak })
    }
  }

  pairings.sort_by_int(pairing => pairing.velocity)
  pairings
}

// Returns the start of the range, and each velocity in it at which a line may have another noise or
// other peaks than at the velocity before.
pub fn turning_points(
  lines: [Line],
  pairings: [Pairing],
  survey: Survey,
  criteria: Criteria,
) -> List<Velocity> {
  var points: List<Int> = [criteria.min_velocity]
  for pairing in pairings {
    points.push(pairing.velocity - criteria.tolerance)
    points.push(pairing.velocity + criteria.tolerance + 1)

    // Past halfway to the next lower peak, that's the nearer one.
    lower = survey.peaks.get(pairing.peak - 1) else continue
    halfway = (lower.frequency + survey.peaks[pairing.peak].frequency) / 2
    point = doppler.first_velocity_below(lines[pairing.line].frequency, halfway + 1)
    if point <= pairing.velocity + criteria.tolerance { points.push(point) }
  }

  for line in lines {
    low = doppler.shifted(line.frequency, criteria.max_velocity)
    high = doppler.shifted(line.frequency, criteria.min_velocity)
    for edge in survey.edges_between(low, high) {
      points.push(doppler.first_velocity_below(line.frequency, edge))
    }
  }

  points.retain(point => criteria.min_velocity <= point <= criteria.max_velocity)
  points.sort()
  points.dedup()
  points.map(point => Velocity(point))
}

pub type Sweep {
  pub readonly pairings: List<Pairing>,
  lines: [Line],
  strongest_first: List<Size>,
  survey: read Survey,
  criteria: Criteria,
}

pub fn Sweep.new(lines: [Line], survey: Survey, criteria: Criteria) -> Sweep {
  strongest_first = List.filled_by(lines.size, at => Size(at)).sorted_by(at => -lines[at].strength)
  Sweep { pairings: pairings_of(lines, survey, criteria), lines, strongest_first, survey, criteria }
}

// Returns false only if no velocity from `low` to `high` reaches the goal. It supposes that every
// line near a strong enough peak is matched, and that the scale is as low as it could be.
pub fn Sweep.could_reach(self, goal: Standing, low: Velocity, high: Velocity) -> Bool {
  first = @pairings.partition_point(it => it.velocity < low - @criteria.tolerance)
  end = @pairings.partition_point(it => it.velocity <= high + @criteria.tolerance)
  var loads = Map<Size, F64>()
  for it in @pairings[first..end] {
    loads.get_or_insert(it.peak, 0.0) += @lines[it.line].strength
  }

  needed = goal.least_peaks(@criteria)
  if loads.size < needed { return false }
  if goal is :contradicted { return true }

  // The scale is some peak's own, and it has to be high enough to agree with the needed peaks.
  scales = loads.map((peak, load) => @survey.peaks[peak].intensity / load).sorted_by(scale => scale)
  scale = max(scales[0], scales[needed - 1] / @criteria.factor) / slack
  var paired = Set<Size>(), paired_strength = 0.0
  for it in @pairings[first..end] {
    strength = @lines[it.line].strength
    if @survey.peaks[it.peak].intensity / strength * @criteria.factor < scale { continue }
    if paired.add(it.line) { paired_strength += strength }
  }

  var tally = Tally {
    peaks: loads.size,
    lone_peaks: loads.size,
    absences: 0,
    matched_strength: paired_strength * slack,
    absent_strength: 0.0,
  }

  for at in @strongest_first {
    if paired.has(at) or not @stays_detectable(@lines[at], scale, low, high) { continue }
    tally.absences += 1
    tally.absent_strength += @lines[at].strength
    if tally.is_contradicted(@criteria) { return false }
  }

  true
}

fn Sweep.stays_detectable(self, line: Line, scale: F64, low: Velocity, high: Velocity) -> Bool {
  lowest = doppler.shifted(line.frequency, high)
  noise = @survey.noise_at(lowest)
  placed = Placement { strength: line.strength, noise, peak: none }
  placed.is_detectable(scale, @criteria)
    and @survey.edges_between(lowest, doppler.shifted(line.frequency, low)).is_empty()
}

fn Sweep.collect(self, goal: Standing, points: [Velocity], edit promising: List<Velocity>) {
  if not @could_reach(goal, points[0], points[points.size - 1]) { return }
  if points.size == 1 { return promising.push(points[0]) }
  @collect(goal, points[..points.size / 2], edit promising)
  @collect(goal, points[points.size / 2..], edit promising)
}

// If the lines stand as well as `goal` or better at any velocity in the range, then they have that
// same fit at one of the velocities that this returns.
pub fn Sweep.promising_velocities(self, goal: Standing) -> List<Velocity> {
  var promising = List<Velocity>()
  @collect(goal, turning_points(@lines, @pairings, @survey, @criteria), edit promising)
  promising
}
