// Covers every velocity in the range without trying them all, by bounding how well a molecule could
// do anywhere in a stretch of them.
import parallel
import ./catalog { Line }
import ./criteria { Criteria }
import ./doppler { Velocity }
import ./fit { Standing, Tally }
import ./placement { Signal }
import ./scaling { scale_peaks }
import ./sweep { Pairing, Sweep, turning_points }
import ./trial { is_detectable_peak }

// The bound adds strengths in another order than a fit does, so it leaves this much for rounding,
// and for a fit's own leeway.
const slack = 1.000001

// A molecule with fewer is about as quick to fit as to bound closely.
const many_lines = 30

// This many points are quicker to try one by one than to divide further.
const few_points = 32

// The part of a sweep from `low` to `high`.
type Stretch {
  sweep: read Sweep,
  low: Velocity,
  high: Velocity,
  held: [Pairing],        // the pairings that some velocity in the stretch holds within tolerance
  loads: Map<Size, F64>,  // for each peak, the strength of all the lines that are paired with it
}

fn Stretch.new(sweep: Sweep, low: Velocity, high: Velocity) -> Stretch {
  tolerance = sweep.criteria.tolerance
  first = sweep.pairings.partition_point(it => it.velocity < low - tolerance)
  end = sweep.pairings.partition_point(it => it.velocity <= high + tolerance)
  held = sweep.pairings[first..end]
  var loads = Map<Size, F64>()
  for it in held {
    loads.get_or_insert(it.peak, 0.0) += sweep.lines[it.line].strength
  }

  Stretch { sweep, low, high, held, loads }
}

// Whether it pays to find the peaks that give the scales. That takes a stretch in which lines keep
// their peaks, and a molecule that's slow to fit.
fn Stretch.is_worth_a_close_look(self) -> Bool {
  @high - @low <= @sweep.criteria.tolerance and @sweep.lines.size >= many_lines
}

// No scale that comes from this peak is lower.
fn Stretch.lowest_scale_from(self, peak: Size) -> F64 {
  @sweep.survey.peaks[peak].intensity / (@loads.get(peak) else panic("the peak is paired")) / slack
}

fn Stretch.detectable_peaks(self) -> Size {
  Sweep { survey, criteria, .. } = @sweep
  @loads.count((peak, _) => is_detectable_peak(survey.peaks[peak], survey, criteria))
}

// The line where its noise is least in the stretch, and where it's most.
data Extremes { best: Signal, worst: Signal }

fn Stretch.extremes(self, at: Size) -> Extremes {
  Line { frequency, strength, .. } = @sweep.lines[at]
  (least, most) =
    @sweep.survey.noise_range(doppler.shifted(frequency, @high), doppler.shifted(frequency, @low))
  Extremes { best: Signal { strength, noise: least }, worst: Signal { strength, noise: most } }
}

// The lines that would be detectable in the quietest band, the strongest first.
fn Stretch.strong_lines(self, scale: F64) -> [Size] {
  Sweep { lines, survey, criteria, .. } = @sweep
  count = @sweep.strongest_first.partition_point(at => {
    signal = Signal { strength: lines[at].strength, noise: survey.least_noise }
    signal.is_detectable(scale, criteria)
  })

  @sweep.strongest_first[..count]
}

// Whether the pairing's line falls on its peak at every velocity in the stretch.
fn Stretch.is_steady(self, pairing: Pairing) -> Bool {
  Sweep { lines, survey, criteria, .. } = @sweep
  rest = lines[pairing.line].frequency
  [@low, @high].all(end => survey.peak_under(rest, end, criteria.tolerance) == pairing.peak)
}

// Returns the peaks that could be among those that give the scales, each with the highest that it
// could give. Once enough peaks are sure to have a line, no less prominent line has a say.
fn Stretch.leading_peaks(self) -> Map<Size, F64> {
  Sweep { lines, survey, .. } = @sweep

  // As in a fit, the earlier of two equal lines is the more prominent.
  ranked = @held.map(it => (it, (@extremes(it.line).best.prominence(), -it.line)))
  var leading = Map<Size, F64>(), sure = Set<Size>(), cutoff = ((F64.infinity(), 0.0), 0)
  for _, (it, rank) in reverse ranked.sorted_by(entry => entry.1) {
    if sure.size == scale_peaks and rank < cutoff { break }
    edit highest = leading.get_or_insert(it.peak, 0.0)
    highest = max(highest, survey.peaks[it.peak].intensity / lines[it.line].strength * slack)
    if sure.size < scale_peaks and @is_steady(it) and sure.add(it.peak) {
      worst = (@extremes(it.line).worst.prominence(), -it.line)
      if worst < cutoff { cutoff = worst }
    }
  }

  leading
}

// Whether the line is listed twice, so that any peak of its is a blend. A catalog's lines are
// sorted.
fn Stretch.has_twin(self, at: Size) -> Bool {
  line = @sweep.lines[at]
  [at - 1, at + 1].any(next => {
    other = @sweep.lines.get(next) else return false
    (other.frequency, other.strength) == (line.frequency, line.strength)
      and not line.is_part_of(other.multiplet)
  })
}

// Supposes that each line does as well as it could at any scale from `least` to `most`.
fn Stretch.best_case_reaches(self, goal: Standing, least: F64, most: F64) -> Bool {
  Sweep { lines, survey, criteria, .. } = @sweep
  var paired = Set<Size>(), matched = Set<Size>(), matched_strength = 0.0
  var peaks = Set<Size>(), lone_peaks = Set<Size>()
  for it in @held {
    strength = lines[it.line].strength
    if survey.peaks[it.peak].intensity / strength * criteria.factor < least { continue }
    paired.add(it.line)
    if @lowest_scale_from(it.peak) > most * criteria.factor { continue }
    if most.is_finite() and not @extremes(it.line).best.is_detectable(most, criteria) { continue }
    if matched.add(it.line) { matched_strength += strength }
    peaks.add(it.peak)
    if not @has_twin(it.line) { lone_peaks.add(it.peak) }
  }

  // With no matched line, it takes two detectable peaks to have a fit at all.
  if peaks.is_empty() and @detectable_peaks() < 2 { return false }
  if goal is :contradicted { return true }

  var tally = Tally {
    peaks: peaks.size,
    lone_peaks: lone_peaks.size,
    absences: 0,
    matched_strength: matched_strength * slack,
    absent_strength: 0.0,
  }

  for at in @strong_lines(least) {
    if not tally.reaches(goal, criteria) { break }
    if paired.has(at) or not @extremes(at).worst.is_detectable(least, criteria) { continue }
    tally.absences += 1
    tally.absent_strength += lines[at].strength
  }

  tally.reaches(goal, criteria)
}

// No fit in the stretch reaches the goal at a higher scale than this returns, or at any if it's
// none.
fn Stretch.highest_scale(self, goal: Standing) -> F64? {
  needed = goal.least_peaks(@sweep.criteria)
  if @loads.size < needed { return none }

  // The scale is some peak's own, and it has to be high enough to agree with the needed peaks.
  scales = @loads.map((peak, _) => @lowest_scale_from(peak)).sorted_by(scale => scale)
  least = max(scales[0], scales[needed - 1] / @sweep.criteria.factor)
  if not @best_case_reaches(goal, least, F64.infinity()) { return none }
  if not @is_worth_a_close_look() { return F64.infinity() }

  // Among thousands of peaks, one always gives a scale at which nothing would be missed.
  leading = @leading_peaks().map((peak, most) => (max(least, @lowest_scale_from(peak)), most))
  for (from, most) in leading.sorted_by(range => -range.1) {
    if from <= most and @best_case_reaches(goal, from, most) { return most }
  }

  none
}

// Returns enough of the lines to give the same scales, and to tell whether they reach the goal at
// any up to `highest`. Undetectable ones matter only on the peaks of those that do.
fn Stretch.lines_that_matter(self, goal: Standing, highest: F64) -> List<Line> {
  var kept = Set.of(@strong_lines(highest))
  var peaks = Set.of(@leading_peaks().keys())
  for it in @held {
    // A molecule with no matched line may rest on any peak.
    if kept.has(it.line) or goal is :contradicted | :faint { peaks.add(it.peak) }
  }

  for it in @held {
    if peaks.has(it.peak) { kept.add(it.line) }
  }

  kept.keys().sorted().map(at => copy @sweep.lines[at])
}

// Returns false only if the molecule doesn't reach the goal at this velocity.
pub fn could_reach(sweep: Sweep, goal: Standing, velocity: Velocity) -> Bool {
  Stretch(sweep, velocity, velocity).highest_scale(goal) is not none
}

fn collect(sweep: Sweep, goal: Standing, points: [Velocity], edit promising: List<Velocity>) {
  here = Stretch(sweep, points[0], points[points.size - 1])
  scale = here.highest_scale(goal) else return
  if points.size <= few_points and here.is_worth_a_close_look() {
    // The bound is loose, so the lines that matter are fitted at each point.
    lines = here.lines_that_matter(goal, scale)
    reaches = parallel.map(points, point => {
      scaling.reaches_at_some_scale(goal, scale, lines, sweep.survey, point, sweep.criteria)
    })

    for at, point in points {
      if reaches[at] { promising.push(point) }
    }
  } else if points.size == 1 {
    promising.push(points[0])
  } else {
    collect(sweep, goal, points[..points.size / 2], edit promising)
    collect(sweep, goal, points[points.size / 2..], edit promising)
  }
}

// If the lines stand as well as `goal` or better at any velocity in the range, then they have that
// same fit at one of the velocities that this returns.
pub fn promising_velocities(sweep: Sweep, goal: Standing) -> List<Velocity> {
  points = turning_points(sweep.lines, sweep.pairings, sweep.survey, sweep.criteria)
  var promising = List<Velocity>()
  collect(sweep, goal, points, edit promising)
  promising
}
