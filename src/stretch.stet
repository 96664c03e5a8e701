// Bounds how well a molecule could do anywhere in a stretch of velocities, without fitting it.
import ./catalog { Line }
import ./criteria { Criteria }
import ./doppler { Velocity }
import ./fit { Standing, Tally }
import ./placement { Placement }
import ./survey { Level, Survey }
import ./sweep { Pairing }

// The bound adds strengths in another order than a fit does, so it leaves this much for rounding,
// and for a fit's own leeway.
const slack = 1.000001

// A molecule with fewer is about as quick to fit as to bound closely.
const many_lines = 30

pub type Stretch {
  low: Velocity,
  high: Velocity,
  pairings: [Pairing],    // those that some velocity in the stretch holds within tolerance
  loads: Map<Size, F64>,  // for each peak, the strength of all the lines that are paired with it
  lines: [Line],
  strongest_first: [Size],
  survey: read Survey,
  criteria: Criteria,
}

pub fn Stretch.new(
  low: Velocity,
  high: Velocity,
  pairings: [Pairing],
  lines: [Line],
  strongest_first: [Size],
  survey: Survey,
  criteria: Criteria,
) -> Stretch {
  var loads = Map<Size, F64>()
  for it in pairings { loads.get_or_insert(it.peak, 0.0) += lines[it.line].strength }
  Stretch { low, high, pairings, loads, lines, strongest_first, survey, criteria }
}

// Whether it pays to find the peaks that give the scales. That takes a stretch in which lines keep
// their peaks, and a molecule that's slow to fit.
pub fn Stretch.is_worth_a_close_look(self) -> Bool {
  @high - @low <= @criteria.tolerance and @lines.size >= many_lines
}

// No scale that comes from this peak is lower.
fn Stretch.least_scale(self, peak: Size) -> F64 {
  @survey.peaks[peak].intensity / (@loads.get(peak) else panic("the peak is paired")) / slack
}

fn Stretch.detectable_peaks(self) -> Size {
  @loads.count((peak, _) => fit.is_detectable_peak(@survey.peaks[peak], @survey, @criteria))
}

// The line where its noise is least in the stretch, and where it's most.
data Extremes { best: Placement, worst: Placement }

fn Stretch.extremes(self, at: Size) -> Extremes {
  Line { frequency, strength, .. } = @lines[at]
  (least, most) =
    @survey.noise_range(doppler.shifted(frequency, @high), doppler.shifted(frequency, @low))
  Extremes {
    best: Placement { strength, noise: least, peak: none },
    worst: Placement { strength, noise: most, peak: none },
  }
}

// The lines that would be detectable in the quietest band, the strongest first.
fn Stretch.strong_lines(self, scale: F64) -> [Size] {
  count = @strongest_first.partition_point(at => {
    Placement {
      strength: @lines[at].strength,
      noise: @survey.least_noise,
      peak: none,
    }.is_detectable(scale, @criteria)
  })

  @strongest_first[..count]
}

// Whether the pairing's line falls on its peak at every velocity in the stretch.
fn Stretch.is_steady(self, pairing: Pairing) -> Bool {
  rest = @lines[pairing.line].frequency
  [@low, @high].all(end => @survey.peak_under(rest, end, @criteria.tolerance) == pairing.peak)
}

// Returns the peaks that could be among the three that give the scales, each with the highest that
// it could give. Once three peaks are sure to have a line, no less prominent line has a say.
fn Stretch.leading_peaks(self) -> Map<Size, F64> {
  // As in a fit, the earlier of two equal lines is the more prominent.
  ranked = @pairings.map(it => (it, (@extremes(it.line).best.prominence(), -it.line)))
  var leading = Map<Size, F64>(), sure = Set<Size>(), cutoff = ((F64.infinity(), 0.0), 0)
  for _, (it, rank) in reverse ranked.sorted_by(entry => entry.1) {
    if sure.size == 3 and rank < cutoff { break }
    edit highest = leading.get_or_insert(it.peak, 0.0)
    highest = max(highest, @survey.peaks[it.peak].intensity / @lines[it.line].strength * slack)
    if sure.size < 3 and @is_steady(it) and sure.add(it.peak) {
      worst = (@extremes(it.line).worst.prominence(), -it.line)
      if worst < cutoff { cutoff = worst }
    }
  }

  leading
}

// Whether the line is listed twice, so that any peak of its is a blend. A catalog's lines are
// sorted.
fn Stretch.has_twin(self, at: Size) -> Bool {
  line = @lines[at]
  [at - 1, at + 1].any(next => {
    other = @lines.get(next) else return false
    (other.frequency, other.strength) == (line.frequency, line.strength)
      and not line.is_part_of(other.multiplet)
  })
}

// Supposes that each line does as well as it could at any scale from `least` to `most`.
fn Stretch.could_reach(self, goal: Standing, least: F64, most: F64) -> Bool {
  var paired = Set<Size>(), matched = Set<Size>(), matched_strength = 0.0
  var peaks = Set<Size>(), lone_peaks = Set<Size>()
  for it in @pairings {
    strength = @lines[it.line].strength
    if @survey.peaks[it.peak].intensity / strength * @criteria.factor < least { continue }
    paired.add(it.line)
    if @least_scale(it.peak) > most * @criteria.factor { continue }
    if most.is_finite() and not @extremes(it.line).best.is_detectable(most, @criteria) { continue }
    if matched.add(it.line) { matched_strength += strength }
    peaks.add(it.peak)
    if not @has_twin(it.line) { lone_peaks.add(it.peak) }
  }

  // With no matched line, it takes two detectable peaks to have a fit at all.
  if peaks.is_empty() and @detectable_peaks() < 2 { return false }
  if goal is :contradicted { return true }

  var tally = Tally {
    peaks: peaks.size,
    lone_peaks: lone_peaks.size,
    absences: 0,
    matched_strength: matched_strength * slack,
    absent_strength: 0.0,
  }

  for at in @strong_lines(least) {
    if not tally.reaches(goal, @criteria) { break }
    if paired.has(at) or not @extremes(at).worst.is_detectable(least, @criteria) { continue }
    tally.absences += 1
    tally.absent_strength += @lines[at].strength
  }

  tally.reaches(goal, @criteria)
}

// No fit in the stretch reaches the goal at a higher scale than this returns, or at any if it's
// none.
pub fn Stretch.highest_scale(self, goal: Standing) -> F64? {
  needed = goal.least_peaks(@criteria)
  if @loads.size < needed { return none }

  // The scale is some peak's own, and it has to be high enough to agree with the needed peaks.
  scales = @loads.map((peak, _) => @least_scale(peak)).sorted_by(scale => scale)
  least = max(scales[0], scales[needed - 1] / @criteria.factor)
  if not @could_reach(goal, least, F64.infinity()) { return none }
  if not @is_worth_a_close_look() { return F64.infinity() }

  // Among thousands of peaks, one always gives a scale at which nothing would be missed.
  leading = @leading_peaks().map((peak, most) => (max(least, @least_scale(peak)), most))
  for (from, most) in leading.sorted_by(range => -range.1) {
    if from <= most and @could_reach(goal, from, most) { return most }
  }

  none
}

// Returns enough of the lines to give the same scales, and to tell whether they reach the goal at
// any up to `highest`. Undetectable ones matter only on the peaks of those that do.
pub fn Stretch.lines_that_matter(self, goal: Standing, highest: F64) -> List<Line> {
  var kept = Set.of(@strong_lines(highest))
  var peaks = Set.of(@leading_peaks().keys())
  for it in @pairings {
    // A molecule with no matched line may rest on any peak.
    if kept.has(it.line) or goal is :contradicted | :faint { peaks.add(it.peak) }
  }

  for it in @pairings {
    if peaks.has(it.peak) { kept.add(it.line) }
  }

  kept.keys().sorted().map(at => copy @lines[at])
}
