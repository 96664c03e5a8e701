// Compares one molecule with the survey, at one velocity.
import ./blends
import ./catalog { Line }
import ./criteria { Criteria, leeway }
import ./doppler { Velocity }
import ./fairness { Setting, is_subset, judged_by, left_on, strength_of }
import ./placement { Pile, Placement }
import ./scatter
import ./survey { Peak, Survey }

// What became of a line. A case's number is the index of a peak.
pub type Outcome =
  | matched(Size)    // It's detectable, and on a peak of about the predicted intensity.
  | buried(Size)     // It's detectable, but something much stronger is there too.
  | too_weak(Size)   // It should have appeared, and the peak there is far too weak to be it.
  | absent           // It should have appeared, and there's no peak.
  | uncounted(Size)  // It would account for the peak, but isn't detectable, so it's no evidence.
  | too_faint        // It wouldn't stand out from the noise.
  | out_of_band

pub fn Outcome.assigned_peak(self) -> Size? {
  match self {
    :matched(peak) | :buried(peak) | :uncounted(peak) => peak
    :too_weak(_) | :absent | :too_faint | :out_of_band => none
  }
}

// The peak that the line was judged by, whether or not it was assigned there.
pub fn Outcome.peak(self) -> Size? {
  if self is :too_weak(peak) { peak } else { @assigned_peak() }
}

pub fn Outcome.counts_against(self) -> Bool { self is :absent | :too_weak(_) }

pub data Fit {
  velocity: Velocity,
  scale: F64,  // the predicted intensity of a line whose strength is 1
  outcomes: List<Outcome>,  // one for each line
  lone_peaks: Set<Size>,  // the matched peaks that aren't blends of this molecule's own lines
  faint_peaks: Set<Size>,  // if no line is matched or absent, the detectable peaks that it explains
  tally: Tally,
}

// The peak, if a line with this outcome has a say in the fit's scale and velocity.
pub fn Fit.supporting_peak(self, outcome: Outcome) -> Size? {
  peak = try outcome.assigned_peak()
  if outcome is :matched(_) or @faint_peaks.has(peak) { peak } else { none }
}

pub fn Fit.supporting_peaks(self) -> Set<Size> {
  Set.of(@outcomes.filter_map(outcome => @supporting_peak(outcome)))
}

pub fn Fit.assigned_peaks(self) -> Set<Size> {
  claim every peak: Size { result.has(peak) == fairness.has_line_on(peak, @outcomes) }

  Set.of(@outcomes.filter_map(outcome => outcome.assigned_peak()))
}

// Unlike the tally, this counts each component of a missing line.
pub fn Fit.absent_components(self) -> Size { @outcomes.count(outcome => outcome.counts_against()) }

// Whether there's anything to say for the molecule. One faint peak isn't enough.
fn Fit.has_evidence(self) -> Bool { @tally.peaks > 0 or @faint_peaks.size >= 2 }

pub data Tally {
  peaks: Size,  // distinct peaks with a matched line
  lone_peaks: Size,
  absences: Size,  // A line counts once, however many of its components are absent.
  matched_strength: F64,
  absent_strength: F64,
}

pub fn Tally.score(self) -> Int { @peaks - @absences }

pub fn Tally.absent_percent(self) -> F64 {
  if @absences == 0 { return 0.0 }
  100.0 * @absent_strength / (@matched_strength + @absent_strength)
}

pub fn Tally.is_contradicted(self, criteria: Criteria) -> Bool {
  @absences > 0 and @absent_percent() > F64(criteria.max_absent) * leeway
}

// Whether there's enough evidence for these lines to make another molecule's peak a blend. One peak
// isn't enough, since some velocity puts any line on any nearby peak.
pub fn Tally.is_plausible(self, criteria: Criteria) -> Bool {
  not @is_contradicted(criteria) and @peaks >= min(2, criteria.required_peaks)
}

// How far a fit gets by itself, before other molecules' lines are considered. Later is better.
pub type Standing =
  | contradicted
  | faint  // No line is matched or absent, but undetectable ones explain peaks.
  | implausible
  | plausible
  | acceptable

pub fn Standing.least_peaks(self, criteria: Criteria) -> Int {
  match self {
    :contradicted | :faint | :implausible => 1
    :plausible => min(2, criteria.required_peaks)
    :acceptable => criteria.required_peaks
  }
}

pub fn Tally.standing(self, criteria: Criteria) -> Standing {
  if @is_contradicted(criteria) { return :contradicted }
  if @peaks == 0 { return :faint }
  if not @is_plausible(criteria) { return :implausible }
  if @lone_peaks >= criteria.required_peaks { :acceptable } else { :plausible }
}

pub fn Tally.reaches(self, goal: Standing, criteria: Criteria) -> Bool {
  Int(@standing(criteria)) >= Int(goal)
}

// Of two fits of one molecule, the better has the greater merit.
pub fn Tally.merit(self, criteria: Criteria) -> (Int, Int, Int) {
  (Int(@standing(criteria)), @score(), @peaks)
}

// How a peak compares with what's predicted for lines of this total strength.
type Agreement = too_weak | agrees | too_strong

fn agreement(peak: Peak, strength: F64, scale: F64, criteria: Criteria) -> Agreement {
  own_scale = peak.intensity / strength
  factor = criteria.factor * leeway
  if own_scale * factor < scale { return :too_weak }
  if own_scale > scale * factor { :too_strong } else { :agrees }
}

// A molecule at one velocity, ready to be judged at any scale.
type Trial {
  lines: [Line],
  survey: read Survey,
  velocity: Velocity,
  criteria: Criteria,
  placements: List<Placement>,
  piles: List<Pile>,
}
  claim @placements.size == @lines.size
  claim every at in 0..@lines.size {
    @placements[at].describes(@lines[at], @survey, @velocity, @criteria)
  }

spec fn Trial.setting(self, scale: F64) -> Setting {
  Setting { survey: @survey, criteria: @criteria, velocity: @velocity, scale }
}

fn Trial.new(lines: [Line], survey: Survey, velocity: Velocity, criteria: Criteria) -> Trial {
  placements = lines.map(line => Placement(line, survey, velocity, criteria))
  Trial { lines, survey, velocity, criteria, piles: placement.piles_of(placements), placements }
}

fn Trial.outcome_on(self, peak: Size, strength: F64, scale: F64) -> Outcome {
  match agreement(@survey.peaks[peak], strength, scale, @criteria) {
    :too_weak => :too_weak(peak)
    :agrees => :matched(peak)
    :too_strong => :buried(peak)
  }
}

// Judges again each line whose peak is called too weak, by the total strength of such lines there.
fn Trial.weigh_together(self, outcomes: [Outcome], scale: F64) -> List<Outcome> {
  proved require outcomes.size == @lines.size

  claim result.size == outcomes.size
  claim every at in 0..outcomes.size {
    match outcomes[at] {
      :too_weak(peak) =>
        result[at] == :matched(peak) or result[at] == :buried(peak) or result[at] == outcomes[at]
      else => result[at] == outcomes[at]
    }
  }

  spec setting = @setting(scale)
  claim every at in 0..outcomes.size {
    if result[at] is :too_weak(peak) {
      setting.is_too_weak_for(peak, @lines, left_on(peak, outcomes))
        and setting.is_too_weak_for(peak, @lines, left_on(peak, result))
    }
  }

  claim if setting.overloads_no_peak(@lines, outcomes) { setting.overloads_no_peak(@lines, result) }

  var loads = Map<Size, F64>()
  for at, outcome in outcomes {
    invariant every peak: Size {
      identical(loads.get(peak) else 0.0, strength_of(@lines, left_on(peak, outcomes), at))
    }

    if outcome is :too_weak(peak) { loads.get_or_insert(peak, 0.0) += @lines[at].strength }
  }

  weighed = outcomes.map(outcome => {
    :too_weak(peak) = outcome else return outcome
    @outcome_on(peak, loads.get(peak) else panic("the line is part of its peak's load"), scale)
  })

  prove every at in 0..outcomes.size {
    if outcomes[at] is :too_weak(peak) {
      (weighed[at] == :too_weak(peak))
        == setting.is_too_weak_for(peak, @lines, left_on(peak, outcomes))
    }
  }

  prove every at in 0..outcomes.size {
    if weighed[at] is :too_weak(peak) {
      setting.is_too_weak_for(peak, @lines, left_on(peak, weighed))
    }
  } by {
    if weighed[at] is :too_weak(peak) {
      fairness.same_strength(@lines, left_on(peak, outcomes), left_on(peak, weighed), @lines.size)
    }
  }

  prove every at in 0..outcomes.size {
    if setting.overloads_no_peak(@lines, outcomes)
        and weighed[at] is :matched(peak) | :buried(peak) {
      not setting.is_too_weak_for(peak, @lines, judged_by(peak, weighed))
    }
  } by {
    if weighed[at] is :matched(peak) | :buried(peak) {
      // Either the peak already had a line, or it has just the ones that were weighed.
      setting.stays_too_weak(peak, @lines, judged_by(peak, weighed), judged_by(peak, outcomes))
      setting.stays_too_weak(peak, @lines, judged_by(peak, weighed), left_on(peak, outcomes))
    }
  }

  weighed
}

// Returns the most intense peak within tolerance that's enough for the line, other than `except`.
fn Trial.other_peak_for(self, line: Line, except: Size, scale: F64) -> Size? {
  claim match result {
    some(peak) => @setting(scale).is_strongest_other(peak, line, except)
    none => @setting(scale).has_no_other_peak(line, except)
  }

  tolerance = @criteria.tolerance
  (first, end) =
    @survey.peaks_in_reach(line.frequency, @velocity - tolerance, @velocity + tolerance)
  var strongest: Size? = none
  for at in first..end {
    invariant match strongest {
      none => every it in first..at { not @setting(scale).is_other_peak(it, line, except) }
      some(best) => @setting(scale).is_other_peak(best, line, except) and every it in first..at {
        if @setting(scale).is_other_peak(it, line, except) {
          @survey.peaks[it].intensity <= @survey.peaks[best].intensity
        }
      }
    }

    peak = @survey.peaks[at]
    if at == except or agreement(peak, line.strength, scale, @criteria) is :too_weak { continue }
    if strongest is some(other) and peak.intensity <= @survey.peaks[other].intensity { continue }
    strongest = at
  }

  strongest
}

// Picks the lines that are on the peak, and those that want to move there.
spec fn bidding_for(peak: Size, outcomes: [Outcome], wanted: [Size?]) -> [Bool] {
  range_list(0, min(outcomes.size, wanted.size))
    .map(at => outcomes[at].peak() == peak or wanted[at] == peak)
}

// A weak peak that happens to be nearer mustn't hide a line's own. So such a line moves to another,
// if that's enough for all that would move there and all that are nearest to it. A line that moves
// has yet to be weighed.
fn Trial.after_moves(self, outcomes: [Outcome], scale: F64) -> List<Outcome> {
  spec setting = @setting(scale)
  proved require outcomes.size == @lines.size and setting.overloads_no_peak(@lines, outcomes)
  proved require every at in 0..@lines.size {
    setting.allows(outcomes[at], @lines[at]) and outcomes[at] is not :uncounted(_)
  }

  claim result.size == @lines.size and setting.overloads_no_peak(@lines, result)
  claim every at in 0..@lines.size {
    setting.allows(result[at], @lines[at]) and result[at] is not :uncounted(_)
  }

  claim every at in 0..@lines.size {
    if result[at] is :too_weak(peak)
        and setting.is_too_weak_for(peak, @lines, left_on(peak, result)) {
      setting.has_nowhere_to_go(@lines[at], peak, @lines)
    }
  }

  if not outcomes.any(it => it is :too_weak(_)) { return copy outcomes }
  wanted = List.filled_by(outcomes.size, at => {
    :too_weak(nearest) = outcomes[at] else return none
    @other_peak_for(@lines[at], nearest, scale)
  })

  var loads = Map<Size, F64>()
  for at, line in @lines {
    invariant every peak: Size {
      identical(
        loads.get(peak) else 0.0,
        strength_of(@lines, bidding_for(peak, outcomes, wanted), at),
      )
    }

    if outcomes[at].peak() is some(peak) { loads.get_or_insert(peak, 0.0) += line.strength }
    if wanted[at] is some(peak) { loads.get_or_insert(peak, 0.0) += line.strength }
  }

  moved = List.filled_by(outcomes.size, at => {
    peak = wanted[at] else return outcomes[at]
    load = loads.get(peak) else panic("the line is part of the load on the peak that it wants")
    if @outcome_on(peak, load, scale) is :too_weak(_) { outcomes[at] } else { :too_weak(peak) }
  })

  prove every at in 0..@lines.size {
    if wanted[at] is some(peak)
        and not setting.is_too_weak_for(peak, @lines, bidding_for(peak, outcomes, wanted)) {
      moved[at] == :too_weak(peak)
    } else {
      moved[at] == outcomes[at]
    }
  }

  prove every at in 0..@lines.size {
    if moved[at] is :matched(peak) | :buried(peak) {
      not setting.is_too_weak_for(peak, @lines, judged_by(peak, moved))
    }
  } by {
    if moved[at] is :matched(peak) | :buried(peak) {
      spec here = judged_by(peak, moved)
      spec bidding = bidding_for(peak, outcomes, wanted)
      prove here[at] and outcomes[at] == moved[at]
      if setting.is_too_weak_for(peak, @lines, bidding) {
        // No line moved there.
        prove is_subset(here, judged_by(peak, outcomes))
        setting.stays_too_weak(peak, @lines, here, judged_by(peak, outcomes))
      } else {
        prove is_subset(here, bidding)

        // The peak is enough for all that bid, and so for those that ended up on it.
        setting.stays_too_weak(peak, @lines, here, bidding)
      }
    }
  }

  prove every at in 0..@lines.size {
    if moved[at] is :too_weak(peak)
        and setting.is_too_weak_for(peak, @lines, left_on(peak, moved)) {
      setting.has_nowhere_to_go(@lines[at], peak, @lines)
    }
  } by {
    if wanted[at] is some(other) {
      spec bidding = bidding_for(other, outcomes, wanted)
      if setting.is_too_weak_for(other, @lines, bidding) {
        prove bidding[at] and is_subset(bidding, setting.within_reach(other, @lines))

        // The line stayed, and all that bid for the other peak are within reach of it.
        setting.stays_too_weak(other, @lines, bidding, setting.within_reach(other, @lines))
      } else {
        // The line moved, so its peak is enough.
        prove left_on(other, moved)[at] and is_subset(left_on(other, moved), bidding)
      }
    }
  }

  moved
}

// Judges the detectable lines, as if there were no others.
fn Trial.detectable_outcomes(self, scale: F64) -> List<Outcome> {
  claim @setting(scale).judges_fairly(@lines, result)
  claim @setting(scale).overloads_no_peak(@lines, result)
  claim every at in 0..@lines.size { result[at] is not :uncounted(_) }

  // A peak is taken to be too weak for its lines until they've been weighed.
  unweighed = @placements.map(line => {
    if line.signal.noise is none { return Outcome.out_of_band }
    if not line.signal.is_detectable(scale, @criteria) { return :too_faint }
    if line.peak is some(peak) { :too_weak(peak) } else { :absent }
  })

  moved = @after_moves(@weigh_together(unweighed, scale), scale)

  // This weighs the lines that moved, and a peak may now be enough for those that stayed on it.
  @weigh_together(moved, scale)
}

// Returns the undetectable lines that could account for their peaks. One that's enough, and is
// twice as strong as the rest, takes its peak alone. Lines that are more alike are a real blend.
fn Trial.faint_matches(self, scale: F64) -> Set<Size> {
  var matches = Set<Size>()
  for pile in @piles {
    peak = @survey.peaks[pile.peak]
    faint = pile.lines.filter(at => {
      not @placements[at].signal.is_detectable(scale, @criteria)
        and agreement(peak, @lines[at].strength, scale, @criteria) is not :too_weak
    })

    strongest = faint.max_by(at => @lines[at].strength) else continue
    total = faint.sum(at => F64(@lines[at].strength))
    top = @lines[strongest].strength
    if top * leeway >= 2.0 * (total - top) and agreement(peak, top, scale, @criteria) is :agrees {
      matches.add(strongest)
    } else if agreement(peak, total, scale, @criteria) is not :too_strong {
      matches.extend(faint)
    }
  }

  matches
}

// An undetectable line can take only a peak that the detectable ones left. It doesn't count for its
// molecule, since its absence wouldn't have counted against it.
fn Trial.outcomes(self, scale: F64) -> List<Outcome> {
  claim @setting(scale).judges_fairly(@lines, result)
  claim @setting(scale).overloads_no_peak(@lines, result)
  claim @setting(scale).keeps_faint_lines_apart(@lines, result)

  judged = @detectable_outcomes(scale)
  taken = Set.of(judged.filter_map(outcome => outcome.assigned_peak()))
  faint = @faint_matches(scale)
  outcomes = List.filled_by(judged.size, at => {
    peak = @placements[at].peak else return judged[at]
    is_free = judged[at] is :too_faint | :out_of_band and not taken.has(peak)
    if is_free and faint.has(at) { :uncounted(peak) } else { judged[at] }
  })

  // Assigning undetectable lines leaves the load on each peak as it was.
  prove every peak: Size {
    identical(
      strength_of(@lines, left_on(peak, judged), @lines.size),
      strength_of(@lines, left_on(peak, outcomes), @lines.size),
    )
      and identical(
        strength_of(@lines, judged_by(peak, judged), @lines.size),
        strength_of(@lines, judged_by(peak, outcomes), @lines.size),
      )
  } by {
    fairness.same_strength(@lines, left_on(peak, judged), left_on(peak, outcomes), @lines.size)
    fairness.same_strength(@lines, judged_by(peak, judged), judged_by(peak, outcomes), @lines.size)
  }

  outcomes
}

pub fn is_detectable_peak(peak: Peak, survey: Survey, criteria: Criteria) -> Bool {
  survey.noise_at(peak.frequency) is some(noise)
    and peak.intensity / criteria.sigma * leeway >= noise
}

// Returns the peaks that are themselves detectable, and that their lines account for together. One
// of those may be detectable, and buried by the rest.
fn Trial.explained_peaks(self, outcomes: [Outcome], scale: F64) -> Set<Size> {
  var peaks = Set<Size>()
  for pile in @piles {
    peak = @survey.peaks[pile.peak]
    if is_detectable_peak(peak, @survey, @criteria)
        and agreement(peak, pile.strength(@placements), scale, @criteria) is not :too_strong
        and pile.lines.any(at => outcomes[at].assigned_peak() == pile.peak) {
      peaks.add(pile.peak)
    }
  }

  peaks
}

fn Trial.fit(self, scale: F64) -> Fit {
  claim result.is_fair(@lines, @survey, @criteria)

  outcomes = @outcomes(scale)
  lone_peaks = blends.lone_peaks_of(@lines, outcomes, @survey, @criteria)
  tally = tally_of(@lines, outcomes, lone_peaks.size)
  is_faint = tally.peaks == 0 and tally.absences == 0
  faint_peaks = if is_faint { @explained_peaks(outcomes, scale) } else { Set<Size>() }
  Fit { velocity: @velocity, scale, outcomes, lone_peaks, faint_peaks, tally }
}

// Whether the fit's peaks support its scale. A lower one would excuse missing lines.
fn Trial.supports_scale(self, fit: Fit) -> Bool {
  var placements = copy @placements
  for at, outcome in fit.outcomes {
    // The line may have passed over its nearest peak.
    if outcome.peak() is some(peak) { placements[at].peak = peak }
  }

  peaks = fit.supporting_peaks()
  piles = placement.piles_of(placements).filter(pile => peaks.has(pile.peak))
  fit.scale * leeway >= placement.scale_limit(piles, placements, @survey)
}

fn tally_of(lines: [Line], outcomes: [Outcome], lone_peaks: Size) -> Tally {
  proved require outcomes.size == lines.size

  claim fairness.adds_up(result, lines, outcomes) and result.lone_peaks == lone_peaks

  var peaks = Set<Size>(), matched_strength = 0.0, absent_strength = 0.0
  var absences: Size = 0, absent_multiplets = Set<Size>()
  for at, outcome in outcomes {
    invariant every peak: Size { peaks.has(peak) == outcomes[..at].has(:matched(peak)) }
    invariant peaks.size == fairness.distinct_peaks(outcomes, at)
    invariant every multiplet: Size {
      absent_multiplets.has(multiplet) == any done in 0..at {
        fairness.is_absent(outcomes[done]) and lines[done].multiplet == multiplet
      }
    }

    invariant identical(matched_strength, fairness.matched_strength(lines, outcomes, at))
    invariant identical(absent_strength, fairness.absent_strength(lines, outcomes, at))

    if outcome is :matched(peak) {
      peaks.add(peak)
      matched_strength += lines[at].strength
    } else if outcome.counts_against() {
      absent_strength += lines[at].strength
      if lines[at].multiplet is some(multiplet) and not absent_multiplets.add(multiplet) {
        continue
      }

      absences += 1
    }
  }

  Tally { peaks: peaks.size, lone_peaks, absences, matched_strength, absent_strength }
}

pub spec fn Fit.is_fair(self, lines: [Line], survey: Survey, criteria: Criteria) -> Bool {
  opaque
  setting = Setting { survey, criteria, velocity: @velocity, scale: @scale }
  setting.judges_fairly(lines, @outcomes)
    and setting.overloads_no_peak(lines, @outcomes)
    and setting.keeps_faint_lines_apart(lines, @outcomes)
    and fairness.adds_up(@tally, lines, @outcomes)
    and fairness.are_lone_peaks(@lone_peaks, lines, @outcomes, survey, criteria)
    and @tally.lone_peaks == @lone_peaks.size
}

// What would become of the lines at any velocity and scale, whether or not their peaks support it.
pub fn outcomes_at(
  lines: [Line],
  survey: Survey,
  velocity: Velocity,
  scale: F64,
  criteria: Criteria,
) -> List<Outcome> {
  Trial(lines, survey, velocity, criteria).outcomes(scale)
}

fn Trial.usual_scales(self) -> List<F64> {
  placement.usual_scales(@piles, @placements, @survey, @criteria)
}

// The shared scales that aren't among the usual ones.
fn Trial.shared_scales(self) -> List<F64> {
  usual = @usual_scales()
  placement.shared_scales(@piles, @placements, @survey).filter(scale => not usual.has(scale))
}

// Takes the first scale that leaves nothing wanting, or else the one that fits best, of those that
// reach `least`. A fit is refused if its peaks don't support its scale or its velocity. `instead`
// gets the velocities that they do support.
fn Trial.best_of(
  self,
  scales: [F64],
  edit instead: List<Velocity>,
  least: Standing = :contradicted,
) -> Fit? {
  claim if result is some(fit) { fit.is_fair(@lines, @survey, @criteria) }

  var best: Fit? = none
  for scale in scales {
    fit = @fit(scale)
    tally = fit.tally
    if not fit.has_evidence() or not tally.reaches(least, @criteria) { continue }
    if best is some(so_far) and tally.merit(@criteria) <= so_far.tally.merit(@criteria) { continue }
    if not @supports_scale(fit) { continue }
    if scatter.strayed_from(fit, @lines, @survey, @criteria) is some(velocity) {
      instead.push_unique(velocity)
      continue
    }

    best = fit
    if tally.absences == 0 and tally.standing(@criteria) is :acceptable { break }
  }

  best
}

fn is_spared(best: Fit?, criteria: Criteria) -> Bool {
  best is some(fit) and not fit.tally.is_contradicted(criteria)
}

fn is_acceptable(best: Fit?, criteria: Criteria) -> Bool {
  best is some(fit) and fit.tally.standing(criteria) is :acceptable
}

// A shared scale is used if the usual ones would reject the molecule or not match it, or if it gets
// the molecule accepted and they don't.
fn Trial.best_fit(self, edit instead: List<Velocity>) -> Fit? {
  claim if result is some(fit) { fit.is_fair(@lines, @survey, @criteria) }

  usual = @best_of(@usual_scales(), edit instead)
  if is_acceptable(usual, @criteria) { return usual }
  least: Standing = if is_spared(usual, @criteria) { :acceptable } else { :contradicted }
  var scales = @shared_scales()
  loop {
    shared = @best_of(scales, edit instead, least) else return usual
    if usual is some(fit) and shared.tally.merit(@criteria) <= fit.tally.merit(@criteria) {
      return usual
    }

    if shared.tally.is_contradicted(@criteria) { return shared }

    // Straying takes lines off their peaks, which can bring on a rejection or change a shared
    // scale. A molecule that's spared at its peaks' own velocity mustn't get further that way.
    velocity = scatter.own_velocity(shared, @lines, @survey, @criteria)
    own = Trial(@lines, @survey, velocity, @criteria)
    if not own.holds_back(shared.tally.standing(@criteria), edit instead) { return shared }
    instead.push_unique(velocity)
    scales.retain(scale => scale != shared.scale)
  }
}

// Whether a molecule whose peaks give this velocity is barred from reaching `standing` at a shared
// scale. It is if it's spared here with a lower standing, or has no need of a shared scale.
fn Trial.holds_back(self, standing: Standing, edit instead: List<Velocity>) -> Bool {
  usual = @best_of(@usual_scales(), edit instead)
  if standing is :acceptable {
    return is_acceptable(usual, @criteria) or @is_ever_tentative(edit instead)
  }

  if is_spared(usual, @criteria) { return true }
  shared = @best_of(@shared_scales(), edit instead, least: :faint) else return false
  not shared.tally.reaches(standing, @criteria)
}

// Whether the molecule is tentative here, or would be with a higher --max-absent. Otherwise a lower
// one could reject it here, and so free it to be accepted elsewhere.
fn Trial.is_ever_tentative(self, edit instead: List<Velocity>) -> Bool {
  scales = @usual_scales() + @shared_scales()
  tallies = scales.filter_map(scale => @best_of([scale], edit instead)?.tally)
  for max_absent in @criteria.max_absent..=100 {
    lenient = Criteria { ..@criteria, max_absent }
    if tallies.any(it => it.reaches(:acceptable, lenient)) { return false }
    if tallies.any(it => not it.is_contradicted(lenient)) { return true }
  }

  false
}

// Returns none if no fit has any evidence, at a scale and a velocity that its peaks support.
pub fn fit_at(lines: [Line], survey: Survey, velocity: Velocity, criteria: Criteria) -> Fit? {
  claim if result is some(fit) { fit.is_fair(lines, survey, criteria) }

  var instead = List<Velocity>()
  Trial(lines, survey, velocity, criteria).best_fit(edit instead)
}

// Returns the fit at this velocity. For any that's refused for straying, it adds the fit at the
// velocity that its peaks give, since the search could otherwise overlook those peaks. Refusing a
// fit is slow, so it returns nothing at once if no scale here has the merit of `to_beat`.
pub fn fits_around(
  lines: [Line],
  survey: Survey,
  velocity: Velocity,
  criteria: Criteria,
  to_beat: Tally?,
) -> List<Fit> {
  trial = Trial(lines, survey, velocity, criteria)
  if to_beat is some(tally) and not trial.could_equal(tally) { return [] }
  var instead = List<Velocity>(), fits = List<Fit>()
  if trial.best_fit(edit instead) is some(fit) { fits.push(fit) }
  fits + instead.filter_map(it => fit_at(lines, survey, it, criteria))
}

fn Trial.could_equal(self, other: Tally) -> Bool {
  (@usual_scales() + @shared_scales()).any(scale => {
    fit = @fit(scale)
    fit.tally.merit(@criteria) >= other.merit(@criteria) and fit.has_evidence()
  })
}

// Whether the lines reach the goal at a scale up to `highest` that their peaks support. They may
// still be refused there for straying.
pub fn reaches_at_some_scale(
  goal: Standing,
  highest: F64,
  lines: [Line],
  survey: Survey,
  velocity: Velocity,
  criteria: Criteria,
) -> Bool {
  trial = Trial(lines, survey, velocity, criteria)
  (trial.usual_scales() + trial.shared_scales()).any(scale => {
    if scale > highest { return false }
    fit = trial.fit(scale)
    fit.tally.reaches(goal, criteria) and fit.has_evidence() and trial.supports_scale(fit)
  })
}
