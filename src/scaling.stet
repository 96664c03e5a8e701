// Chooses the scale for a molecule's predicted intensities, at one velocity.
import ./catalog { Line }
import ./criteria { Criteria, leeway }
import ./doppler { Velocity }
import ./fit { Fit, Standing, Tally }
import ./placement { Pile }
import ./scatter
import ./survey { Survey }
import ./trial { Trial }

// The scales come from this many peaks, which are those of the most prominent lines. The limit on
// the scale goes by as many, and bound.stet relies on no other peak's having a say.
pub const scale_peaks = 3

fn leading(piles: [Pile]) -> [Pile] { piles.first_items(scale_peaks) }

// The median, or the lower of the middle two.
fn lower_median(scales: [F64]) -> F64 {
  require not scales.is_empty()

  scales.sorted_by(scale => scale)[(scales.size - 1) / 2]
}

fn median_first(scales: [F64]) -> List<F64> {
  if scales.is_empty() { return [] }
  var ordered: List<F64> = [lower_median(scales)]
  for scale in scales.sorted_by(it => it) { ordered.push_unique(scale) }
  ordered
}

// Returns the scales of the leading piles: the median, and then the others from the lowest. Other
// piles have no say, since a catalog has so many weak lines that some always fall on other
// molecules' peaks.
//
// For rule 3, a scale has to stay in this list when lines are added that are undetectable at it.
// Those are less prominent, so they can't push its pile out of the lead, and `Pile.scale` leaves
// them out of its sum.
pub fn usual_scales(trial: Trial) -> List<F64> {
  Trial { piles, placements, survey, criteria, .. } = trial
  median_first(leading(piles).filter_map(pile => pile.scale(placements, survey, criteria)))
}

// Returns the scales at which the same piles' peaks are shared by all their lines, apart from any
// that are usual ones too.
fn shared_scales(trial: Trial) -> List<F64> {
  usual = usual_scales(trial)
  shared = leading(trial.piles).map(pile => pile.shared_scale(trial.placements, trial.survey))
  median_first(shared).filter(scale => not usual.has(scale))
}

fn all_scales(trial: Trial) -> List<F64> { usual_scales(trial) + shared_scales(trial) }

// Whether the fit's peaks support its scale, which has to be at least half the leading ones'
// median. A lower one would excuse missing lines.
fn supports_scale(trial: Trial, fit: Fit) -> Bool {
  var placements = copy trial.placements
  for at, outcome in fit.outcomes {
    // The line may have passed over its nearest peak.
    if outcome.peak() is some(peak) { placements[at].peak = peak }
  }

  peaks = fit.supporting_peaks()
  piles = placement.piles_of(placements).filter(pile => peaks.has(pile.peak))
  scales = leading(piles).map(pile => pile.shared_scale(placements, trial.survey))
  fit.scale * leeway >= lower_median(scales) / 2.0
}

// Chooses among a trial's scales.
type Chooser {
  trial: read Trial,

  // For each fit that's been refused for straying, the velocity that its peaks give.
  own_velocities: List<Velocity> = [],
}

// Takes the first scale that leaves nothing wanting, or else the one that fits best, of those that
// reach `least`. A fit is refused if its peaks don't support its scale or its velocity.
fn Chooser.best_of(edit self, scales: [F64], least: Standing = :contradicted) -> Fit? {
  claim if result is some(fit) { fit.is_fair(@trial.lines, @trial.survey, @trial.criteria) }

  Trial { lines, survey, criteria, .. } = @trial
  var best: Fit? = none
  for scale in scales {
    fit = @trial.fit(scale)
    tally = fit.tally
    if not fit.has_evidence() or not tally.reaches(least, criteria) { continue }
    if not has_more_merit(fit, best, criteria) or not supports_scale(@trial, fit) { continue }
    if scatter.strayed_from(fit, lines, survey, criteria) is some(velocity) {
      @own_velocities.push_unique(velocity)
      continue
    }

    best = fit
    if tally.absences == 0 and tally.standing(criteria) is :acceptable { break }
  }

  best
}

fn has_more_merit(fit: Fit, other: Fit?, criteria: Criteria) -> Bool {
  fit.tally.merit(criteria) > (other else return true).tally.merit(criteria)
}

fn Chooser.best_fit(edit self) -> Fit? {
  claim if result is some(fit) { fit.is_fair(@trial.lines, @trial.survey, @trial.criteria) }

  usual = @best_of(usual_scales(@trial))
  @shared_fit(usual) else usual
}

// The rule on shared scales. A fit at one replaces the usual fit only if all of these hold:
// 1. A shared scale is called for, and this fit is the better one.
// 2. It would be called for at the velocity that the fit's peaks give, too.
// 3. The molecule isn't tentative there with a lower standing.
//
// Straying takes lines off their peaks, which can bring on a rejection or change a shared scale.
// The last two keep a molecule from getting further that way, so a rejected fit needn't meet them.
fn Chooser.shared_fit(edit self, usual: Fit?) -> Fit? {
  claim if result is some(fit) { fit.is_fair(@trial.lines, @trial.survey, @trial.criteria) }

  Trial { lines, survey, criteria, .. } = @trial
  least = try Standing.all.first_where(standing => calls_for_sharing(usual, standing, criteria))
  var scales = shared_scales(@trial)
  loop {
    shared = try @best_of(scales, least)
    if not has_more_merit(shared, usual, criteria) { return none }
    standing = shared.tally.standing(criteria)
    if standing is :contradicted { return shared }

    own = Trial(lines, survey, scatter.own_velocity(shared, lines, survey, criteria), criteria)
    var there = Chooser { trial: own }
    is_allowed = calls_for_sharing(there.best_of(usual_scales(own)), standing, criteria)
      and not there.is_tentative_below(standing)
    for velocity in there.own_velocities { @own_velocities.push_unique(velocity) }
    if is_allowed { return shared }

    @own_velocities.push_unique(own.velocity)
    scales.retain(scale => scale != shared.scale)
  }
}

// A shared scale is called for if the usual ones reject the molecule or don't match it, or if its
// standing would get the molecule accepted and they don't.
fn calls_for_sharing(usual: Fit?, shared: Standing, criteria: Criteria) -> Bool {
  match (usual else return true).tally.standing(criteria) {
    :contradicted => true
    :faint | :implausible | :plausible => shared is :acceptable
    :acceptable => false
  }
}

// Given that the usual scales call for sharing, says if the molecule is tentative below `standing`.
fn Chooser.is_tentative_below(edit self, standing: Standing) -> Bool {
  criteria = @trial.criteria
  if standing is not :acceptable {
    shared = @best_of(shared_scales(@trial), least: :faint) else return false
    return not shared.tally.reaches(standing, criteria)
  }

  // It's enough that a higher --max-absent would leave it tentative. Otherwise a lower one could
  // reject it here, and so free it to be accepted elsewhere (rule 11).
  tallies = all_scales(@trial).filter_map(scale => @best_of([scale])?.tally)
  for max_absent in criteria.max_absent..=100 {
    lenient = Criteria { ..criteria, max_absent }
    if tallies.any(it => it.reaches(:acceptable, lenient)) { return false }
    if tallies.any(it => not it.is_contradicted(lenient)) { return true }
  }

  false
}

// Returns none if no fit has any evidence, at a scale and a velocity that its peaks support.
pub fn fit_at(lines: [Line], survey: Survey, velocity: Velocity, criteria: Criteria) -> Fit? {
  claim if result is some(fit) { fit.is_fair(lines, survey, criteria) }

  trial = Trial(lines, survey, velocity, criteria)
  var chooser = Chooser { trial }
  chooser.best_fit()
}

// Returns the fit at this velocity. For any that's refused for straying, it adds the fit at the
// velocity that its peaks give, since the search could otherwise overlook those peaks. Refusing a
// fit is slow, so it returns nothing at once if no scale here has the merit of `to_beat`.
pub fn fits_around(
  lines: [Line],
  survey: Survey,
  velocity: Velocity,
  criteria: Criteria,
  to_beat: Tally?,
) -> List<Fit> {
  trial = Trial(lines, survey, velocity, criteria)
  if to_beat is some(tally) and not could_equal(trial, tally) { return [] }
  var chooser = Chooser { trial }, fits = List<Fit>()
  if chooser.best_fit() is some(fit) { fits.push(fit) }
  fits + chooser.own_velocities.filter_map(it => fit_at(lines, survey, it, criteria))
}

fn could_equal(trial: Trial, other: Tally) -> Bool {
  all_scales(trial).any(scale => {
    fit = trial.fit(scale)
    fit.tally.merit(trial.criteria) >= other.merit(trial.criteria) and fit.has_evidence()
  })
}

// Whether the lines reach the goal at a scale up to `highest` that their peaks support. They may
// still be refused there for straying.
pub fn reaches_at_some_scale(
  goal: Standing,
  highest: F64,
  lines: [Line],
  survey: Survey,
  velocity: Velocity,
  criteria: Criteria,
) -> Bool {
  trial = Trial(lines, survey, velocity, criteria)
  all_scales(trial).any(scale => {
    if scale > highest { return false }
    fit = trial.fit(scale)
    fit.tally.reaches(goal, criteria) and fit.has_evidence() and supports_scale(trial, fit)
  })
}
