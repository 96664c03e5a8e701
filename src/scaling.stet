// Chooses the scale for a molecule's predicted intensities, at one velocity.
import ./catalog { Line }
import ./criteria { Criteria, leeway }
import ./doppler { Velocity }
import ./fit { Fit, Standing, Tally }
import ./placement { Pile }
import ./scatter
import ./survey { Survey }
import ./trial { Trial }

// The scales come from this many peaks, which are those of the most prominent lines. The limit on
// the scale goes by as many, and bound.stet relies on no other peak's having a say.
pub const scale_peaks = 3

fn leading(piles: [Pile]) -> [Pile] { piles.first_items(scale_peaks) }

// The median, or the lower of the middle two.
fn lower_median(scales: [F64]) -> F64 {
  require not scales.is_empty()

  scales.sorted_by(scale => scale)[(scales.size - 1) / 2]
}

fn median_first(scales: [F64]) -> List<F64> {
  if scales.is_empty() { return [] }
  var ordered: List<F64> = [lower_median(scales)]
  for scale in scales.sorted_by(it => it) { ordered.push_unique(scale) }
  ordered
}

// Returns the scales of the leading piles: the median, and then the others from the lowest. Other
// piles have no say, since a catalog has so many weak lines that some always fall on other
// molecules' peaks.
//
// For rule 3, a scale has to stay in this list when lines are added that are undetectable at it.
// Those are less prominent, so they can't push its pile out of the lead, and `Pile.scale` leaves
// them out of its sum.
pub fn usual_scales(trial: Trial) -> List<F64> {
  Trial { piles, placements, survey, criteria, .. } = trial
  median_first(leading(piles).filter_map(pile => pile.scale(placements, survey, criteria)))
}

// Returns the scales at which the same piles' peaks are shared by all their lines, apart from any
// that are usual ones too.
fn shared_scales(trial: Trial) -> List<F64> {
  usual = usual_scales(trial)
  shared = leading(trial.piles).map(pile => pile.shared_scale(trial.placements, trial.survey))
  median_first(shared).filter(scale => not usual.has(scale))
}

// Whether the fit's peaks support its scale, which has to be at least half the leading ones'
// median. A lower one would excuse missing lines.
fn supports_scale(trial: Trial, fit: Fit) -> Bool {
  var placements = copy trial.placements
  for at, outcome in fit.outcomes {
    // The line may have passed over its nearest peak.
    if outcome.peak() is some(peak) { placements[at].peak = peak }
  }

  peaks = fit.supporting_peaks()
  piles = placement.piles_of(placements).filter(pile => peaks.has(pile.peak))
  scales = leading(piles).map(pile => pile.shared_scale(placements, trial.survey))
  fit.scale * leeway >= lower_median(scales) / 2.0
}

// Takes the first scale that leaves nothing wanting, or else the one that fits best, of those that
// reach `least`. A fit is refused if its peaks don't support its scale or its velocity. `instead`
// gets the velocities that they do support.
fn best_of(
  trial: Trial,
  scales: [F64],
  edit instead: List<Velocity>,
  least: Standing = :contradicted,
) -> Fit? {
  claim if result is some(fit) { fit.is_fair(trial.lines, trial.survey, trial.criteria) }

  var best: Fit? = none
  for scale in scales {
    fit = trial.fit(scale)
    tally = fit.tally
    if not fit.has_evidence() or not tally.reaches(least, trial.criteria) { continue }
    if best is some(so_far) and tally.merit(trial.criteria) <= so_far.tally.merit(trial.criteria) {
      continue
    }

    if not supports_scale(trial, fit) { continue }
    if scatter.strayed_from(fit, trial.lines, trial.survey, trial.criteria) is some(velocity) {
      instead.push_unique(velocity)
      continue
    }

    best = fit
    if tally.absences == 0 and tally.standing(trial.criteria) is :acceptable { break }
  }

  best
}

fn is_spared(best: Fit?, criteria: Criteria) -> Bool {
  best is some(fit) and not fit.tally.is_contradicted(criteria)
}

fn is_acceptable(best: Fit?, criteria: Criteria) -> Bool {
  best is some(fit) and fit.tally.standing(criteria) is :acceptable
}

// A shared scale is used if the usual ones would reject the molecule or not match it, or if it gets
// the molecule accepted and they don't.
fn best_fit(trial: Trial, edit instead: List<Velocity>) -> Fit? {
  claim if result is some(fit) { fit.is_fair(trial.lines, trial.survey, trial.criteria) }

  usual = best_of(trial, usual_scales(trial), edit instead)
  if is_acceptable(usual, trial.criteria) { return usual }
  least: Standing = if is_spared(usual, trial.criteria) { :acceptable } else { :contradicted }
  var scales = shared_scales(trial)
  loop {
    shared = best_of(trial, scales, edit instead, least) else return usual
    if usual is some(fit)
        and shared.tally.merit(trial.criteria) <= fit.tally.merit(trial.criteria) {
      return usual
    }

    if shared.tally.is_contradicted(trial.criteria) { return shared }

    // Straying takes lines off their peaks, which can bring on a rejection or change a shared
    // scale. A molecule that's spared at its peaks' own velocity mustn't get further that way.
    velocity = scatter.own_velocity(shared, trial.lines, trial.survey, trial.criteria)
    own = Trial(trial.lines, trial.survey, velocity, trial.criteria)
    if not holds_back(own, shared.tally.standing(trial.criteria), edit instead) { return shared }
    instead.push_unique(velocity)
    scales.retain(scale => scale != shared.scale)
  }
}

// Whether a molecule whose peaks give this velocity is barred from reaching `standing` at a shared
// scale. It is if it's spared here with a lower standing, or has no need of a shared scale.
fn holds_back(trial: Trial, standing: Standing, edit instead: List<Velocity>) -> Bool {
  usual = best_of(trial, usual_scales(trial), edit instead)
  if standing is :acceptable {
    return is_acceptable(usual, trial.criteria) or is_ever_tentative(trial, edit instead)
  }

  if is_spared(usual, trial.criteria) { return true }
  shared = best_of(trial, shared_scales(trial), edit instead, least: :faint) else return false
  not shared.tally.reaches(standing, trial.criteria)
}

// Whether the molecule is tentative here, or would be with a higher --max-absent. Otherwise a lower
// one could reject it here, and so free it to be accepted elsewhere.
fn is_ever_tentative(trial: Trial, edit instead: List<Velocity>) -> Bool {
  scales = usual_scales(trial) + shared_scales(trial)
  tallies = scales.filter_map(scale => best_of(trial, [scale], edit instead)?.tally)
  for max_absent in trial.criteria.max_absent..=100 {
    lenient = Criteria { ..trial.criteria, max_absent }
    if tallies.any(it => it.reaches(:acceptable, lenient)) { return false }
    if tallies.any(it => not it.is_contradicted(lenient)) { return true }
  }

  false
}

// Returns none if no fit has any evidence, at a scale and a velocity that its peaks support.
pub fn fit_at(lines: [Line], survey: Survey, velocity: Velocity, criteria: Criteria) -> Fit? {
  claim if result is some(fit) { fit.is_fair(lines, survey, criteria) }

  var instead = List<Velocity>()
  best_fit(Trial(lines, survey, velocity, criteria), edit instead)
}

// Returns the fit at this velocity. For any that's refused for straying, it adds the fit at the
// velocity that its peaks give, since the search could otherwise overlook those peaks. Refusing a
// fit is slow, so it returns nothing at once if no scale here has the merit of `to_beat`.
pub fn fits_around(
  lines: [Line],
  survey: Survey,
  velocity: Velocity,
  criteria: Criteria,
  to_beat: Tally?,
) -> List<Fit> {
  trial = Trial(lines, survey, velocity, criteria)
  if to_beat is some(tally) and not could_equal(trial, tally) { return [] }
  var instead = List<Velocity>(), fits = List<Fit>()
  if best_fit(trial, edit instead) is some(fit) { fits.push(fit) }
  fits + instead.filter_map(it => fit_at(lines, survey, it, criteria))
}

fn could_equal(trial: Trial, other: Tally) -> Bool {
  (usual_scales(trial) + shared_scales(trial)).any(scale => {
    fit = trial.fit(scale)
    fit.tally.merit(trial.criteria) >= other.merit(trial.criteria) and fit.has_evidence()
  })
}

// Whether the lines reach the goal at a scale up to `highest` that their peaks support. They may
// still be refused there for straying.
pub fn reaches_at_some_scale(
  goal: Standing,
  highest: F64,
  lines: [Line],
  survey: Survey,
  velocity: Velocity,
  criteria: Criteria,
) -> Bool {
  trial = Trial(lines, survey, velocity, criteria)
  (usual_scales(trial) + shared_scales(trial)).any(scale => {
    if scale > highest { return false }
    fit = trial.fit(scale)
    fit.tally.reaches(goal, criteria) and fit.has_evidence() and supports_scale(trial, fit)
  })
}
