// Compares one molecule with the survey, at one velocity.
import ./catalog { Line }
import ./criteria { Criteria }
import ./doppler { Velocity }
import ./survey { Survey }

// What became of a line. A case's number is the index of a peak.
pub type Outcome =
  | matched(Size)   // It's on a peak of about the predicted intensity.
  | buried(Size)    // It's detectable, but something much stronger is there too.
  | too_weak(Size)  // It should have appeared, and the peak there is far too weak to be it.
  | absent          // It should have appeared, and there's no peak.
  | too_faint       // It wouldn't stand out from the noise.
  | out_of_band

pub fn Outcome.assigned_peak(self) -> Size? {
  match self {
    :matched(peak) | :buried(peak) => peak
    :too_weak(_) | :absent | :too_faint | :out_of_band => none
  }
}

// The peak that the line was judged by, whether or not it was assigned there.
pub fn Outcome.peak(self) -> Size? {
  if self is :too_weak(peak) { peak } else { @assigned_peak() }
}

pub fn Outcome.counts_against(self) -> Bool { self is :absent | :too_weak(_) }

pub data Fit {
  velocity: Velocity,
  scale: F64,               // the predicted intensity of a line whose strength is 1
  outcomes: List<Outcome>,  // one for each line
  tally: Tally,
}

pub data Tally {
  peaks: Size,       // distinct peaks with a matched line
  lone_peaks: Size,  // those that have no second matched line of this molecule
  absences: Size,
  matched_strength: F64,
  absent_strength: F64,
}

pub fn Tally.score(self) -> Int { @peaks - @absences }

pub fn Tally.absent_percent(self) -> F64 {
  100.0 * @absent_strength / (@matched_strength + @absent_strength)
}

// The slack keeps rounding from rejecting a molecule that's exactly at the limit.
pub fn Tally.is_contradicted(self, criteria: Criteria) -> Bool {
  @absences > 0 and @absent_percent() > F64(criteria.max_absent) * (1.0 + 1e-9)
}

// Whether there's enough evidence for these lines to make another molecule's peak a blend. One peak
// isn't enough, since some velocity puts any line on any nearby peak.
pub fn Tally.is_plausible(self, criteria: Criteria) -> Bool {
  not @is_contradicted(criteria) and @peaks >= min(2, criteria.required_peaks)
}

// How far a fit gets by itself, before other molecules' lines are considered. Later is better.
pub type Standing = implausible | plausible | acceptable

pub fn Tally.standing(self, criteria: Criteria) -> Standing {
  if not @is_plausible(criteria) { return :implausible }
  if @lone_peaks >= criteria.required_peaks { :acceptable } else { :plausible }
}

// Of two fits of one molecule, the better has the greater merit.
pub fn Tally.merit(self, criteria: Criteria) -> (Int, Int, Int) {
  (Int(@standing(criteria)), @score(), @peaks)
}

// The lines of the molecule that fall on one peak.
data Pile { total_strength: F64, top_strength: F64, intensity: F64 }

// The scale at which the pile would be exactly as intense as its peak.
fn Pile.scale(self) -> F64 { @intensity / @total_strength }

fn piles_by_peak(lines: [Line], landings: [Size?], survey: Survey) -> Map<Size, Pile> {
  var piles = Map<Size, Pile>()
  for at, line in lines {
    peak = landings[at] else continue
    empty = Pile { total_strength: 0.0, top_strength: 0.0, intensity: survey.peaks[peak].intensity }
    edit pile = piles.get_or_insert(peak, empty)
    pile.total_strength += line.strength
    pile.top_strength = max(pile.top_strength, line.strength)
  }

  piles
}

// Returns the median and the lowest of the three strongest piles' scales. Weaker piles have no say,
// since a catalog has so many weak lines that some always fall on other molecules' peaks.
fn trial_scales(piles: Map<Size, Pile>) -> (F64, F64)? {
  by_strength = piles.values().sorted_by(pile => -pile.total_strength)
  scales = by_strength.first_items(3).map(pile => pile.scale()).sorted_by(scale => scale)
  lowest = try scales.first()
  (scales[(scales.size - 1) / 2], lowest)
}

// `noise` is none outside the bands, and `landing` is the peak that the line falls on, if any.
fn outcome_of(
  line: Line,
  scale: F64,
  noise: F64?,
  landing: (Size, Pile)?,
  criteria: Criteria,
) -> Outcome {
  is_detectable = noise is some(level) and scale * line.strength / criteria.sigma >= level
  if landing is some((peak, pile)) {
    if pile.scale() * criteria.factor < scale {
      if is_detectable { return :too_weak(peak) }
    } else if pile.scale() > scale * criteria.factor {
      if is_detectable { return :buried(peak) }
    } else if is_detectable or line.strength * criteria.factor >= pile.top_strength {
      return :matched(peak)
    }
  }

  if is_detectable { :absent } else if noise is none { :out_of_band } else { :too_faint }
}

fn tally_of(lines: [Line], outcomes: [Outcome]) -> Tally {
  claim result.absences == outcomes.count(outcome => outcome.counts_against())

  var lines_by_peak = Map<Size, Int>(), matched_strength = 0.0, absent_strength = 0.0
  for at, outcome in outcomes {
    if outcome is :matched(peak) {
      lines_by_peak.increment(peak)
      matched_strength += lines[at].strength
    } else if outcome.counts_against() {
      absent_strength += lines[at].strength
    }
  }

  Tally {
    peaks: lines_by_peak.size,
    lone_peaks: lines_by_peak.count((_, count) => count == 1),
    absences: outcomes.count(outcome => outcome.counts_against()),
    matched_strength,
    absent_strength,
  }
}

// Some band covers the shifted line, and the line is predicted at sigma times that band's noise.
spec fn should_appear(line: Line, fit: Fit, survey: Survey, criteria: Criteria) -> Bool {
  frequency = doppler.shifted(line.frequency, fit.velocity)
  any band in survey.bands {
    band.low <= frequency <= band.high and fit.scale * line.strength / criteria.sigma >= band.noise
  }
}

// Rules 1, 3 and 4 of NOTES.md. An assigned line is within tolerance of the fit's velocity, and any
// other counts against the molecule exactly if it should have appeared.
pub spec fn Fit.is_fair(self, lines: [Line], survey: Survey, criteria: Criteria) -> Bool {
  @outcomes.size == lines.size
    and @tally.absences == @outcomes.count(outcome => outcome.counts_against())
    and every at in 0..lines.size {
      match @outcomes[at] {
        :matched(peak) | :buried(peak) =>
          survey.is_near(peak, lines[at].frequency, @velocity, criteria.tolerance)
        :absent | :too_weak(_) => should_appear(lines[at], self, survey, criteria)
        :too_faint | :out_of_band => not should_appear(lines[at], self, survey, criteria)
      }
    }
}

// Returns none if no line falls on a peak.
pub fn fit_at(lines: [Line], survey: Survey, velocity: Velocity, criteria: Criteria) -> Fit? {
  claim if result is some(fit) { fit.is_fair(lines, survey, criteria) }

  landings = lines.map(line => survey.peak_under(line.frequency, velocity, criteria.tolerance))
  piles = piles_by_peak(lines, landings, survey)
  (median, lowest) = try trial_scales(piles)

  // Hidden blends only ever make peaks stronger. So before a line is called absent, the molecule
  // gets a second chance at the lowest scale.
  fit = fit_with_scale(lines, survey, velocity, criteria, landings, piles, median)
  if fit.tally.absences == 0 or lowest == median { return fit }
  fainter = fit_with_scale(lines, survey, velocity, criteria, landings, piles, lowest)
  if fainter.tally.merit(criteria) > fit.tally.merit(criteria) { fainter } else { fit }
}

fn fit_with_scale(
  lines: [Line],
  survey: Survey,
  velocity: Velocity,
  criteria: Criteria,
  landings: [Size?],
  piles: Map<Size, Pile>,
  scale: F64,
) -> Fit {
  proved require landings.size == lines.size
  proved require every at in 0..lines.size {
    if landings[at] is some(peak) {
      survey.is_near(peak, lines[at].frequency, velocity, criteria.tolerance)
    }
  }

  claim result.is_fair(lines, survey, criteria)

  outcomes = List.filled_by(lines.size, at => {
    line = lines[at]
    noise = survey.noise_at(doppler.shifted(line.frequency, velocity))
    landing =
      landings[at].map(peak => (peak, piles.get(peak) else panic("each landing has a pile")))
    outcome = outcome_of(line, scale, noise, landing, criteria)
    :too_weak(nearest) = outcome else return outcome

    // A weak peak that happens to be nearer mustn't hide the line's own.
    strongest = survey.strongest_peak_under(line.frequency, velocity, criteria.tolerance)
      else panic("the nearest peak is within tolerance")
    if strongest == nearest { return outcome }
    alone = Pile {
      total_strength: line.strength,
      top_strength: line.strength,
      intensity: survey.peaks[strongest].intensity,
    }

    outcome_of(line, scale, noise, (strongest, alone), criteria)
  })

  Fit { velocity, scale, tally: tally_of(lines, outcomes), outcomes }
}
