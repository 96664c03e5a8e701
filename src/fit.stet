// What became of a molecule's lines at one velocity and scale, and how well it stands there.
import ./catalog { Line }
import ./criteria { Criteria, leeway }
import ./doppler { Velocity }
import ./fairness { Setting }
import ./survey { Survey }

// What became of a line. A case's number is the index of a peak.
pub type Outcome =
  | matched(Size)    // It's detectable, and on a peak of about the predicted intensity.
  | buried(Size)     // It's detectable, but something much stronger is there too.
  | too_weak(Size)   // It should have appeared, and the peak there is far too weak to be it.
  | absent           // It should have appeared, and there's no peak.
  | uncounted(Size)  // It would account for the peak, but isn't detectable, so it's no evidence.
  | too_faint        // It wouldn't stand out from the noise.
  | out_of_band

pub fn Outcome.assigned_peak(self) -> Size? {
  match self {
    :matched(peak) | :buried(peak) | :uncounted(peak) => peak
    :too_weak(_) | :absent | :too_faint | :out_of_band => none
  }
}

// The peak that the line was judged by, whether or not it was assigned there.
pub fn Outcome.peak(self) -> Size? {
  if self is :too_weak(peak) { peak } else { @assigned_peak() }
}

pub fn Outcome.counts_against(self) -> Bool { self is :absent | :too_weak(_) }

pub data Fit {
  velocity: Velocity,
  scale: F64,  // the predicted intensity of a line whose strength is 1
  outcomes: List<Outcome>,  // one for each line
  lone_peaks: Set<Size>,  // the matched peaks that aren't blends of this molecule's own lines
  faint_peaks: Set<Size>,  // if no line is matched or absent, the detectable peaks that it explains
  tally: Tally,
}

// The peak, if a line with this outcome has a say in the fit's scale and velocity.
pub fn Fit.supporting_peak(self, outcome: Outcome) -> Size? {
  peak = try outcome.assigned_peak()
  if outcome is :matched(_) or @faint_peaks.has(peak) { peak } else { none }
}

pub fn Fit.supporting_peaks(self) -> Set<Size> {
  Set.of(@outcomes.filter_map(outcome => @supporting_peak(outcome)))
}

pub fn Fit.assigned_peaks(self) -> Set<Size> {
  claim every peak: Size { result.has(peak) == fairness.has_line_on(peak, @outcomes) }

  Set.of(@outcomes.filter_map(outcome => outcome.assigned_peak()))
}

// Unlike the tally, this counts each component of a missing line.
pub fn Fit.absent_components(self) -> Size { @outcomes.count(outcome => outcome.counts_against()) }

// Whether there's anything to say for the molecule. One faint peak isn't enough.
pub fn Fit.has_evidence(self) -> Bool { @tally.peaks > 0 or @faint_peaks.size >= 2 }

pub spec fn Fit.is_fair(self, lines: [Line], survey: Survey, criteria: Criteria) -> Bool {
  opaque
  setting = Setting { survey, criteria, velocity: @velocity, scale: @scale }
  setting.judges_fairly(lines, @outcomes)
    and setting.overloads_no_peak(lines, @outcomes)
    and setting.keeps_faint_lines_apart(lines, @outcomes)
    and fairness.adds_up(@tally, lines, @outcomes)
    and fairness.are_lone_peaks(@lone_peaks, lines, @outcomes, survey, criteria)
    and @tally.lone_peaks == @lone_peaks.size
}

pub data Tally {
  peaks: Size,  // distinct peaks with a matched line
  lone_peaks: Size,
  absences: Size,  // A line counts once, however many of its components are absent.
  matched_strength: F64,
  absent_strength: F64,
}

pub fn tally_of(lines: [Line], outcomes: [Outcome], lone_peaks: Size) -> Tally {
  proved require outcomes.size == lines.size

  claim fairness.adds_up(result, lines, outcomes) and result.lone_peaks == lone_peaks

  var peaks = Set<Size>(), matched_strength = 0.0, absent_strength = 0.0
  var absences: Size = 0, absent_multiplets = Set<Size>()
  for at, outcome in outcomes {
    invariant every peak: Size { peaks.has(peak) == outcomes[..at].has(:matched(peak)) }
    invariant peaks.size == fairness.distinct_peaks(outcomes, at)
    invariant every multiplet: Size {
      absent_multiplets.has(multiplet) == any done in 0..at {
        fairness.is_absent(outcomes[done]) and lines[done].multiplet == multiplet
      }
    }

    invariant identical(matched_strength, fairness.matched_strength(lines, outcomes, at))
    invariant identical(absent_strength, fairness.absent_strength(lines, outcomes, at))

    if outcome is :matched(peak) {
      peaks.add(peak)
      matched_strength += lines[at].strength
    } else if outcome.counts_against() {
      absent_strength += lines[at].strength
      if lines[at].multiplet is some(multiplet) and not absent_multiplets.add(multiplet) {
        continue
      }

      absences += 1
    }
  }

  Tally { peaks: peaks.size, lone_peaks, absences, matched_strength, absent_strength }
}

pub fn Tally.score(self) -> Int { @peaks - @absences }

pub fn Tally.absent_percent(self) -> F64 {
  if @absences == 0 { return 0.0 }
  100.0 * @absent_strength / (@matched_strength + @absent_strength)
}

pub fn Tally.is_contradicted(self, criteria: Criteria) -> Bool {
  @absences > 0 and @absent_percent() > F64(criteria.max_absent) * leeway
}

// Whether there's enough evidence for these lines to make another molecule's peak a blend. One peak
// isn't enough, since some velocity puts any line on any nearby peak.
pub fn Tally.is_plausible(self, criteria: Criteria) -> Bool {
  not @is_contradicted(criteria) and @peaks >= min(2, criteria.required_peaks)
}

// How far a fit gets by itself, before other molecules' lines are considered. Later is better.
pub type Standing =
  | contradicted
  | faint  // No line is matched or absent, but undetectable ones explain peaks.
  | implausible
  | plausible
  | acceptable

pub fn Standing.least_peaks(self, criteria: Criteria) -> Int {
  match self {
    :contradicted | :faint | :implausible => 1
    :plausible => min(2, criteria.required_peaks)
    :acceptable => criteria.required_peaks
  }
}

pub fn Tally.standing(self, criteria: Criteria) -> Standing {
  if @is_contradicted(criteria) { return :contradicted }
  if @peaks == 0 { return :faint }
  if not @is_plausible(criteria) { return :implausible }
  if @lone_peaks >= criteria.required_peaks { :acceptable } else { :plausible }
}

pub fn Tally.reaches(self, goal: Standing, criteria: Criteria) -> Bool {
  Int(@standing(criteria)) >= Int(goal)
}

// Of two fits of one molecule, the better has the greater merit.
pub fn Tally.merit(self, criteria: Criteria) -> (Int, Int, Int) {
  (Int(@standing(criteria)), @score(), @peaks)
}
