// What a fit has to be, in the words that the claims use. None of this is built, and none of it
// calls the code that it judges.
import ./catalog { Line }
import ./criteria { Criteria }
import ./doppler { Frequency, Velocity }
import ./fit { Outcome, Tally }
import ./survey { Peak, Survey }

// A limit is missed only by more than a billionth of it.
const margin = 1.0 + 1e-9

// What a molecule's lines are judged against.
pub spec data Setting { survey: Survey, criteria: Criteria, velocity: Velocity, scale: F64 }

pub spec fn Setting.is_near(self, peak: Int, line: Line) -> Bool {
  @survey.is_near(peak, line.frequency, @velocity, @criteria.tolerance)
}

// Some band covers the shifted line, and the line is predicted at sigma times that band's noise.
pub spec fn Setting.should_appear(self, line: Line) -> Bool {
  frequency = doppler.shifted(line.frequency, @velocity)
  any band in @survey.bands {
    band.low <= frequency <= band.high
      and @scale * line.strength / @criteria.sigma * margin >= band.noise
  }
}

pub spec fn Setting.is_too_weak(self, peak: Int, strength: F64) -> Bool {
  0 <= peak < @survey.peaks.size
    and @survey.peaks[peak].intensity / strength * (@criteria.factor * margin) < @scale
}

// Rules 1, 3 and 4 of NOTES.md, for one line. Only one that should appear is ever counted, for its
// molecule or against it.
pub spec fn Setting.allows(self, outcome: Outcome, line: Line) -> Bool {
  match outcome {
    :matched(peak) | :buried(peak) | :too_weak(peak) =>
      @is_near(peak, line) and @should_appear(line)
    :absent => @should_appear(line)
      and every peak in 0..@survey.peaks.size { not @is_near(peak, line) }
    :uncounted(peak) => @is_near(peak, line) and not @should_appear(line)
    :too_faint | :out_of_band => not @should_appear(line)
  }
}

// The total strength of those of the first `count` lines that are picked.
pub spec fn strength_of(lines: [Line], picked: [Bool], count: Int) -> F64 {
  if not (0 < count <= min(lines.size, picked.size)) { return 0.0 }
  before = strength_of(lines, picked, count - 1)
  if picked[count - 1] { before + lines[count - 1].strength } else { before }
}

// Picks the detectable lines that are assigned to the peak, or that it's called too weak for.
pub spec fn judged_by(peak: Size, outcomes: [Outcome]) -> [Bool] {
  outcomes.map(it => it == :matched(peak) or it == :buried(peak) or it == :too_weak(peak))
}

// Picks the lines that the peak is called too weak for.
pub spec fn left_on(peak: Size, outcomes: [Outcome]) -> [Bool] {
  outcomes.map(outcome => outcome == :too_weak(peak))
}

// Picks the detectable lines that are within tolerance of the peak.
pub spec fn Setting.within_reach(self, peak: Int, lines: [Line]) -> [Bool] {
  lines.map(line => @is_near(peak, line) and @should_appear(line))
}

pub spec fn Setting.is_too_weak_for(self, peak: Int, lines: [Line], picked: [Bool]) -> Bool {
  @is_too_weak(peak, strength_of(lines, picked, lines.size))
}

// Rule 10. No peak is too weak for all the detectable lines that are assigned to it.
pub spec fn Setting.overloads_no_peak(self, lines: [Line], outcomes: [Outcome]) -> Bool {
  every at in 0..outcomes.size {
    if outcomes[at] is :matched(peak) | :buried(peak) {
      not @is_too_weak_for(peak, lines, judged_by(peak, outcomes))
    }
  }
}

// The peak is within tolerance of the line, isn't `except`, and is enough for the line alone.
pub spec fn Setting.is_other_peak(self, peak: Int, line: Line, except: Size) -> Bool {
  peak != except and @is_near(peak, line) and not @is_too_weak(peak, line.strength)
}

pub spec fn Setting.has_no_other_peak(self, line: Line, except: Size) -> Bool {
  every peak in 0..@survey.peaks.size { not @is_other_peak(peak, line, except) }
}

pub spec fn Setting.is_strongest_other(self, peak: Int, line: Line, except: Size) -> Bool {
  @is_other_peak(peak, line, except) and every it in 0..@survey.peaks.size {
    if @is_other_peak(it, line, except) {
      @survey.peaks[it].intensity <= @survey.peaks[peak].intensity
    }
  }
}

// No other peak is enough for the line, or the strongest isn't enough for all that are near it.
pub spec fn Setting.has_nowhere_to_go(self, line: Line, except: Size, lines: [Line]) -> Bool {
  @has_no_other_peak(line, except) or any peak in 0..@survey.peaks.size {
    @is_strongest_other(peak, line, except)
      and @is_too_weak_for(peak, lines, @within_reach(peak, lines))
  }
}

// Each outcome is allowed. A peak is called too weak only if it is, for the lines that it's called
// too weak for, and then the line has nowhere else to go.
pub spec fn Setting.judges_fairly(self, lines: [Line], outcomes: [Outcome]) -> Bool {
  outcomes.size == lines.size
    and (every at in 0..lines.size { @allows(outcomes[at], lines[at]) })
    and every at in 0..lines.size {
      if outcomes[at] is :too_weak(peak) {
        @is_too_weak_for(peak, lines, left_on(peak, outcomes))
          and @has_nowhere_to_go(lines[at], peak, lines)
      }
    }
}

pub spec fn is_on(peak: Size, outcome: Outcome) -> Bool {
  outcome == :matched(peak) or outcome == :buried(peak) or outcome == :uncounted(peak)
}

// Rule 3 again. A line that shouldn't appear never makes a blend of a peak that has one that
// should.
pub spec fn Setting.keeps_faint_lines_apart(self, lines: [Line], outcomes: [Outcome]) -> Bool {
  outcomes.size == lines.size and every faint in 0..lines.size {
    if outcomes[faint] is :uncounted(peak) {
      every at in 0..lines.size {
        if is_on(peak, outcomes[at]) { not @should_appear(lines[at]) }
      }
    }
  }
}

pub proof fn same_strength(lines: [Line], a: [Bool], b: [Bool], count: Int) {
  require a.size == b.size, every at in 0..a.size { a[at] == b[at] }

  claim identical(strength_of(lines, a, count), strength_of(lines, b, count))

  if count > 0 { same_strength(lines, a, b, count - 1) }
}

pub spec fn is_subset(few: [Bool], many: [Bool]) -> Bool {
  few.size == many.size and every at in 0..few.size {
    if few[at] { many[at] }
  }
}

// Rounding never makes a sum smaller for having more in it.
proof fn more_is_stronger(lines: [Line], few: [Bool], many: [Bool], count: Int) {
  require is_subset(few, many), 0 <= count <= lines.size, few.size == lines.size

  claim 0.0 <= strength_of(lines, few, count) <= strength_of(lines, many, count)
  claim if any at in 0..count { few[at] } { strength_of(lines, few, count) > 0.0 }

  if count > 0 { more_is_stronger(lines, few, many, count - 1) }
}

// A peak that's too weak for some lines is too weak for any that include them.
pub proof fn Setting.stays_too_weak(self, peak: Int, lines: [Line], few: [Bool], many: [Bool]) {
  claim if few.size == lines.size
      and is_subset(few, many)
      and (any at in 0..few.size { few[at] })
      and @is_too_weak_for(peak, lines, few) {
    @is_too_weak_for(peak, lines, many)
  }

  if few.size == lines.size and is_subset(few, many) {
    more_is_stronger(lines, few, many, lines.size)
  }
}

pub spec fn is_absent(outcome: Outcome) -> Bool { outcome is :absent | :too_weak(_) }

pub spec fn are_components(a: Line, b: Line) -> Bool {
  a.multiplet is some(multiplet) and b.multiplet == multiplet
}

// These four are of the first `count` lines.
pub spec fn missing_lines(lines: [Line], outcomes: [Outcome], count: Int) -> Int {
  claim result >= 0
  claim if 0 <= count <= min(lines.size, outcomes.size) {
    (result > 0) == any at in 0..count { is_absent(outcomes[at]) }
  }

  if not (0 < count <= min(lines.size, outcomes.size)) { return 0 }
  last = count - 1
  is_new = is_absent(outcomes[last]) and every at in 0..last {
    not (is_absent(outcomes[at]) and are_components(lines[at], lines[last]))
  }

  missing_lines(lines, outcomes, last) + if is_new { 1 } else { 0 }
}

pub spec fn distinct_peaks(outcomes: [Outcome], count: Int) -> Int {
  if not (0 < count <= outcomes.size) { return 0 }
  last = outcomes[count - 1]
  is_new = last is :matched(_) and not outcomes[..count - 1].has(last)
  distinct_peaks(outcomes, count - 1) + if is_new { 1 } else { 0 }
}

pub spec fn matched_strength(lines: [Line], outcomes: [Outcome], count: Int) -> F64 {
  if not (0 < count <= min(lines.size, outcomes.size)) { return 0.0 }
  before = matched_strength(lines, outcomes, count - 1)
  if outcomes[count - 1] is :matched(_) { before + lines[count - 1].strength } else { before }
}

pub spec fn absent_strength(lines: [Line], outcomes: [Outcome], count: Int) -> F64 {
  if not (0 < count <= min(lines.size, outcomes.size)) { return 0.0 }
  before = absent_strength(lines, outcomes, count - 1)
  if is_absent(outcomes[count - 1]) { before + lines[count - 1].strength } else { before }
}

pub spec fn adds_up(tally: Tally, lines: [Line], outcomes: [Outcome]) -> Bool {
  outcomes.size == lines.size
    and tally.peaks == distinct_peaks(outcomes, outcomes.size)
    and tally.absences == missing_lines(lines, outcomes, outcomes.size)
    and identical(tally.matched_strength, matched_strength(lines, outcomes, outcomes.size))
    and identical(tally.absent_strength, absent_strength(lines, outcomes, outcomes.size))
}

// In percent.
pub spec fn share(lines: [Line], outcomes: [Outcome]) -> F64 {
  if outcomes.count(outcome => is_absent(outcome)) == 0 { return 0.0 }
  absent = absent_strength(lines, outcomes, outcomes.size)
  100.0 * absent / (matched_strength(lines, outcomes, outcomes.size) + absent)
}

pub spec fn deserves_rejection(lines: [Line], outcomes: [Outcome], criteria: Criteria) -> Bool {
  outcomes.count(outcome => is_absent(outcome)) > 0
    and share(lines, outcomes) > F64(criteria.max_absent) * margin
}

pub spec fn is_plausible(lines: [Line], outcomes: [Outcome], criteria: Criteria) -> Bool {
  peaks = distinct_peaks(outcomes, outcomes.size)
  not deserves_rejection(lines, outcomes, criteria)
    and (peaks >= 2 or peaks >= criteria.required_peaks)
}

pub spec fn has_line_on(peak: Size, outcomes: [Outcome]) -> Bool {
  any outcome in outcomes { is_on(peak, outcome) }
}

// Whether a detectable line, with this outcome, makes a blend of the peak that `own` is on. As that
// peak, the two would have velocities within two tolerances. And it has no peak and isn't a
// component of the same line, or has one that's over twice as far from this peak as the lines are
// from each other.
pub spec fn spoils(
  line: Frequency,
  multiplet: Size?,
  outcome: Outcome,
  own: Line,
  peak: Peak,
  survey: Survey,
  criteria: Criteria,
) -> Bool {
  velocity = doppler.implied_velocity(line, peak.frequency)
  gap = (velocity - doppler.implied_velocity(own.frequency, peak.frequency)).abs()
  gap <= 2 * criteria.tolerance and match outcome {
    :absent | :too_weak(_) => multiplet is none or multiplet != own.multiplet
    :matched(other) | :buried(other) => other < survey.peaks.size
      and 2 * gap < (velocity - doppler.implied_velocity(line, survey.peaks[other].frequency)).abs()
    :uncounted(_) | :too_faint | :out_of_band => false
  }
}

pub spec fn is_spoiled(
  own: Line,
  peak: Peak,
  lines: [Line],
  outcomes: [Outcome],
  survey: Survey,
  criteria: Criteria,
) -> Bool {
  any at in 0..min(lines.size, outcomes.size) {
    spoils(lines[at].frequency, lines[at].multiplet, outcomes[at], own, peak, survey, criteria)
  }
}

// Of the first `count` lines, any two that are on the peak are components of one.
pub spec fn holds_one_line(peak: Size, lines: [Line], outcomes: [Outcome], count: Int) -> Bool {
  count <= min(lines.size, outcomes.size) and every i in 0..count {
    every j in 0..i {
      if is_on(peak, outcomes[i]) and is_on(peak, outcomes[j]) {
        are_components(lines[i], lines[j])
      }
    }
  }
}

// The line at `at` is on the peak, and doesn't have others there on both sides of it.
pub spec fn is_outermost(at: Int, peak: Size, lines: [Line], outcomes: [Outcome]) -> Bool {
  0 <= at < lines.size
    and outcomes.size == lines.size
    and is_on(peak, outcomes[at])
    and ((every other in 0..lines.size {
      if is_on(peak, outcomes[other]) { lines[at].frequency <= lines[other].frequency }
    })
      or every other in 0..lines.size {
        if is_on(peak, outcomes[other]) { lines[at].frequency >= lines[other].frequency }
      })
}

// The peak is matched, holds just one line or its components, and no other spoils it.
pub spec fn is_lone(
  peak: Size,
  lines: [Line],
  outcomes: [Outcome],
  survey: Survey,
  criteria: Criteria,
) -> Bool {
  outcomes.size == lines.size
    and peak < survey.peaks.size
    and outcomes.has(:matched(peak))
    and holds_one_line(peak, lines, outcomes, lines.size)
    and every at in 0..lines.size {
      if is_outermost(at, peak, lines, outcomes) {
        not is_spoiled(lines[at], survey.peaks[peak], lines, outcomes, survey, criteria)
      }
    }
}

pub spec fn are_lone_peaks(
  lone: Set<Size>,
  lines: [Line],
  outcomes: [Outcome],
  survey: Survey,
  criteria: Criteria,
) -> Bool {
  every peak: Size {
    lone.has(peak) == is_lone(peak, lines, outcomes, survey, criteria)
  }
}
