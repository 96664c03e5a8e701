// What a fit has to be, in the words that the claims use. None of this is built, and none of it
// calls the code that it judges.
import ./catalog { Line }
import ./criteria { Criteria }
import ./doppler { Velocity }
import ./fit { Outcome }
import ./survey { Survey }

// What a molecule's lines are judged against.
pub spec data Setting { survey: Survey, criteria: Criteria, velocity: Velocity, scale: F64 }

pub spec fn Setting.is_near(self, peak: Int, line: Line) -> Bool {
  @survey.is_near(peak, line.frequency, @velocity, @criteria.tolerance)
}

// Some band covers the shifted line, and the line is predicted at sigma times that band's noise.
pub spec fn Setting.should_appear(self, line: Line) -> Bool {
  frequency = doppler.shifted(line.frequency, @velocity)
  any band in @survey.bands {
    band.low <= frequency <= band.high and @scale * line.strength / @criteria.sigma >= band.noise
  }
}

pub spec fn Setting.is_too_weak(self, peak: Int, strength: F64) -> Bool {
  0 <= peak < @survey.peaks.size
    and @survey.peaks[peak].intensity / strength * @criteria.factor < @scale
}

// Rules 1, 3 and 4 of NOTES.md, for one line.
pub spec fn Setting.allows(self, outcome: Outcome, line: Line) -> Bool {
  match outcome {
    :matched(peak) => @is_near(peak, line)
    :buried(peak) => @is_near(peak, line) and @should_appear(line)
    :too_weak(peak) => @is_near(peak, line) and @should_appear(line)
    :absent => @should_appear(line)
      and every peak in 0..@survey.peaks.size { not @is_near(peak, line) }
    :too_faint | :out_of_band => not @should_appear(line)
  }
}

// The total strength of those of the first `count` lines that the peak is called too weak for.
pub spec fn load_on(peak: Size, lines: [Line], outcomes: [Outcome], count: Int) -> F64 {
  if not (0 < count <= min(lines.size, outcomes.size)) { return 0.0 }
  before = load_on(peak, lines, outcomes, count - 1)
  if outcomes[count - 1] == :too_weak(peak) { before + lines[count - 1].strength } else { before }
}

pub spec fn Setting.has_no_other_peak(self, line: Line, except: Size) -> Bool {
  every peak in 0..@survey.peaks.size {
    if peak != except and @is_near(peak, line) { @is_too_weak(peak, line.strength) }
  }
}

// Each outcome is allowed. A peak is called too weak only if it is, for the lines that it's called
// too weak for, and then no other peak within tolerance would do for the line.
pub spec fn Setting.judges_fairly(self, lines: [Line], outcomes: [Outcome]) -> Bool {
  outcomes.size == lines.size
    and (every at in 0..lines.size { @allows(outcomes[at], lines[at]) })
    and every at in 0..lines.size {
      if outcomes[at] is :too_weak(peak) {
        @is_too_weak(peak, load_on(peak, lines, outcomes, lines.size))
          and @has_no_other_peak(lines[at], peak)
      }
    }
}

pub spec fn is_on(peak: Size, outcome: Outcome) -> Bool {
  outcome == :matched(peak) or outcome == :buried(peak)
}

// Rule 3 again. A line that shouldn't appear never makes a blend of a peak that has one that
// should.
pub spec fn Setting.keeps_faint_lines_apart(self, lines: [Line], outcomes: [Outcome]) -> Bool {
  outcomes.size == lines.size and every faint in 0..lines.size {
    if outcomes[faint] is :matched(peak) and not @should_appear(lines[faint]) {
      every at in 0..lines.size {
        if is_on(peak, outcomes[at]) { not @should_appear(lines[at]) }
      }
    }
  }
}

// A load depends only on which lines the peak is called too weak for.
pub proof fn same_load(peak: Size, lines: [Line], a: [Outcome], b: [Outcome], count: Int) {
  require a.size == b.size
  require every at in 0..a.size { (a[at] == :too_weak(peak)) == (b[at] == :too_weak(peak)) }

  claim identical(load_on(peak, lines, a, count), load_on(peak, lines, b, count))

  if count > 0 { same_load(peak, lines, a, b, count - 1) }
}
