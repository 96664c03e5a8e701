// Finds which of a molecule's matched peaks aren't blends of its own lines. Blends with other
// molecules are found in identify.stet.
import ./catalog { Line }
import ./criteria { Criteria }
import ./doppler { Frequency }
import ./fairness { is_on }
import ./fit { Outcome }
import ./survey { Peak, Survey }

data Judged { frequency: Frequency, multiplet: Size?, outcome: Outcome }

fn Judged.new(line: Line, outcome: Outcome) -> Judged {
  Judged { frequency: line.frequency, multiplet: line.multiplet, outcome }
}

// Returns the lines that are detectable, by rising frequency.
fn detectable_lines(lines: [Line], outcomes: [Outcome]) -> List<Judged> {
  proved require outcomes.size == lines.size

  claim every i in 0..result.size {
    every j in i..result.size { result[i].frequency <= result[j].frequency }
  }

  claim every it in result {
    it.outcome is :matched(_) | :buried(_) | :too_weak(_) | :absent
      and any at in 0..lines.size { it == Judged(lines[at], outcomes[at]) }
  }

  claim every at in 0..lines.size {
    if outcomes[at] is :matched(_) | :buried(_) | :too_weak(_) | :absent {
      result.has(Judged(lines[at], outcomes[at]))
    }
  }

  var detectable = List<Judged>()
  for at, outcome in outcomes {
    if outcome is :uncounted(_) | :too_faint | :out_of_band { continue }
    detectable.push(Judged(lines[at], outcome))
  }

  detectable.sorted_by(line => line.frequency)
}

proof fn velocities_rise(lines: [Judged], peak: Peak) {
  claim every i in 0..lines.size {
    every j in 0..lines.size {
      if lines[i].frequency <= lines[j].frequency {
        doppler.implied_velocity(lines[i].frequency, peak.frequency)
          <= doppler.implied_velocity(lines[j].frequency, peak.frequency)
      }
    }
  }
}

// Whether another line could be on the peak with `own`, and has no peak that tells them apart.
// Without this, the search could unblend a peak by straying until one of its two lines was out of
// tolerance, or was nearer to a stranger's peak. A missing component of `own`'s line does no
// harm, since the peak could hold it too. But one on another peak would make two peaks of the line.
fn has_unresolved_neighbor(
  own: Line,
  peak: Peak,
  detectable: [Judged],
  survey: Survey,
  criteria: Criteria,
) -> Bool {
  proved require every i in 0..detectable.size {
    every j in i..detectable.size { detectable[i].frequency <= detectable[j].frequency }
  }

  proved require every it in detectable {
    it.outcome is :matched(_) | :buried(_) | :too_weak(_) | :absent
  }

  claim result == any it in detectable {
    fairness.spoils(it.frequency, it.multiplet, it.outcome, own, peak, survey, criteria)
  }

  proof velocities_rise(detectable, peak)
  own_velocity = doppler.implied_velocity(own.frequency, peak.frequency)
  reach = 2 * criteria.tolerance
  first = detectable.partition_point(
    it => doppler.implied_velocity(it.frequency, peak.frequency) < own_velocity - reach
  )
  for at in first..detectable.size {
    line = detectable[at]
    velocity = doppler.implied_velocity(line.frequency, peak.frequency)
    if velocity > own_velocity + reach { break }
    other_peak = line.outcome.assigned_peak() else {
      if own.is_part_of(line.multiplet) { continue }
      return true
    }

    between_peaks =
      velocity - doppler.implied_velocity(line.frequency, survey.peaks[other_peak].frequency)
    if between_peaks.abs() > 2 * (velocity - own_velocity).abs() { return true }
  }

  false
}

// What one molecule has on a peak.
data Holding {
  lowest: Size,  // These two are the indexes of its outermost lines there, by frequency.
  highest: Size,
  is_one_line: Bool,
  is_matched: Bool,
}

// `holding` sums up those of the first `count` lines that are on the peak.
spec fn is_held(
  holding: Holding?,
  peak: Size,
  lines: [Line],
  outcomes: [Outcome],
  count: Int,
) -> Bool {
  0 <= count <= lines.size and outcomes.size == lines.size and match holding {
    none => every at in 0..count { not is_on(peak, outcomes[at]) }
    some(held) => held.lowest < count
      and held.highest < count
      and is_on(peak, outcomes[held.lowest])
      and is_on(peak, outcomes[held.highest])
      and held.is_matched == (any at in 0..count { outcomes[at] == :matched(peak) })
      and held.is_one_line == fairness.holds_one_line(peak, lines, outcomes, count)
      and every at in 0..count {
        if is_on(peak, outcomes[at]) {
          lines[held.lowest].frequency <= lines[at].frequency <= lines[held.highest].frequency
        }
      }
  }
}

fn holdings_of(lines: [Line], outcomes: [Outcome]) -> Map<Size, Holding> {
  proved require outcomes.size == lines.size

  claim every peak: Size { is_held(result.get(peak), peak, lines, outcomes, lines.size) }

  var holdings = Map<Size, Holding>()
  for at, outcome in outcomes {
    invariant every it: Size { is_held(holdings.get(it), it, lines, outcomes, at) }

    peak = outcome.assigned_peak() else continue
    line = lines[at]
    edit held = holdings.get_or_insert(peak, Holding {
      lowest: at,
      highest: at,
      is_one_line: true,
      is_matched: false,
    })

    if held.lowest != at and not line.is_part_of(lines[held.lowest].multiplet) {
      held.is_one_line = false
    }

    if line.frequency < lines[held.lowest].frequency { held.lowest = at }
    if line.frequency > lines[held.highest].frequency { held.highest = at }
    if outcome is :matched(_) { held.is_matched = true }
  }

  holdings
}

// Returns the matched peaks that hold just one line, or its components, with no unresolved
// neighbor.
pub fn lone_peaks_of(
  lines: [Line],
  outcomes: [Outcome],
  survey: Survey,
  criteria: Criteria,
) -> Set<Size> {
  proved require outcomes.size == lines.size

  claim fairness.are_lone_peaks(result, lines, outcomes, survey, criteria)

  detectable = detectable_lines(lines, outcomes)
  holdings = holdings_of(lines, outcomes)
  var peaks = Set<Size>()
  for at, held in holdings {
    invariant every it: Size {
      peaks.has(it)
        == (not _rest.has(it) and fairness.is_lone(it, lines, outcomes, survey, criteria))
    }

    if not (held.is_matched and held.is_one_line) { continue }

    // Any other line is nearest to one of the outermost components.
    peak = survey.peaks[at]
    (lowest, highest) = (held.lowest, held.highest)
    is_spoiled = has_unresolved_neighbor(lines[lowest], peak, detectable, survey, criteria)
      or (highest != lowest
        and has_unresolved_neighbor(lines[highest], peak, detectable, survey, criteria))

    prove fairness.is_outermost(lowest, at, lines, outcomes)
      and fairness.is_outermost(highest, at, lines, outcomes)
    prove every it in 0..lines.size {
      if fairness.is_outermost(it, at, lines, outcomes) {
        (lines[it].frequency == lines[lowest].frequency
            and lines[it].multiplet == lines[lowest].multiplet)
          or (lines[it].frequency == lines[highest].frequency
            and lines[it].multiplet == lines[highest].multiplet)
      }
    }

    prove is_spoiled
      == (fairness.is_spoiled(lines[lowest], peak, lines, outcomes, survey, criteria)
        or fairness.is_spoiled(lines[highest], peak, lines, outcomes, survey, criteria))
    prove is_spoiled != fairness.is_lone(at, lines, outcomes, survey, criteria)
    if not is_spoiled { peaks.add(at) }
  }

  peaks
}
