// Weighs the molecules against each other: finds the blends, gives each molecule its verdict, and
// ranks them.
import parallel
import ./catalog { Molecule }
import ./criteria { Criteria }
import ./fit { Fit, Outcome, Tally }
import ./search
import ./survey { Survey }

// In the order of the ranking.
pub type Verdict =
  | accepted
  | tentative  // Nothing contradicts it, but it has too few unblended peaks.
  | rejected   // Too much of it is absent.

pub data Candidate { molecule: Molecule, fit: Fit, unblended_peaks: Set<Size>, verdict: Verdict }

pub data Identification {
  candidates: List<Candidate>,  // best first
  unmatched: List<Text>,        // the molecules that match no peak at any velocity
  unidentified: List<Size>,     // the peaks that no accepted molecule explains
}

data Fitted { molecule: Molecule, fit: Fit }

fn verdict_for(tally: Tally, unblended_peaks: Size, criteria: Criteria) -> Verdict {
  if tally.is_contradicted(criteria) { return :rejected }
  if unblended_peaks >= criteria.required_peaks { :accepted } else { :tentative }
}

// Adds to the number of lines on each peak.
fn count_lines(edit counts: Map<Size, Int>, outcomes: [Outcome]) {
  for outcome in outcomes {
    if outcome.assigned_peak() is some(peak) { counts.increment(peak) }
  }
}

// `crowd` counts the lines of all the plausible molecules on each peak.
fn unblended_peaks_of(fit: Fit, crowd: Map<Size, Int>, criteria: Criteria) -> Set<Size> {
  var uncounted = Map<Size, Int>()
  if not fit.tally.is_plausible(criteria) { count_lines(edit uncounted, fit.outcomes) }

  var peaks = Set<Size>()
  for outcome in fit.outcomes {
    :matched(peak) = outcome else continue
    if (crowd.get(peak) else 0) + (uncounted.get(peak) else 0) == 1 { peaks.add(peak) }
  }

  peaks
}

// Blends are counted among the plausible molecules and not the accepted ones. Acceptance depends on
// blends, so otherwise the first of two rivals to be judged would take their shared peaks.
fn judge(fits: [Fitted], criteria: Criteria) -> List<Candidate> {
  var crowd = Map<Size, Int>()
  for fitted in fits {
    if fitted.fit.tally.is_plausible(criteria) { count_lines(edit crowd, fitted.fit.outcomes) }
  }

  fits.map(fitted => {
    unblended_peaks = unblended_peaks_of(fitted.fit, crowd, criteria)
    verdict = verdict_for(fitted.fit.tally, unblended_peaks.size, criteria)
    Candidate { molecule: fitted.molecule, fit: fitted.fit, unblended_peaks, verdict }
  })
}

fn rank(edit candidates: List<Candidate>) {
  candidates.sort_by(
    candidate => (
      Int(candidate.verdict),
      -candidate.fit.tally.score(),
      -candidate.unblended_peaks.size,
      candidate.molecule.name[..],
    )
  )
}

fn unidentified_peaks(candidates: [Candidate], peak_count: Size) -> List<Size> {
  var explained = Set<Size>()
  for candidate in candidates {
    if candidate.verdict is not :accepted { continue }
    for outcome in candidate.fit.outcomes {
      if outcome is :matched(peak) { explained.add(peak) }
    }
  }

  var peaks = List<Size>()
  for peak in 0..peak_count {
    if not explained.has(peak) { peaks.push(peak) }
  }

  peaks
}

pub fn identify(molecules: [Molecule], survey: Survey, criteria: Criteria) -> Identification {
  velocities = parallel.map(molecules, it => search.best_velocity(it.lines, survey, criteria))

  var fits = List<Fitted>(), unmatched = List<Text>()
  for at, molecule in molecules {
    if velocities[at] is some(velocity) {
      best = fit.fit_at(molecule.lines, survey, velocity, criteria)
        else panic("the search found a fit at this velocity")
      fits.push(Fitted { molecule, fit: best })
    } else {
      unmatched.push(molecule.name)
    }
  }

  var candidates = judge(fits, criteria)
  rank(edit candidates)
  unidentified = unidentified_peaks(candidates, survey.peaks.size)
  Identification { candidates, unmatched, unidentified }
}
