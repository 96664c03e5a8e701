// Weighs the molecules against each other: finds the blends, gives each molecule its verdict, and
// ranks them.
import parallel
import ./catalog { Molecule }
import ./criteria { Criteria }
import ./fairness { has_line_on }
import ./fit { Fit, Outcome, Tally }
import ./search
import ./survey { Survey }

// In the order of the ranking.
pub type Verdict =
  | accepted
  | tentative  // Nothing contradicts it, but it has too few unblended peaks.
  | rejected   // Too much of it is absent.

pub data Candidate { molecule: Molecule, fit: Fit, unblended_peaks: Set<Size>, verdict: Verdict }

pub data Identification {
  candidates: List<Candidate>,  // best first
  unmatched: List<Text>,        // the molecules that never have a matched line
  unidentified: List<Size>,     // the peaks that no accepted molecule explains
}

data Fitted { molecule: Molecule, fit: Fit }

spec fn is_plausibly_on(peak: Size, fit: Fit, criteria: Criteria) -> Bool {
  fit.tally.is_plausible(criteria) and has_line_on(peak, fit.outcomes)
}

// Rule 2 of NOTES.md. An accepted molecule has enough peaks that hold just one of its lines, and
// on which it's the only plausible molecule. So two accepted ones can't count the same peak.
spec fn acceptances_are_earned(candidates: [Candidate], criteria: Criteria) -> Bool {
  every candidate in candidates {
    if candidate.verdict is :accepted {
      candidate.fit.tally.is_plausible(criteria)
        and candidate.unblended_peaks.size >= criteria.required_peaks
        and every peak in candidate.unblended_peaks {
          candidate.fit.outcomes.has(:matched(peak))
            and candidate.fit.lone_peaks.has(peak)
            and candidates.count(other => is_plausibly_on(peak, other.fit, criteria)) == 1
        }
    }
  }
}

// The converse. A plausible molecule is denied one of its lone peaks only for another's line on it.
spec fn blends_are_real(candidates: [Candidate], criteria: Criteria) -> Bool {
  every candidate in candidates {
    if candidate.fit.tally.is_plausible(criteria) {
      every peak in candidate.fit.lone_peaks {
        candidate.unblended_peaks.has(peak)
          == (candidates.count(other => is_plausibly_on(peak, other.fit, criteria)) == 1)
      }
    }
  }
}

// The verdict, the share that's printed, and who is plausible all follow from the lines' outcomes.
spec fn follows_from_outcomes(candidate: Candidate, criteria: Criteria) -> Bool {
  opaque
  lines = candidate.molecule.lines
  Fit { outcomes, tally, .. } = candidate.fit
  is_plausible = fairness.is_plausible(lines, outcomes, criteria)
  tally.is_plausible(criteria) == is_plausible
    and identical(tally.absent_percent(), fairness.share(lines, outcomes))
    and (candidate.verdict is :rejected) == fairness.deserves_rejection(lines, outcomes, criteria)
    and (candidate.verdict is :accepted)
      == (is_plausible and candidate.unblended_peaks.size >= criteria.required_peaks)
}

spec fn is_own_fit(fit: Fit, molecule: Molecule, survey: Survey, criteria: Criteria) -> Bool {
  opaque
  search.fit_alone(molecule.lines, survey, criteria) is some(own) and identical(own, fit)
}

spec fn accounts_for(peak: Size, outcomes: [Outcome]) -> Bool {
  outcomes.has(:matched(peak)) or outcomes.has(:uncounted(peak))
}

spec fn is_explained(peak: Size, candidates: [Candidate]) -> Bool {
  any candidate in candidates {
    candidate.verdict is :accepted and accounts_for(peak, candidate.fit.outcomes)
  }
}

fn verdict_for(tally: Tally, unblended_peaks: Size, criteria: Criteria) -> Verdict {
  if tally.is_contradicted(criteria) { return :rejected }
  has_enough_peaks = tally.is_plausible(criteria) and unblended_peaks >= criteria.required_peaks
  if has_enough_peaks { :accepted } else { :tentative }
}

// `crowd` counts the plausible molecules on each peak.
fn unblended_peaks_of(fit: Fit, crowd: Map<Size, Int>, criteria: Criteria) -> Set<Size> {
  claim every peak in result { fit.lone_peaks.has(peak) }
  claim if fit.tally.is_plausible(criteria) {
    every peak in fit.lone_peaks { result.has(peak) == (crowd.get(peak) == 1) }
  }

  itself = if fit.tally.is_plausible(criteria) { 1 } else { 0 }
  var peaks = Set<Size>()
  for peak in fit.lone_peaks {
    if (crowd.get(peak) else 0) == itself { peaks.add(peak) }
  }

  peaks
}

// Blends are counted among the plausible molecules and not the accepted ones. Acceptance depends on
// blends, so otherwise the first of two rivals to be judged would take their shared peaks.
fn crowd_of(fits: [Fitted], criteria: Criteria) -> Map<Size, Int> {
  claim every peak: Size {
    (result.get(peak) else 0) == fits.count(other => is_plausibly_on(peak, other.fit, criteria))
  }

  var crowd = Map<Size, Int>()
  for fitted in fits {
    if not fitted.fit.tally.is_plausible(criteria) { continue }
    for peak in fitted.fit.assigned_peaks() { crowd.get_or_insert(peak, 0) += 1 }
  }

  crowd
}

fn judge(fits: [Fitted], criteria: Criteria) -> List<Candidate> {
  proved require every it in fits {
    fairness.adds_up(it.fit.tally, it.molecule.lines, it.fit.outcomes)
      and every peak in it.fit.lone_peaks { it.fit.outcomes.has(:matched(peak)) }
  }

  claim result.size == fits.size
  claim every at in 0..fits.size {
    identical(result[at].molecule, fits[at].molecule) and identical(result[at].fit, fits[at].fit)
  }

  claim acceptances_are_earned(result, criteria)
  claim blends_are_real(result, criteria)
  claim every it in result { follows_from_outcomes(it, criteria) }

  crowd = crowd_of(fits, criteria)
  fits.map(fitted => {
    unblended_peaks = unblended_peaks_of(fitted.fit, crowd, criteria)
    verdict = verdict_for(fitted.fit.tally, unblended_peaks.size, criteria)
    Candidate { molecule: fitted.molecule, fit: fitted.fit, unblended_peaks, verdict }
  })
}

fn rank(edit candidates: List<Candidate>) {
  candidates.sort_by(
    candidate => (
      Int(candidate.verdict),
      -candidate.fit.tally.score(),
      -candidate.unblended_peaks.size,
      candidate.molecule.name[..],
    )
  )
}

fn explained_peaks(candidates: [Candidate]) -> Set<Size> {
  claim every peak: Size { result.has(peak) == is_explained(peak, candidates) }

  var explained = Set<Size>()
  for at, candidate in candidates {
    if candidate.verdict is not :accepted { continue }
    for done, outcome in candidate.fit.outcomes {
      invariant every peak: Size {
        explained.has(peak)
          == (is_explained(peak, candidates[..at])
            or accounts_for(peak, candidate.fit.outcomes[..done]))
      }

      if outcome is :matched(peak) | :uncounted(peak) { explained.add(peak) }
    }
  }

  explained
}

fn unidentified_peaks(candidates: [Candidate], peak_count: Size) -> List<Size> {
  claim every peak in 0..peak_count { result.has(peak) != is_explained(peak, candidates) }

  explained = explained_peaks(candidates)
  var peaks = List<Size>()
  for peak in 0..peak_count {
    invariant every other: Size {
      peaks.has(other) == (other < peak and not explained.has(other))
    }

    if not explained.has(peak) { peaks.push(peak) }
  }

  peaks
}

pub fn identify(molecules: [Molecule], survey: Survey, criteria: Criteria) -> Identification {
  claim every candidate in result.candidates {
    candidate.fit.is_fair(candidate.molecule.lines, survey, criteria)
  }

  claim every candidate in result.candidates { follows_from_outcomes(candidate, criteria) }
  claim acceptances_are_earned(result.candidates, criteria)
  claim blends_are_real(result.candidates, criteria)

  // However bad a molecule looks, it takes a line that should have appeared to reject it.
  claim every candidate in result.candidates {
    if candidate.verdict is :rejected { candidate.fit.outcomes.any(it => fairness.is_absent(it)) }
  }

  claim every peak in 0..survey.peaks.size {
    result.unidentified.has(peak) != is_explained(peak, result.candidates)
  }

  // What's judged is the catalog's own molecule, with all its lines, and none is left out.
  claim result.candidates.size + result.unmatched.size == molecules.size
  claim every candidate in result.candidates {
    any molecule in molecules { identical(candidate.molecule, molecule) }
  }

  claim every molecule in molecules {
    result.unmatched.has(molecule.name)
      or any candidate in result.candidates { identical(candidate.molecule, molecule) }
  }

  // Rule 8 rests on this, since a temperature is chosen by the fit that the molecule has alone.
  claim every candidate in result.candidates {
    is_own_fit(candidate.fit, candidate.molecule, survey, criteria)
  }

  alone = parallel.map(molecules, it => search.fit_alone(it.lines, survey, criteria))

  var fits = List<Fitted>(), unmatched = List<Text>()
  for at, molecule in molecules {
    // Without this, the proof takes a minute.
    invariant every it in fits { it.fit.is_fair(it.molecule.lines, survey, criteria) }

    invariant every it in fits { is_own_fit(it.fit, it.molecule, survey, criteria) }

    invariant every done in 0..at {
      unmatched.has(molecules[done].name)
        or any it in fits { identical(it.molecule, molecules[done]) }
    }

    prove identical(alone[at], search.fit_alone(molecule.lines, survey, criteria))
    if alone[at] is some(best) {
      prove is_own_fit(best, molecule, survey, criteria)
      fits.push(Fitted { molecule, fit: best })
    } else {
      unmatched.push(molecule.name)
    }
  }

  var candidates = judge(fits, criteria)

  // Fairness is quicker to show before the sort, while the candidates line up with the fits.
  prove every it in candidates { it.fit.is_fair(it.molecule.lines, survey, criteria) }
  prove every it in candidates { is_own_fit(it.fit, it.molecule, survey, criteria) }
  prove every molecule in molecules {
    unmatched.has(molecule.name) or any it in candidates { identical(it.molecule, molecule) }
  }

  rank(edit candidates)
  unidentified = unidentified_peaks(candidates, survey.peaks.size)
  Identification { candidates, unmatched, unidentified }
}
