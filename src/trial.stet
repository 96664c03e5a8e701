// Gives each of a molecule's lines its outcome, at one velocity and any scale.
import ./blends
import ./catalog { Line }
import ./criteria { Criteria, leeway }
import ./doppler { Velocity }
import ./fairness { Setting, is_subset, judged_by, left_on, strength_of }
import ./fit { Fit, Outcome, tally_of }
import ./placement { Pile, Placement }
import ./survey { Peak, Survey }

// How a peak compares with what's predicted for lines of this total strength.
type Agreement = too_weak | agrees | too_strong

fn agreement(peak: Peak, strength: F64, scale: F64, criteria: Criteria) -> Agreement {
  own_scale = peak.intensity / strength
  factor = criteria.factor * leeway
  if own_scale * factor < scale { return :too_weak }
  if own_scale > scale * factor { :too_strong } else { :agrees }
}

// A molecule at one velocity, ready to be judged at any scale.
pub type Trial {
  pub readonly lines: [Line],
  pub readonly survey: read Survey,
  pub readonly velocity: Velocity,
  pub readonly criteria: Criteria,
  pub readonly placements: List<Placement>,
  pub readonly piles: List<Pile>,
}
  claim @placements.size == @lines.size
  claim every at in 0..@lines.size {
    @placements[at].describes(@lines[at], @survey, @velocity, @criteria)
  }

spec fn Trial.setting(self, scale: F64) -> Setting {
  Setting { survey: @survey, criteria: @criteria, velocity: @velocity, scale }
}

pub fn Trial.new(lines: [Line], survey: Survey, velocity: Velocity, criteria: Criteria) -> Trial {
  placements = lines.map(line => Placement(line, survey, velocity, criteria))
  Trial { lines, survey, velocity, criteria, piles: placement.piles_of(placements), placements }
}

fn Trial.outcome_on(self, peak: Size, strength: F64, scale: F64) -> Outcome {
  match agreement(@survey.peaks[peak], strength, scale, @criteria) {
    :too_weak => :too_weak(peak)
    :agrees => :matched(peak)
    :too_strong => :buried(peak)
  }
}

// A line while the peaks are being weighed.
type Draft =
  | unweighed(Size)  // It's detectable, and has yet to be compared with this peak.
  | judged(Outcome)

// Picks the lines that have yet to be compared with the peak.
spec fn waiting_on(peak: Size, drafts: [Draft]) -> [Bool] {
  drafts.map(draft => draft == :unweighed(peak))
}

// Picks those, and the ones that are already assigned there.
spec fn bound_for(peak: Size, drafts: [Draft]) -> [Bool] {
  drafts.map(it => {
    it == :unweighed(peak) or it == :judged(:matched(peak)) or it == :judged(:buried(peak))
  })
}

// However its lines are weighed, each will have an outcome that's allowed, and no peak will be
// overloaded.
spec fn Trial.is_ready_to_weigh(self, drafts: [Draft], scale: F64) -> Bool {
  setting = @setting(scale)
  drafts.size == @lines.size
    and (every at in 0..@lines.size {
      match drafts[at] {
        :unweighed(peak) => setting.is_near(peak, @lines[at]) and setting.should_appear(@lines[at])
        :judged(:too_weak(_) | :uncounted(_)) => false
        :judged(outcome) => setting.allows(outcome, @lines[at])
      }
    })
    and every at in 0..@lines.size {
      if drafts[at] is :judged(:matched(peak) | :buried(peak)) {
        not setting.is_too_weak_for(peak, @lines, bound_for(peak, drafts))
      }
    }
}

// Judges each unweighed line by the total strength of such lines on its peak.
fn Trial.weigh_together(self, drafts: [Draft], scale: F64) -> List<Outcome> {
  spec setting = @setting(scale)
  proved require @is_ready_to_weigh(drafts, scale)

  claim result.size == @lines.size and setting.overloads_no_peak(@lines, result)
  claim every at in 0..@lines.size {
    setting.allows(result[at], @lines[at]) and result[at] is not :uncounted(_)
  }

  claim every at in 0..@lines.size {
    match drafts[at] {
      :unweighed(peak) =>
        result[at] == :matched(peak) or result[at] == :buried(peak) or result[at] == :too_weak(peak)
      :judged(outcome) => result[at] == outcome
    }
  }

  claim every at in 0..@lines.size {
    if result[at] is :too_weak(peak) {
      setting.is_too_weak_for(peak, @lines, waiting_on(peak, drafts))
        and setting.is_too_weak_for(peak, @lines, left_on(peak, result))
    }
  }

  var loads = Map<Size, F64>()
  for at, draft in drafts {
    invariant every peak: Size {
      identical(loads.get(peak) else 0.0, strength_of(@lines, waiting_on(peak, drafts), at))
    }

    if draft is :unweighed(peak) { loads.get_or_insert(peak, 0.0) += @lines[at].strength }
  }

  weighed = drafts.map(draft => match draft {
    :unweighed(peak) =>
      @outcome_on(peak, loads.get(peak) else panic("the line is part of its peak's load"), scale)
    :judged(outcome) => outcome
  })

  prove every at in 0..drafts.size {
    if drafts[at] is :unweighed(peak) {
      (weighed[at] == :too_weak(peak))
        == setting.is_too_weak_for(peak, @lines, waiting_on(peak, drafts))
    }
  }

  prove every at in 0..drafts.size {
    if weighed[at] is :too_weak(peak) {
      setting.is_too_weak_for(peak, @lines, left_on(peak, weighed))
    }
  } by {
    if weighed[at] is :too_weak(peak) {
      fairness.same_strength(@lines, waiting_on(peak, drafts), left_on(peak, weighed), @lines.size)
    }
  }

  prove every at in 0..drafts.size {
    if weighed[at] is :matched(peak) | :buried(peak) {
      not setting.is_too_weak_for(peak, @lines, judged_by(peak, weighed))
    }
  } by {
    if weighed[at] is :matched(peak) | :buried(peak) {
      // Either the peak already had a line, or it has just the ones that were weighed.
      setting.stays_too_weak(peak, @lines, judged_by(peak, weighed), bound_for(peak, drafts))
      setting.stays_too_weak(peak, @lines, judged_by(peak, weighed), waiting_on(peak, drafts))
    }
  }

  weighed
}

// Returns the most intense peak within tolerance that's enough for the line, other than `except`.
fn Trial.other_peak_for(self, line: Line, except: Size, scale: F64) -> Size? {
  claim match result {
    some(peak) => @setting(scale).is_strongest_other(peak, line, except)
    none => @setting(scale).has_no_other_peak(line, except)
  }

  tolerance = @criteria.tolerance
  (first, end) =
    @survey.peaks_in_reach(line.frequency, @velocity - tolerance, @velocity + tolerance)
  var strongest: Size? = none
  for at in first..end {
    invariant match strongest {
      none => every it in first..at { not @setting(scale).is_other_peak(it, line, except) }
      some(best) => @setting(scale).is_other_peak(best, line, except) and every it in first..at {
        if @setting(scale).is_other_peak(it, line, except) {
          @survey.peaks[it].intensity <= @survey.peaks[best].intensity
        }
      }
    }

    peak = @survey.peaks[at]
    if at == except or agreement(peak, line.strength, scale, @criteria) is :too_weak { continue }
    if strongest is some(other) and peak.intensity <= @survey.peaks[other].intensity { continue }
    strongest = at
  }

  strongest
}

// Picks the lines that are on the peak, and those that want to move there.
spec fn bidding_for(peak: Size, outcomes: [Outcome], wanted: [Size?]) -> [Bool] {
  range_list(0, min(outcomes.size, wanted.size))
    .map(at => outcomes[at].peak() == peak or wanted[at] == peak)
}

// A weak peak that happens to be nearer mustn't hide a line's own. So such a line moves to another,
// if that's enough for all that would move there and all that are nearest to it. Whether it moves
// or stays, it has to be weighed again.
fn Trial.after_moves(self, outcomes: [Outcome], scale: F64) -> List<Draft> {
  spec setting = @setting(scale)
  proved require outcomes.size == @lines.size and setting.overloads_no_peak(@lines, outcomes)
  proved require every at in 0..@lines.size {
    setting.allows(outcomes[at], @lines[at]) and outcomes[at] is not :uncounted(_)
  }

  claim @is_ready_to_weigh(result, scale)
  claim every at in 0..@lines.size {
    if result[at] is :unweighed(peak)
        and setting.is_too_weak_for(peak, @lines, waiting_on(peak, result)) {
      setting.has_nowhere_to_go(@lines[at], peak, @lines)
    }
  }

  wanted = List.filled_by(outcomes.size, at => {
    :too_weak(nearest) = outcomes[at] else return none
    @other_peak_for(@lines[at], nearest, scale)
  })

  var loads = Map<Size, F64>()
  for at, line in @lines {
    invariant every peak: Size {
      identical(
        loads.get(peak) else 0.0,
        strength_of(@lines, bidding_for(peak, outcomes, wanted), at),
      )
    }

    if outcomes[at].peak() is some(peak) { loads.get_or_insert(peak, 0.0) += line.strength }
    if wanted[at] is some(peak) { loads.get_or_insert(peak, 0.0) += line.strength }
  }

  moved: List<Draft> = List.filled_by(outcomes.size, at => {
    :too_weak(nearest) = outcomes[at] else return :judged(outcomes[at])
    other = wanted[at] else return :unweighed(nearest)
    load = loads.get(other) else panic("the line is part of the load on the peak that it wants")
    :unweighed(if @outcome_on(other, load, scale) is :too_weak(_) { nearest } else { other })
  })

  prove every at in 0..@lines.size {
    if wanted[at] is some(peak)
        and not setting.is_too_weak_for(peak, @lines, bidding_for(peak, outcomes, wanted)) {
      moved[at] == :unweighed(peak)
    } else if outcomes[at] is :too_weak(nearest) {
      moved[at] == :unweighed(nearest)
    } else {
      moved[at] == :judged(outcomes[at])
    }
  }

  prove every at in 0..@lines.size {
    if moved[at] is :judged(:matched(peak) | :buried(peak)) {
      not setting.is_too_weak_for(peak, @lines, bound_for(peak, moved))
    }
  } by {
    if moved[at] is :judged(:matched(peak) | :buried(peak)) {
      spec here = bound_for(peak, moved)
      spec bidding = bidding_for(peak, outcomes, wanted)
      if setting.is_too_weak_for(peak, @lines, bidding) {
        // No line moved there.
        prove is_subset(here, judged_by(peak, outcomes))
        setting.stays_too_weak(peak, @lines, here, judged_by(peak, outcomes))
      } else {
        prove is_subset(here, bidding)

        // The peak is enough for all that bid, and so for those that ended up on it.
        setting.stays_too_weak(peak, @lines, here, bidding)
      }
    }
  }

  prove every at in 0..@lines.size {
    if moved[at] is :unweighed(peak)
        and setting.is_too_weak_for(peak, @lines, waiting_on(peak, moved)) {
      setting.has_nowhere_to_go(@lines[at], peak, @lines)
    }
  } by {
    if wanted[at] is some(other) {
      spec bidding = bidding_for(other, outcomes, wanted)
      if setting.is_too_weak_for(other, @lines, bidding) {
        prove bidding[at] and is_subset(bidding, setting.within_reach(other, @lines))

        // The line stayed, and all that bid for the other peak are within reach of it.
        setting.stays_too_weak(other, @lines, bidding, setting.within_reach(other, @lines))
      } else {
        // The line moved, so its peak is enough.
        prove waiting_on(other, moved)[at] and is_subset(waiting_on(other, moved), bidding)
      }
    }
  }

  moved
}

// Judges the detectable lines, as if there were no others.
fn Trial.detectable_outcomes(self, scale: F64) -> List<Outcome> {
  claim @setting(scale).judges_fairly(@lines, result)
  claim @setting(scale).overloads_no_peak(@lines, result)
  claim every at in 0..@lines.size { result[at] is not :uncounted(_) }

  drafts: List<Draft> = @placements.map(line => {
    if line.signal.noise is none { return :judged(:out_of_band) }
    if not line.signal.is_detectable(scale, @criteria) { return :judged(:too_faint) }
    if line.peak is some(peak) { :unweighed(peak) } else { :judged(:absent) }
  })

  on_nearest = @weigh_together(drafts, scale)
  if not on_nearest.any(it => it is :too_weak(_)) { return on_nearest }

  // Once some lines have moved off a peak, it may be enough for those that stay.
  @weigh_together(@after_moves(on_nearest, scale), scale)
}

// Returns the undetectable lines that could account for their peaks. One that's enough, and is
// twice as strong as the rest, takes its peak alone. Lines that are more alike are a real blend.
fn Trial.faint_matches(self, scale: F64) -> Set<Size> {
  var matches = Set<Size>()
  for pile in @piles {
    peak = @survey.peaks[pile.peak]
    faint = pile.lines.filter(at => {
      not @placements[at].signal.is_detectable(scale, @criteria)
        and agreement(peak, @lines[at].strength, scale, @criteria) is not :too_weak
    })

    strongest = faint.max_by(at => @lines[at].strength) else continue
    total = faint.sum(at => F64(@lines[at].strength))
    top = @lines[strongest].strength
    if top * leeway >= 2.0 * (total - top) and agreement(peak, top, scale, @criteria) is :agrees {
      matches.add(strongest)
    } else if agreement(peak, total, scale, @criteria) is not :too_strong {
      matches.extend(faint)
    }
  }

  matches
}

// An undetectable line can take only a peak that the detectable ones left. It doesn't count for its
// molecule, since its absence wouldn't have counted against it.
pub fn Trial.outcomes(self, scale: F64) -> List<Outcome> {
  claim @setting(scale).judges_fairly(@lines, result)
  claim @setting(scale).overloads_no_peak(@lines, result)
  claim @setting(scale).keeps_faint_lines_apart(@lines, result)

  judged = @detectable_outcomes(scale)
  taken = Set.of(judged.filter_map(outcome => outcome.assigned_peak()))
  faint = @faint_matches(scale)
  outcomes = List.filled_by(judged.size, at => {
    peak = @placements[at].peak else return judged[at]
    is_free = judged[at] is :too_faint | :out_of_band and not taken.has(peak)
    if is_free and faint.has(at) { :uncounted(peak) } else { judged[at] }
  })

  // Assigning undetectable lines leaves the load on each peak as it was.
  prove every peak: Size {
    identical(
      strength_of(@lines, left_on(peak, judged), @lines.size),
      strength_of(@lines, left_on(peak, outcomes), @lines.size),
    )
      and identical(
        strength_of(@lines, judged_by(peak, judged), @lines.size),
        strength_of(@lines, judged_by(peak, outcomes), @lines.size),
      )
  } by {
    fairness.same_strength(@lines, left_on(peak, judged), left_on(peak, outcomes), @lines.size)
    fairness.same_strength(@lines, judged_by(peak, judged), judged_by(peak, outcomes), @lines.size)
  }

  outcomes
}

pub fn is_detectable_peak(peak: Peak, survey: Survey, criteria: Criteria) -> Bool {
  survey.noise_at(peak.frequency) is some(noise)
    and peak.intensity / criteria.sigma * leeway >= noise
}

// Returns the peaks that are themselves detectable, and that their lines account for together. One
// of those may be detectable, and buried by the rest.
fn Trial.explained_peaks(self, outcomes: [Outcome], scale: F64) -> Set<Size> {
  var peaks = Set<Size>()
  for pile in @piles {
    peak = @survey.peaks[pile.peak]
    if is_detectable_peak(peak, @survey, @criteria)
        and agreement(peak, pile.strength(@placements), scale, @criteria) is not :too_strong
        and pile.lines.any(at => outcomes[at].assigned_peak() == pile.peak) {
      peaks.add(pile.peak)
    }
  }

  peaks
}

pub fn Trial.fit(self, scale: F64) -> Fit {
  claim result.is_fair(@lines, @survey, @criteria)

  outcomes = @outcomes(scale)
  lone_peaks = blends.lone_peaks_of(@lines, outcomes, @survey, @criteria)
  tally = tally_of(@lines, outcomes, lone_peaks.size)
  is_faint = tally.peaks == 0 and tally.absences == 0
  faint_peaks = if is_faint { @explained_peaks(outcomes, scale) } else { Set<Size>() }
  Fit { velocity: @velocity, scale, outcomes, lone_peaks, faint_peaks, tally }
}
