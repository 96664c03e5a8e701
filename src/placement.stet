// Where a molecule's lines fall at one velocity, and the scales that their peaks suggest.
import ./catalog { Line }
import ./criteria { Criteria }
import ./doppler { Frequency, Velocity }
import ./survey { Level, Survey }

pub data Placement {
  frequency: Frequency,  // at rest
  strength: Level,
  noise: Level?,  // none outside the bands
  peak: Size?,    // the nearest within tolerance
}

pub fn Placement.new(
  line: Line,
  survey: Survey,
  velocity: Velocity,
  criteria: Criteria,
) -> Placement {
  Placement {
    frequency: line.frequency,
    strength: line.strength,
    noise: survey.noise_at(doppler.shifted(line.frequency, velocity)),
    peak: survey.peak_under(line.frequency, velocity, criteria.tolerance),
  }
}

pub fn Placement.is_detectable(self, scale: F64, criteria: Criteria) -> Bool {
  @noise is some(level) and scale * @strength / criteria.sigma >= level
}

// The indexes of the lines that fall on one peak.
pub data Pile { peak: Size, lines: List<Size> }

pub fn piles_of(placements: [Placement]) -> List<Pile> {
  var lines_by_peak = Map<Size, List<Size>>()
  for at, line in placements {
    if line.peak is some(peak) { lines_by_peak.get_or_insert(peak, []).push(at) }
  }

  lines_by_peak.map((peak, lines) => Pile { peak, lines })
}

fn Pile.strength(self, placements: [Placement]) -> F64 {
  @lines.sum(at => F64(placements[at].strength))
}

// Returns the median and then the lowest of the three strongest piles' scales, since hidden blends
// only ever make peaks stronger. Weaker piles have no say, since a catalog has so many weak lines
// that some always fall on other molecules' peaks.
pub fn trial_scales(piles: [Pile], placements: [Placement], survey: Survey) -> List<F64> {
  by_strength = piles.sorted_by(pile => -pile.strength(placements))
  scales = by_strength.first_items(3)
    .map(pile => survey.peaks[pile.peak].intensity / pile.strength(placements))
    .sorted_by(scale => scale)
  if scales.size == 3 { [scales[1], scales[0]] } else { copy scales.first_items(1) }
}
