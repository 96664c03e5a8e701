// Where a molecule's lines fall at one velocity, and the scales that their peaks suggest.
import ./catalog { Line }
import ./criteria { Criteria, leeway }
import ./doppler { Velocity }
import ./survey { Level, Survey, is_quietest }

pub data Placement {
  strength: Level,
  noise: Level?,  // none outside the bands
  peak: Size?,    // the nearest within tolerance
}

pub spec fn Placement.describes(
  self,
  line: Line,
  survey: Survey,
  velocity: Velocity,
  criteria: Criteria,
) -> Bool {
  identical(@strength, line.strength)
    and is_quietest(@noise, survey.bands, doppler.shifted(line.frequency, velocity))
    and match @peak {
      some(peak) => survey.is_near(peak, line.frequency, velocity, criteria.tolerance)
      none => every peak in 0..survey.peaks.size {
        not survey.is_near(peak, line.frequency, velocity, criteria.tolerance)
      }
    }
}

pub fn Placement.new(
  line: Line,
  survey: Survey,
  velocity: Velocity,
  criteria: Criteria,
) -> Placement {
  claim result.describes(line, survey, velocity, criteria)

  Placement {
    strength: line.strength,
    noise: survey.noise_at(doppler.shifted(line.frequency, velocity)),
    peak: survey.peak_under(line.frequency, velocity, criteria.tolerance),
  }
}

pub fn Placement.is_detectable(self, scale: F64, criteria: Criteria) -> Bool {
  @noise is some(level) and scale * @strength / criteria.sigma * leeway >= level
}

// Lines become detectable in falling order of this, as the scale rises.
fn Placement.prominence(self) -> (F64, F64) {
  (if @noise is some(level) { @strength / level } else { 0.0 }, @strength)
}

// The indexes of the lines that fall on one peak, the most prominent first.
pub data Pile { peak: Size, lines: List<Size> }

// Returns the piles in order of their most prominent lines.
pub fn piles_of(placements: [Placement]) -> List<Pile> {
  var landed = List<(Size, Size)>()
  for at, line in placements {
    if line.peak is some(peak) { landed.push((at, peak)) }
  }

  landed.sort_with((a, b) => placements[a.0].prominence() > placements[b.0].prominence())
  var lines_by_peak = Map<Size, List<Size>>()
  for (at, peak) in landed { lines_by_peak.get_or_insert(peak, []).push(at) }
  lines_by_peak.map((peak, lines) => Pile { peak, lines })
}

// The scale at which all of the pile's lines together would be exactly as intense as its peak.
fn Pile.scale(self, placements: [Placement], survey: Survey) -> F64 {
  survey.peaks[@peak].intensity / @lines.sum(at => F64(placements[at].strength))
}

// The same for just its first line, and any others that would be detectable at the result.
fn Pile.detectable_scale(self, placements: [Placement], survey: Survey, criteria: Criteria) -> F64 {
  intensity = survey.peaks[@peak].intensity
  var total = F64(placements[@lines[0]].strength)
  for at in @lines[1..] {
    line = placements[at]
    if not line.is_detectable(intensity / (total + line.strength), criteria) { break }
    total += line.strength
  }

  intensity / total
}

// Returns the scales of the three most prominent piles: the median, and then the others from the
// lowest. Other piles have no say, since a catalog has so many weak lines that some always fall on
// other molecules' peaks.
//
// For rule 3, a scale that detectable lines set has to stay in this list when undetectable lines
// are added. Those are less prominent, so they can't push its pile out of the first three, and
// `detectable_scale` leaves them out of its sum.
pub fn trial_scales(
  piles: [Pile],
  placements: [Placement],
  survey: Survey,
  criteria: Criteria,
) -> List<F64> {
  leaders = piles.first_items(3)
  if leaders.is_empty() { return [] }
  whole = leaders.map(pile => pile.scale(placements, survey)).sorted_by(scale => scale)
  detectable = leaders.map(pile => pile.detectable_scale(placements, survey, criteria))
  var scales: List<F64> = [whole[(whole.size - 1) / 2]]
  for scale in (whole + detectable).sorted_by(scale => scale) { scales.push_unique(scale) }
  scales
}
