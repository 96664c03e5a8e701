// Where a molecule's lines fall at one velocity, and the scale that each of their peaks suggests.
import ./catalog { Line }
import ./criteria { Criteria, leeway }
import ./doppler { Velocity }
import ./survey { Level, Survey, is_quietest }

// A line's strength, and the noise where it falls.
pub data Signal {
  strength: Level,
  noise: Level?,  // none outside the bands
}

pub fn Signal.new(line: Line, survey: Survey, velocity: Velocity) -> Signal {
  claim identical(result.strength, line.strength)
  claim is_quietest(result.noise, survey.bands, doppler.shifted(line.frequency, velocity))

  noise = survey.noise_at(doppler.shifted(line.frequency, velocity))
  Signal { strength: line.strength, noise }
}

pub fn Signal.is_detectable(self, scale: F64, criteria: Criteria) -> Bool {
  @noise is some(level) and scale * @strength / criteria.sigma * leeway >= level
}

// Lines become detectable in falling order of this, as the scale rises.
pub fn Signal.prominence(self) -> (F64, F64) {
  (if @noise is some(level) { @strength / level } else { 0.0 }, @strength)
}

pub data Placement {
  signal: Signal,
  peak: Size?,  // the nearest within tolerance
}

pub spec fn Placement.describes(
  self,
  line: Line,
  survey: Survey,
  velocity: Velocity,
  criteria: Criteria,
) -> Bool {
  identical(@signal.strength, line.strength)
    and is_quietest(@signal.noise, survey.bands, doppler.shifted(line.frequency, velocity))
    and match @peak {
      some(peak) => survey.is_near(peak, line.frequency, velocity, criteria.tolerance)
      none => every peak in 0..survey.peaks.size {
        not survey.is_near(peak, line.frequency, velocity, criteria.tolerance)
      }
    }
}

pub fn Placement.new(
  line: Line,
  survey: Survey,
  velocity: Velocity,
  criteria: Criteria,
) -> Placement {
  claim result.describes(line, survey, velocity, criteria)

  Placement {
    signal: Signal(line, survey, velocity),
    peak: survey.peak_under(line.frequency, velocity, criteria.tolerance),
  }
}

// The indexes of the lines that fall on one peak, the most prominent first.
pub data Pile { peak: Size, lines: List<Size> }

// Returns the piles in order of their most prominent lines.
pub fn piles_of(placements: [Placement]) -> List<Pile> {
  var landed = List<(Size, Size)>()
  for at, line in placements {
    if line.peak is some(peak) { landed.push((at, peak)) }
  }

  landed.sort_with(
    (a, b) => placements[a.0].signal.prominence() > placements[b.0].signal.prominence()
  )
  var lines_by_peak = Map<Size, List<Size>>()
  for (at, peak) in landed { lines_by_peak.get_or_insert(peak, []).push(at) }
  lines_by_peak.map((peak, lines) => Pile { peak, lines })
}

// The scale at which the pile's first line, with any others that are detectable at the result, is
// exactly as intense as its peak. Returns none if even the first isn't detectable then.
pub fn Pile.scale(self, placements: [Placement], survey: Survey, criteria: Criteria) -> F64? {
  intensity = survey.peaks[@peak].intensity
  var scale: F64? = none, total = 0.0
  for at in @lines {
    total += placements[at].signal.strength
    if not placements[at].signal.is_detectable(intensity / total, criteria) { break }
    scale = intensity / total
  }

  scale
}

pub fn Pile.strength(self, placements: [Placement]) -> F64 {
  @lines.sum(at => F64(placements[at].signal.strength))
}

// The scale at which all of the pile's lines, however faint, add up to its peak.
pub fn Pile.shared_scale(self, placements: [Placement], survey: Survey) -> F64 {
  survey.peaks[@peak].intensity / @strength(placements)
}
