// The thresholds that the user chooses.
import ./catalog { Spacing }
import ./doppler { Velocity }
import ./survey { Tolerance }

pub type PeakCount = Int where it >= 1
pub type Percent = Int where 0 <= it <= 100
pub type Multiple = F64 where 1.0 <= it <= 1e6, "has to be from 1 to 1e6"

// A value that's exactly at a limit meets it. Comparisons allow this much for rounding, which could
// otherwise put it on either side.
pub const leeway = 1.0 + 1e-9

pub data Criteria {
  min_velocity: Velocity,
  max_velocity: Velocity,
  tolerance: Tolerance,
  required_peaks: PeakCount,

  // A line should have appeared if it's predicted at this many times the noise.
  sigma: Multiple,

  // A peak agrees with a prediction if neither is over this many times the other.
  factor: Multiple,

  // How much of the strength that should have appeared may be absent.
  max_absent: Percent,

  // How far apart a line's hyperfine components may be. With none, every line stands alone.
  hyperfine: Spacing? = none,
} where min_velocity <= max_velocity
