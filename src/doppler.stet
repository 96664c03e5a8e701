// Frequencies, velocities, and the Doppler shift that links them.
//
// The shift follows the radio convention, observed = rest * (1 - velocity / c), so one velocity
// moves every frequency by the same proportion. A positive velocity is away from the observer.

pub const speed_of_light = 299_792_458  // in meters per second

// In hertz, from 1 MHz to the near ultraviolet.
pub type Frequency = Int where 1_000_000 <= it <= 1_000_000_000_000_000

// In meters per second.
pub type Velocity = Int where -speed_of_light < it < speed_of_light

// As people write them. A value's `units` are hertz, or meters per second.
pub type Megahertz = Decimal(6)
pub type KilometersPerSecond = Decimal(3)

// Returns where a line appears when its source moves at `velocity`, to the nearest hertz.
pub fn shifted(rest: Frequency, velocity: Velocity) -> Int {
  claim 2 * (result * speed_of_light - rest * (speed_of_light - velocity)).abs() <= speed_of_light
  claim 2 * (result * speed_of_light - rest * (speed_of_light - velocity)) > -speed_of_light

  // A cloud's shift nearly always fits in an Int, which is much quicker to divide.
  if rest.checked_mul(velocity) is some(shift) and -(1 << 62) < shift < 1 << 62 {
    return rest + (speed_of_light / 2 - shift).floor_div(speed_of_light)
  }

  rest.mul_div(speed_of_light - velocity, speed_of_light, :half_up)
    else panic("a shift less than doubles a frequency")
}

// Returns the velocity that would move `rest` to `observed`, to the nearest meter per second. For
// frequencies that are far apart, that's faster than light.
pub fn implied_velocity(rest: Frequency, observed: Frequency) -> Int {
  claim 2 * (result * rest - (rest - observed) * speed_of_light).abs() <= rest

  (rest - observed).mul_div(speed_of_light, rest, :half_up)
    else panic("no frequency is over a billion times another")
}

// If a peak is within tolerance of a line, then so is any that lies between the two. The rounding
// of frequencies and of velocities could have spoiled that.
pub proof fn nearer_is_near(
  rest: Frequency,
  velocity: Velocity,
  tolerance: Int,
  nearer: Frequency,
  farther: Frequency,
) {
  spec predicted = shifted(rest, velocity)
  spec near_offset = implied_velocity(rest, nearer) - velocity
  spec far_offset = implied_velocity(rest, farther) - velocity
  claim if far_offset.abs() <= tolerance
      and (predicted <= nearer <= farther or farther <= nearer < predicted) {
    near_offset.abs() <= tolerance
  }
}

// Returns the lowest velocity that shifts `rest` to below `frequency`.
pub fn first_velocity_below(rest: Frequency, frequency: Int) -> Int {
  // A shifted line rounds to below the frequency once it's over half a hertz short of it.
  boundary = (2 * frequency - 1).mul_div(speed_of_light, 2 * rest, :ceiling)
    else panic("no frequency is over a billion times another")
  speed_of_light - boundary + 1
}
