const carbon_monoxide = 115_271_201_800

test "a receding cloud lowers a frequency, and an approaching one raises it" {
  expect shifted(carbon_monoxide, 0) == carbon_monoxide
  expect shifted(carbon_monoxide, 9000) == 115_267_741_270
  expect shifted(carbon_monoxide, -9000) == 115_274_662_330
}

test "the shift is in proportion to the frequency" {
  expect shifted(speed_of_light, 5800) == speed_of_light - 5800
  expect shifted(100 * speed_of_light, 5800) == 100 * (speed_of_light - 5800)
}

test "the widest pairs of frequencies have a velocity" {
  expect implied_velocity(1_000_000, 1_000_000_000_000_000) == -999_999_999 * speed_of_light
  expect implied_velocity(1_000_000_000_000_000, 1_000_000) == speed_of_light
}

// Above 300 MHz, a hertz is less than a meter per second, so rounding loses nothing.
type Microwave = Frequency where it > speed_of_light

test "a shift gives back its velocity" (rest: Microwave, velocity: Velocity) {
  observed = Frequency.of(shifted(rest, velocity)) else return
  expect implied_velocity(rest, observed) == velocity
}

test "a line drops below a frequency at just the velocity that's given" (
  rest: Frequency,
  velocity: Velocity,
) {
  frequency = shifted(rest, velocity)
  first = first_velocity_below(rest, frequency)
  expect first > velocity
  if first < speed_of_light {
    expect shifted(rest, first) < frequency <= shifted(rest, first - 1)
  }
}
