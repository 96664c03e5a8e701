// At this frequency, one hertz is one meter per second.
const rest = doppler.speed_of_light

fn survey_of(offsets: [Int]) -> Survey {
  Survey(offsets.map(offset => Peak { frequency: rest + offset, intensity: 1.0 }), [])
}

test "a peak at the edge of the tolerance is matched, and one beyond it isn't" {
  survey = survey_of([-5000])
  expect survey.peak_under(rest, each(4500, 5000, 5500), 500) == 0
  expect survey.peak_under(rest, each(4499, 5501, -5000), 500) is none
}

test "a line takes the nearer peak, or the lower in a tie" {
  survey = survey_of([100, -100])
  expect survey.peak_under(rest, -1, 500) == 1
  expect survey.peak_under(rest, each(0, 1), 500) == 0
}

test "the peak under a line is the one that a look at every peak finds" (
  offsets: Set<i8>,
  velocity: i8,
  slack: u8,
) {
  survey = survey_of(offsets.keys().map(offset => Int(offset)))
  tolerance = Int(slack) + 1
  distances = survey.peaks.map(peak => (peak.frequency - (rest - Int(velocity))).abs())
  is_near = distances.any(distance => distance <= tolerance)
  expected = if is_near { distances.find_min_by(distance => distance) } else { none }
  expect survey.peak_under(rest, Int(velocity), tolerance) == expected
}

test "bands include their edges, and the quietest of those that overlap counts" {
  survey = Survey(
    [],
    [
      Band { low: rest + 10, high: rest + 30, noise: 2.0 },
      Band { low: rest, high: rest + 20, noise: 1.0 },
      Band { low: rest + 40, high: rest + 50, noise: 3.0 },
    ],
  )

  expect survey.noise_at(rest + each(-1, 31, 39, 51)) is none
  expect survey.noise_at(rest + each(0, 10, 20)) == 1.0
  expect survey.noise_at(rest + each(21, 30)) == 2.0
  expect survey.noise_at(rest + each(40, 50)) == 3.0
}
