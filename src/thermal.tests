import ./samples { hertz, observed, plain_strength, usual }
import ./survey { Peak }

fn thermal_line(gigahertz: F64, log_intensity: LogIntensity, energy: Wavenumber) -> ThermalLine {
  ThermalLine { frequency: hertz(gigahertz), log_intensity, lower_energy: energy }
}

// Each line's strength, as a multiple of the first's.
fn ratios(lines: [ThermalLine], kelvin: Kelvin) -> List<F64> {
  plain = Excited(lines, kelvin, observed([]), usual).lines
  plain.map(line => line.strength / plain[0].strength)
}

fn is_close(a: F64, b: F64) -> Bool { (a / b - 1.0).abs() < 1e-9 }

test "strengths follow the formula" {
  (kelvin, as_float) = each((Kelvin(3), 3.0), (12.5, 12.5), (300, 300.0), (1000, 1000.0))
  lines = [
    thermal_line(0.5, -9.0, 0.0),
    thermal_line(90.0, -3.8686, 13.6567),
    thermal_line(900.0, -2.0, 800.0),
  ]

  for at, ratio in ratios(lines, kelvin) {
    expect is_close(ratio, plain_strength(lines[at], as_float) / plain_strength(lines[0], as_float))
  }
}

test "an energy that all the lines share changes no ratio, however high it is" {
  kelvin = each(Kelvin(3), 1000)
  low = [thermal_line(90.0, -4.0, 0.0), thermal_line(100.0, -5.0, 10.0)]
  high = low.map(line => ThermalLine { ..line, lower_energy: line.lower_energy + 99_990.0 })
  expect is_close(ratios(high, kelvin)[1], ratios(low, kelvin)[1])
}

test "strengths that span 200 powers of ten keep their ratio, whichever is in the band" {
  (strong, weak) = each((100.0, 200.0), (200.0, 100.0))
  lines = [thermal_line(strong, 99.0, 0.0), thermal_line(weak, -99.0, 0.0)].sorted_by(
    line => line.frequency
  )
  expected = plain_strength(lines[1], 50.0) / plain_strength(lines[0], 50.0)
  expect is_close(ratios(lines, 50)[1], expected)
}

test "a far stronger line outside the bands, or a far weaker one, doesn't flatten the rest" {
  lines: List<ThermalLine> = [thermal_line(90.0, -4.0, 5000.0), thermal_line(100.0, -5.0, 5010.0)]
  others = each(
    List.filled(1, thermal_line(200.0, 100.0, 0.0)),
    [thermal_line(110.0, -100.0, 100_000.0)],
    [thermal_line(110.0, -100.0, 100_000.0), thermal_line(200.0, 100.0, 0.0)],
  )
  expect is_close(ratios(lines + others, 3)[1], ratios(lines, 3)[1])
}

test "every line has a strength, at each end of each range" {
  var lines = List<ThermalLine>()
  for gigahertz in [0.001, 100.0, 1e6] {
    for log_intensity in [-100.0, 100.0] {
      for energy in [0.0, 100_000.0] { lines.push(thermal_line(gigahertz, log_intensity, energy)) }
    }
  }

  some_lines = lines[each(0..lines.size)..]
  expect ratios(some_lines, each(Kelvin(3), 1000)).size == some_lines.size
}

test "any line has a strength at any temperature" (lines: List<ThermalLine>, kelvin: Kelvin) {
  expect ratios(lines, kelvin).size == lines.size
}

test "lines at one frequency are sorted by their strengths at the temperature" {
  cold = ThermalLine { ..thermal_line(90.0, -5.0, 0.0), transition: "cold" }
  hot = ThermalLine { ..thermal_line(90.0, -4.0, 100.0), transition: "hot" }
  expect Excited([cold, hot], 10, observed([]), usual).lines[0].transition == "hot"
  expect Excited([hot, cold], 300, observed([]), usual).lines[0].transition == "cold"
}

// Lines at 90, 100, 110 GHz and so on, whose upper levels are these, in kelvin.
fn ladder(levels: [F64]) -> List<ThermalLine> {
  List.filled_by(levels.size, at => {
    gigahertz = 90.0 + 10.0 * F64(at)
    thermal_line(gigahertz, -4.0, (levels[at] - 0.04799243 * gigahertz) / 1.438777)
  })
}

fn peaks_of(lines: [ThermalLine], kelvin: F64) -> List<Peak> {
  lines.map(line => Peak { frequency: line.frequency, intensity: plain_strength(line, kelvin) })
}

// What peaks that were made at `truth` give, when each line is matched to its own at `judged_at`.
fn given(levels: [F64], truth: F64, judged_at: Kelvin = 20) -> Kelvin? {
  lines = ladder(levels)
  spectrum = observed(peaks_of(lines, truth))
  outcomes = List.filled_by(lines.size, at => Outcome.matched(at))
  Excited(lines, judged_at, spectrum, usual).given_by(outcomes, spectrum)
}

test "exact peaks give their own temperature, rounded, wherever they were judged" {
  expect given([10.0, 30.0, 70.0], each(41.26, 41.34), each(Kelvin(3), 41.3, 1000)) == 41.3
}

test "two peaks give no temperature" { expect given([10.0, 70.0], 40.0) is none }

test "a temperature is given only if it rounds to one from 3 to 1000" {
  expect given([10.0, 12.0, 15.0], 2.96) == 3
  expect given([10.0, 12.0, 15.0], 2.94) is none
  expect given([10.0, 200.0, 400.0], 1000.04) == 1000
  expect given([10.0, 200.0, 400.0], each(1000.06, -50.0, F64.infinity())) is none
}

test "the peaks' levels have to span a quarter of the temperature that they give" {
  expect given([15.0, 20.01, 10.0], 40.0, each(Kelvin(5), 320)) == 40
  expect given([15.0, 19.99, 10.0], 40.0, each(Kelvin(5), 320)) is none
  expect given([10.0, 10.0, 10.0], 40.0) is none
}

test "only matched lines have a say in the temperature" {
  lines = ladder([10.0, 30.0, 70.0, 200.0])
  var peaks = peaks_of(lines, 40.0)
  peaks[3].intensity *= 100.0
  spectrum = observed(peaks)
  last = each(Outcome.buried(3), :too_weak(3), :uncounted(3), :uncounted(2), :absent)
  excited = Excited(lines, 20, spectrum, usual)
  expect excited.given_by([:matched(0), :matched(1), :matched(2), last], spectrum) == 40
  expect excited.given_by([:matched(0), :matched(1), :matched(1), last], spectrum) is none
}

test "lines too weak for a Line still give their true temperature" {
  expect given([10.0, 2000.0, 2500.0, 3000.0], 900.0, 3) == 900
}
