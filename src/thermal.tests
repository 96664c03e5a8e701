import ./samples { hertz, observed, usual }

fn thermal_line(gigahertz: F64, log_intensity: LogIntensity, energy: Wavenumber) -> ThermalLine {
  ThermalLine { frequency: hertz(gigahertz), log_intensity, lower_energy: energy }
}

// Each line's strength, as a multiple of the first's.
fn ratios(lines: [ThermalLine], kelvin: Kelvin) -> List<F64> {
  plain = Excited(lines, kelvin, observed([]), usual).lines
  plain.map(line => line.strength / plain[0].strength)
}

fn is_close(a: F64, b: F64) -> Bool { (a / b - 1.0).abs() < 1e-9 }

// The ticket's formula, as it's written.
fn plain_strength(line: ThermalLine, kelvin: F64) -> F64 {
  lower = 1.438777 * line.lower_energy
  upper = lower + 0.00004799243 * F64(line.frequency) / 1e6
  10.0.pow(line.log_intensity) * (-upper / kelvin).exp()
    / ((-lower / 300.0).exp() - (-upper / 300.0).exp())
}

test "strengths follow the formula" {
  (kelvin, as_float) = each((Kelvin(3), 3.0), (12.5, 12.5), (300, 300.0), (1000, 1000.0))
  lines = [
    thermal_line(0.5, -9.0, 0.0),
    thermal_line(90.0, -3.8686, 13.6567),
    thermal_line(900.0, -2.0, 800.0),
  ]

  for at, ratio in ratios(lines, kelvin) {
    expect is_close(ratio, plain_strength(lines[at], as_float) / plain_strength(lines[0], as_float))
  }
}

test "an energy that all the lines share changes no ratio, however high it is" {
  kelvin = each(Kelvin(3), 1000)
  low = [thermal_line(90.0, -4.0, 0.0), thermal_line(100.0, -5.0, 10.0)]
  high = low.map(line => ThermalLine { ..line, lower_energy: line.lower_energy + 99_990.0 })
  expect is_close(ratios(high, kelvin)[1], ratios(low, kelvin)[1])
}

test "strengths that span 200 powers of ten keep their ratio, whichever is in the band" {
  (strong, weak) = each((100.0, 200.0), (200.0, 100.0))
  lines = [thermal_line(strong, 99.0, 0.0), thermal_line(weak, -99.0, 0.0)].sorted_by(
    line => line.frequency
  )
  expected = plain_strength(lines[1], 50.0) / plain_strength(lines[0], 50.0)
  expect is_close(ratios(lines, 50)[1], expected)
}

test "a far stronger line outside the bands, or a far weaker one, doesn't flatten the rest" {
  lines: List<ThermalLine> = [thermal_line(90.0, -4.0, 5000.0), thermal_line(100.0, -5.0, 5010.0)]
  others = each(
    List.filled(1, thermal_line(200.0, 100.0, 0.0)),
    [thermal_line(110.0, -100.0, 100_000.0)],
    [thermal_line(110.0, -100.0, 100_000.0), thermal_line(200.0, 100.0, 0.0)],
  )
  expect is_close(ratios(lines + others, 3)[1], ratios(lines, 3)[1])
}

test "every line has a strength, at each end of each range" {
  var lines = List<ThermalLine>()
  for gigahertz in [0.001, 100.0, 1e6] {
    for log_intensity in [-100.0, 100.0] {
      for energy in [0.0, 100_000.0] { lines.push(thermal_line(gigahertz, log_intensity, energy)) }
    }
  }

  some_lines = lines[each(0..lines.size)..]
  expect ratios(some_lines, each(Kelvin(3), 1000)).size == some_lines.size
}

test "any line has a strength at any temperature" (lines: List<ThermalLine>, kelvin: Kelvin) {
  expect ratios(lines, kelvin).size == lines.size
}

test "lines at one frequency are sorted by their strengths at the temperature" {
  cold = ThermalLine { ..thermal_line(90.0, -5.0, 0.0), transition: "cold" }
  hot = ThermalLine { ..thermal_line(90.0, -4.0, 100.0), transition: "hot" }
  expect Excited([cold, hot], 10, observed([]), usual).lines[0].transition == "hot"
  expect Excited([hot, cold], 300, observed([]), usual).lines[0].transition == "cold"
}
