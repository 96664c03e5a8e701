import ./samples { fit_with, hertz, joined_fit_with, line, peak, usual }
import ./scaling { fit_at }
import ./survey { Band }

test "absent lines contradict a molecule by their share of its strength" {
  expect not fit_with([line(100.0, 0.75)], []).tally.is_contradicted(usual)
  expect fit_with([line(100.0, 0.76)], []).tally.is_contradicted(usual)
  expect fit_with([line(100.0, 0.2)], []).tally.is_contradicted(Criteria { ..usual, max_absent: 0 })
  expect not fit_with([], []).tally.is_contradicted(Criteria { ..usual, max_absent: 0 })
}

test "the most extreme levels still give a share" {
  lines = [line(90.0, each(1e-100, 1e100)), line(91.0, each(1e-100, 1e100))]
  band = Band { low: hertz(80.0), high: hertz(120.0), noise: 1e-100 }
  spectrum = Survey([peak(90.0, each(1e-100, 1e100))], [band])
  fit = fit_at(lines, spectrum, 0, Criteria { ..usual, sigma: 1.0 }) else panic("it fits")
  expect fit.outcomes[0] == :matched(0)
  expect fit.tally.absent_percent().is_finite()
}

test "a missing line counts once, with the strength of its detectable components" {
  triplet = [line(100.0, 0.25), line(100.001, 0.125), line(100.002, 0.5)]
  tally = joined_fit_with(triplet + [line(101.0, 0.25)], []).tally
  expect (tally.absences, tally.score(), tally.absent_percent()) == (2, 1, 25.0)
}

test "the missing part of a line counts once, on both sides of the part that's found" {
  triplet = [line(100.0), line(100.001), line(100.002)]
  fit = joined_fit_with(triplet, [peak(100.001), peak(100.002, 0.1)])
  expect fit.outcomes[3..] == [:absent, :matched(3), :too_weak(4)]
  expect (fit.tally.peaks, fit.tally.absences, fit.tally.absent_strength) == (4, 1, 2.0)
}
