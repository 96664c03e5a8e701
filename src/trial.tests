import ./samples { fit_with, hertz, line, observed, peak, three_lines, usual }
import ./scaling { fit_at }
import ./survey { Band }

test "a detectable line with no peak is absent" {
  fit = fit_with([line(100.0, each(0.1875, 50.0))], [])
  expect fit.outcomes == [:matched(0), :matched(1), :matched(2), :absent]
  expect fit.tally.score() == 2
}

test "a line that's faint or outside the bands costs nothing" {
  fit = fit_with([line(100.0, 0.187), line(120.001, 50.0), line(79.999, 50.0)], [])
  expect fit.outcomes[3..] == [:too_faint, :out_of_band, :out_of_band]
  expect fit.tally == fit_with([], []).tally
}

test "it's the shifted frequency that has to be in a band" {
  lines = [line(90.0), line(80.001), line(120.001)]
  fit = fit_at(lines, observed([peak(90.0, velocity: 9000)]), 9000, usual)
  expect fit?.outcomes == [:matched(0), :out_of_band, :absent]
}

test "a peak has to be within the factor of its prediction" {
  expect fit_with([line(100.0)], [peak(100.0, each(0.2, 5.0))]).outcomes[3] == :matched(3)
  expect fit_with([line(100.0)], [peak(100.0, 5.1)]).outcomes[3] == :buried(3)
  expect fit_with([line(100.0)], [peak(100.0, 0.19)]).outcomes[3] == :too_weak(3)
}

test "a line passes over a nearer peak that's too weak to be it" {
  expect fit_with([line(100.0)], [peak(100.0, 0.1), peak(100.0, 1.0, -1000)]).outcomes[3]
    == :matched(4)
  expect fit_with([line(100.0)], [peak(100.0, 0.1), peak(100.0, 1.0, -1001)]).outcomes[3]
    == :too_weak(3)
}

test "a line that passes over a weak peak takes the strongest of the others" {
  peaks = [peak(100.0, 0.5, 600), peak(100.0, 0.1), peak(100.0, 2.0, -700), peak(100.0, 1.0, -800)]
  expect fit_with([line(100.0)], peaks).outcomes[3] == :matched(5)
}

test "lines that are too much for one peak together spread out to a weaker one nearby" {
  lines = [line(100.0), line(100.0005)]
  shared_peak = peak(100.0, 0.375, -700)
  expect fit_with(lines, [shared_peak]).outcomes[3..] == [:too_weak(3), :too_weak(3)]
  expect fit_with(lines, [shared_peak, peak(100.0, 0.25, 900)]).outcomes[3..]
    == [:matched(3), :matched(4)]
}

test "a line doesn't move to a peak that's too weak for it and the lines that are there" {
  (intensity, outcome) = each((0.4, Outcome.matched(4)), (0.39, Outcome.too_weak(3)))
  peaks = [peak(100.0, 0.1), peak(100.0002, intensity)]
  expect fit_with([line(100.0), line(100.0002)], peaks).outcomes[3..] == [outcome, :matched(4)]
}

test "lines that move to one peak add up to match it" {
  fit = fit_with(List.filled(12, line(100.0, 0.25)), [peak(100.0, 0.1), peak(100.0, 3.0, -700)])
  expect fit.outcomes[3..].all(outcome => outcome == :matched(4))
}

test "a faint line doesn't claim a strong peak, or blend with a strong line" {
  fit = fit_with([line(92.0001, 0.001), line(100.0, 0.001)], [peak(100.0)])
  expect fit.outcomes[3..] == [:too_faint, :too_faint]
  expect fit.tally.lone_peaks == 3
}

test "an undetectable line doesn't blend with a detectable one, or one twice as strong" {
  (stronger, weaker, outcome, lone_peaks) =
    each((0.1875, 0.187, Outcome.matched(3), 4), (0.125, 0.0625, Outcome.uncounted(3), 3))
  fit = fit_with([line(100.0, stronger), line(100.0001, weaker)], [peak(100.0, 0.2)])
  expect fit.outcomes[3..] == [outcome, :too_faint]
  expect fit.tally.lone_peaks == lone_peaks
}

test "a peak that two undetectable lines make between them is assigned to both" {
  fit = fit_with([line(100.0, 0.125), line(100.0, each(0.125, 0.07))], [peak(100.0, 0.25)])
  expect fit.outcomes[3..] == [:uncounted(3), :uncounted(3)]
  expect fit.tally == fit_with([], []).tally
}

test "a strong line just outside the band doesn't blend with one inside, or make it absent" {
  fit = fit_with([line(120.0), line(120.0001, each(1.0, 50.0))], [peak(120.0)])
  expect fit.outcomes[3..] == [:matched(3), :out_of_band]
}

test "undetectable lines don't add up to make a peak too weak" {
  fit = fit_with([line(100.0, 0.5)] + List.filled(3, line(100.0, 0.125)), [peak(100.0, 0.125)])
  expect fit.outcomes[3..] == [:matched(3), :too_faint, :too_faint, :too_faint]
}

test "an undetectable line doesn't share the peak that a line passed on to" {
  fit = fit_with([line(100.0), line(100.0004, 0.125)], [peak(100.0, 0.1), peak(100.0, 0.5, -900)])
  expect fit.outcomes[3..] == [:matched(4), :too_faint]
}

test "lines on one peak add up, and count as one peak" {
  fit = fit_with(List.filled(12, line(100.0, 0.25)), [peak(100.0, 3.0)])
  expect fit.outcomes[3..].all(outcome => outcome == :matched(3))
  expect (fit.tally.peaks, fit.tally.lone_peaks) == (4, 3)
}

test "undetectable lines add up to account for a peak" {
  fit = fit_with(List.filled(12, line(100.0, 0.0625)), [peak(100.0, 0.75)])
  expect fit.outcomes[3..].all(outcome => outcome == :uncounted(3))
}

test "peaks of many lines, each far below the noise, are explained though none matches" {
  lines = [90.0, 91.0].flat_map(gigahertz => List.filled(40, line(gigahertz)))
  spectrum = observed([peak(90.0, 0.2), peak(91.0, 0.2)])
  expect fit_at(lines, spectrum, 0, usual)?.faint_peaks == Set.of([0, 1])
  expect fit_at(lines[..40], spectrum, 0, usual) is none
}

test "a detectable line that's buried by its molecule's faint ones helps to explain their peak" {
  group = List.filled(7, 0.18) + [0.19]
  lines = [90.0, 91.0].flat_map(gigahertz => group.map(strength => line(gigahertz, strength)))
    + List.filled(8, line(100.0, 0.18))
  fit = fit_at(lines, observed([peak(90.0, 1.45), peak(91.0, 1.45)]), 0, usual)
  expect fit?.outcomes[7] == :buried(0) and fit?.tally.standing(usual) == :faint
}

test "a line at exactly sigma times the noise is detectable" {
  (noise, strength) = each((0.05, 0.15), (0.1, 0.3), (0.2, 0.6))
  band = Band { low: hertz(80.0), high: hertz(120.0), noise }
  spectrum = Survey([peak(90.0), peak(91.0), peak(92.0)], [band])
  expect fit_at(three_lines + [line(100.0, strength)], spectrum, 0, usual)?.outcomes[3] == :absent
}

test "peaks in exact proportion to their lines agree, even with a factor of 1" {
  lines = [line(90.0, 2.0), line(91.0, 3.0), line(92.0, 7.0)]
  spectrum = observed([peak(90.0, 0.2), peak(91.0, 0.3), peak(92.0, 0.7)])
  expect fit_at(lines, spectrum, 0, Criteria { ..usual, factor: 1.0 })?.outcomes
    == [:matched(0), :matched(1), :matched(2)]
}
