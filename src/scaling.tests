import ./samples { fit_with, hertz, line, observed, peak, three_lines, usual }
import ./survey { Band }

test "there's no fit where no line falls on a peak" {
  expect fit_at(three_lines, observed([peak(90.0)]), 1001, usual) is none
  expect fit_at(three_lines, observed([]), 0, usual) is none
}

test "one odd intensity doesn't set the scale" {
  spectrum = observed([peak(90.0, each(0.5, 40.0)), peak(91.0, 2.0), peak(92.0, 2.0)])
  expect fit_at(three_lines, spectrum, 0, usual)?.scale == 2.0
}

test "of two peaks' scales, the lower is used" {
  expect fit_at(three_lines[..2], observed([peak(90.0, 2.0), peak(91.0)]), 0, usual)?.scale == 1.0
}

test "strong lines that couldn't be detected don't take over the scale" {
  far = [130.0, 131.0, 132.0]
  noisy_band = Band { low: hertz(125.0), high: hertz(135.0), noise: 10.0 }
  peaks = [peak(90.0), peak(91.0), peak(92.0)] + far.map(gigahertz => peak(gigahertz, 100.0))
  spectrum = Survey(peaks, observed([]).bands + [noisy_band].first_items(each(0, 1)))
  fit = fit_at(three_lines + far.map(gigahertz => line(gigahertz, 2.0)), spectrum, 0, usual)
  expect fit?.scale == 1.0 and fit?.tally.standing(usual) == :acceptable
}

test "undetectable lines don't drag down the scale of the peaks that they're on" {
  faint = [line(90.0, 0.125), line(91.0, 0.125), line(92.0, 0.125)]
  fit = fit_with(faint, [], Criteria { ..usual, factor: 1.0 })
  expect fit.scale == 1.0 and fit.tally.lone_peaks == 3
}

test "lines that are only detectable together set a scale at which each one is" {
  lines = [90.0, 91.0, 92.0].flat_map(gigahertz => List.filled(8, line(gigahertz, 0.125)))
  fit = fit_at(lines, observed([peak(90.0), peak(91.0), peak(92.0)]), 0, usual)
  expect fit?.scale == 1.6 and fit?.tally.peaks == 3 and fit?.tally.lone_peaks == 0
}

test "two strong lines under other molecules' peaks don't make the weak ones absent" {
  lines = three_lines + [line(93.0, 0.5), line(94.0, 0.5), line(95.0, 0.1)]
  peaks = [peak(90.0, 40.0), peak(91.0, 50.0), peak(92.0), peak(93.0, 0.5), peak(94.0, 0.5)]
  expect fit_at(lines, observed(peaks), 0, usual)?.outcomes
    == [:buried(0), :buried(1), :matched(2), :matched(3), :matched(4), :too_faint]
}

// The scale that three equal lines are given, if three of this strength are missing.
fn scale_with(intensities: [F64], missing: F64, more: [Line] = []) -> F64? {
  peaks = List.filled_by(intensities.size, at => peak(90.0 + F64(at), intensities[at]))
  lines = three_lines[..intensities.size] + List.filled(3, line(100.0, missing)) + more
  fit_at(lines, observed(peaks), 0, usual)?.scale
}

test "a scale under half the median isn't used" {
  expect scale_with([0.8, 0.8, 0.4], missing: 0.4) == 0.4
  expect scale_with([0.8, 0.8, 0.399], missing: 0.4) == 0.8
}

test "the lower of two peaks sets the limit on the scale" {
  expect scale_with([0.8, 0.2], missing: 0.8) == 0.2
}

test "a peak that buries its line has no say in the limit on the scale" {
  expect scale_with([8.0, 0.8, 0.2], missing: 0.8) == 0.2
}

test "for the limit on the scale, faint lines have their share of a peak" {
  faint = List.filled(8, line(90.0, 0.125))
  expect scale_with([0.8, 0.8, 0.2], missing: 0.8, more: faint) == 0.2
  expect scale_with([0.8, 0.8, 0.2], missing: 0.8, more: faint[1..]) == 0.8
}

test "the peak that a line passed on to counts toward the limit on the scale" {
  lines = three_lines + List.filled(3, line(100.0, 0.8))
  peaks = [peak(90.0, 0.01), peak(90.0, 0.8, 500), peak(91.0, 0.8), peak(92.0, 0.2)]
  expect fit_at(lines, observed(peaks), 0, usual)?.scale == 0.8
}

test "a peak below the noise doesn't give a scale at which strong missing lines are faint" {
  expect scale_with([0.8, 0.8, 0.18], missing: 0.8) == 0.8
}
