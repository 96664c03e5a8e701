import ./samples { fit_with, joined, joined_fit_with, line, peak }

test "a peak isn't a line's own if an absent line is near enough to have shared it" {
  expect fit_with([line(92.0006, 0.5)], []).lone_peaks == Set.of([0, 1])  // 1.96 km/s away
  expect fit_with([line(91.9994, 0.5)], []).lone_peaks == Set.of([0, 1])
  expect fit_with([line(each(91.9993, 92.0007), 0.5)], []).lone_peaks == Set.of([0, 1, 2])
  expect fit_with([line(92.0006, 0.1)], []).lone_peaks == Set.of([0, 1, 2])
}

test "close lines are resolved if their peaks are at most twice as far apart" {
  lines = [line(100.0), line(100.0001)]  // 0.3 km/s apart
  expect fit_with(lines, [peak(100.0, 1.0, 100), peak(100.0, 1.0, -500)]).tally.lone_peaks == 5
  expect fit_with(lines, [peak(100.0, 1.0, 100), peak(100.0, 1.0, -501)]).tally.lone_peaks == 3
}

test "a peak isn't a line's own if another of the molecule's is buried under it" {
  fit = fit_with([line(100.0, 8.0), line(99.9998)], [peak(100.0, 8.0), peak(99.9998, 0.1)])
  expect fit.outcomes[3..] == [:matched(4), :buried(4)]
  expect fit.tally.lone_peaks == 3
}

test "a peak that holds only one line's components is that line's own" {
  triplet = [line(100.0), line(100.00005), line(100.0001)]
  peaks = [peak(100.00005, 3.0)]
  expect fit_with(joined(triplet, 0.05), peaks).lone_peaks.has(3)
  expect not fit_with(joined(triplet, 0.049), peaks).lone_peaks.has(3)
  expect not fit_with(joined(triplet + [line(100.0002)], 0.05), peaks).lone_peaks.has(3)
}

test "a missing component doesn't make a blend of its own line's peak" {
  fit = joined_fit_with([line(100.0), line(100.0005, 0.5)], [peak(100.0)])  // 1.5 km/s apart
  expect fit.outcomes[3..] == [:matched(3), :absent] and fit.lone_peaks.has(3)
}

test "another missing line makes a blend if it's near any of the components" {
  (gigahertz, is_lone) =
    each((99.9993, true), (99.9994, false), (100.0007, false), (100.0008, true))
  lines = joined([line(100.0), line(100.00005), line(100.0001), line(gigahertz, 0.5)], 0.05)
  expect fit_with(lines, [peak(100.00005, 3.0)]).lone_peaks.has(3) == is_lone
}

test "components give two unblended peaks only if they're resolved" {
  lines = [line(100.0), line(100.0001)]  // 0.3 km/s apart
  (velocity, lone_peaks) = each((-500, 5), (-501, 3))
  fit = joined_fit_with(lines, [peak(100.0, 1.0, 100), peak(100.0, 1.0, velocity)])
  expect fit.tally.lone_peaks == lone_peaks
}
