import ./samples { joined, line, observed, peak, usual }
import ./survey { Band, Peak }

fn molecule(name: Str, frequencies: [F64]) -> Molecule {
  Molecule { name, lines: frequencies.map(gigahertz => line(gigahertz)) }
}

fn peaks_at(frequencies: [F64]) -> List<Peak> { frequencies.map(gigahertz => peak(gigahertz)) }

// Each candidate's name, verdict and number of unblended peaks, in the order of the ranking.
fn ranking(molecules: [Molecule], peaks: [Peak], criteria: Criteria = usual) -> Text {
  identify(molecules, observed(peaks), criteria).candidates
    .map(it => "{it.molecule.name} {it.verdict.name} {it.unblended_peaks.size}")
    .join(", ")
}

const first = molecule("A", [90.0, 91.0, 92.0])

test "a molecule needs the required number of peaks" {
  peaks = peaks_at([90.0, 91.0, 92.0])
  expect ranking([first], peaks) == "A accepted 3"
  expect ranking([first], peaks, Criteria { ..usual, required_peaks: 4 }) == "A tentative 3"
}

test "several lines on one peak aren't several peaks" {
  lines = molecule("A", [90.0, 90.0, 90.0001, 91.0, 92.0])
  expect ranking([lines], [peak(90.0, 3.0), peak(91.0), peak(92.0)]) == "A tentative 2"
}

test "a blend of a molecule's own lines isn't undone by a velocity that loses one of them" {
  lines = Molecule { ..first, lines: first.lines + [line(92.0001, 0.5)] }
  off_center = Criteria { ..usual, min_velocity: -900, max_velocity: -900 }
  expect ranking([lines], peaks_at([90.0, 91.0, 92.0]), each(usual, off_center)) == "A tentative 2"
}

test "a blend of a molecule's own lines isn't undone by a velocity that splits them" {
  lines = Molecule { ..first, lines: first.lines + [line(92.00001)] }  // 0.03 km/s apart
  stranger = peak(92.0, each(1.0, 50.0), each(-1500, 1500))
  expect ranking([lines], [peak(90.0), peak(91.0), peak(92.0, 2.0), stranger]) == "A tentative 2"
}

test "a shared peak counts for neither molecule, in either order" {
  second = molecule("B", [92.0, 93.0, 94.0, 95.0])
  peaks = peaks_at([90.0, 91.0, 92.0, 93.0, 94.0, 95.0])
  expect ranking(each([first, second], [second, first]), peaks) == "B accepted 3, A tentative 2"
}

test "molecules at different velocities blend where their shifted lines meet" {
  second = molecule("B", [92.0092073, 93.0, 94.0])
  peaks = peaks_at([90.0, 91.0, 92.0]) + [peak(93.0, 1.0, 30_000), peak(94.0, 1.0, 30_000)]
  expect ranking([first, second], peaks) == "A tentative 2, B tentative 2"
}

test "of two molecules that can't be told apart, neither is accepted" {
  twins = [first, Molecule { ..first, name: "B" }]
  expect ranking(twins, peaks_at([90.0, 91.0, 92.0])) == "A tentative 0, B tentative 0"
}

test "a rejected molecule, or one with a single peak, doesn't make a blend" {
  others = [molecule("B", [91.0, 92.0, 100.0]), molecule("C", [90.001])]
  expect ranking(others + [first], peaks_at([90.0, 91.0, 92.0]))
    == "A accepted 3, C tentative 0, B rejected 0"
}

test "if one peak is enough, then one peak makes a blend" {
  rivals = [molecule("A", [90.0]), molecule("B", [90.001])]
  criteria = Criteria { ..usual, required_peaks: 1 }
  expect ranking(rivals[..1], [peak(90.0)], criteria) == "A accepted 1"
  expect ranking(rivals, [peak(90.0)], criteria) == "A tentative 0, B tentative 0"
}

test "a weak but detectable line makes a strong peak a blend" {
  second = molecule("B", [92.0, 93.0, 94.0])
  peaks = [90.0, 91.0, 92.0].map(gigahertz => peak(gigahertz, 20.0)) + peaks_at([93.0, 94.0])
  expect ranking([first, second], peaks) == "A tentative 2, B tentative 2"
}

test "a line below the noise doesn't cost its molecule an unblended peak" {
  lines: List<catalog.Line> = [line(90.0), line(100.0), line(110.0, 0.2), line(110.0001, 0.04)]
  band = Band { low: samples.hertz(80.0), high: samples.hertz(120.0), noise: 0.05 }
  spectrum = Survey([peak(90.0), peak(100.0), peak(110.0, 0.2)], [band])
  found = identify([Molecule { name: "A", lines: lines[..each(3, 4)] }], spectrum, usual)
  expect found.candidates[0].verdict == :accepted
}

test "a second undetectable line on a peak doesn't change the verdict" {
  gigahertz = each(110.0, 125.0)  // below the noise, or outside the band
  lines: List<catalog.Line> = [line(90.0), line(100.0), line(gigahertz, 0.1), line(gigahertz, 0.08)]
  peaks = [peak(90.0), peak(100.0), peak(gigahertz, 0.1)]
  expect ranking([Molecule { name: "A", lines }], peaks)
    == ranking([Molecule { name: "A", lines: lines[..3] }], peaks)
}

test "a line below the noise doesn't draw its molecule onto a rival's peaks" {
  rival_peaks = [90.0, 91.0, 92.0].map(gigahertz => peak(gigahertz, velocity: 30_000))
  rival = Molecule {
    name: "B",
    lines: rival_peaks.map(it => catalog.Line { frequency: it.frequency, strength: 1.0 })
      + [line(105.0)],
  }

  peaks = peaks_at([90.0, 91.0, 92.0, 105.0]) + rival_peaks + [peak(110.0, 0.2, 30_000)]
  own = Molecule { ..first, lines: first.lines + [line(110.0, 0.05)].first_items(each(0, 1)) }
  expect ranking([own, rival], peaks) == "B accepted 4, A accepted 3"
}

test "a molecule isn't accepted on lines whose absence would have been excused" {
  lines = [line(90.0)] + List.filled_by(20, at => line(91.0 + F64(at), 0.8))
  peaks = [peak(90.0, 0.2), peak(91.0, 0.6), peak(92.0, 0.6)]
  expect ranking([Molecule { name: "A", lines }], peaks) == "A tentative 1"
}

test "an absent line lowers a molecule's rank, and enough of them reject it" {
  flawed = molecule("A", [100.0, 101.0, 102.0, 103.0, 104.0, 105.0])
  clean = molecule("B", [90.0, 91.0, 92.0, 93.0, 94.0])
  peaks = peaks_at([90.0, 91.0, 92.0, 93.0, 94.0, 100.0, 101.0, 102.0, 103.0, 104.0])
  expect ranking([flawed, clean], peaks) == "B accepted 5, A accepted 5"
  expect ranking([flawed, clean], peaks[..9]) == "B accepted 5, A rejected 4"
}

test "a peak is unidentified unless an accepted molecule explains it" {
  molecules = [
    molecule("A", [90.0, 91.0, 92.0, 93.0]),
    molecule("B", [100.0, 101.0]),
    molecule("C", [115.0]),
  ]
  peaks = peaks_at([90.0, 91.0, 92.0, 100.0, 101.0, 110.0]) + [peak(93.0, 50.0)]
  found = identify(molecules, observed(peaks), usual)
  expect found.unidentified == [3, 4, 5, 6]
  expect found.unmatched == ["C"]
}

test "an empty catalog or an empty spectrum is no mistake" {
  expect identify([], observed([peak(90.0)]), usual).unidentified == [0]
  expect identify([first], observed([]), usual).unmatched == ["A"]
}

// Each line is split in two, 0.03 km/s apart, and those are joined.
fn doubled(name: Str, frequencies: [F64]) -> Molecule {
  lines = frequencies.flat_map(gigahertz => [line(gigahertz, 0.5), line(gigahertz + 1e-5, 0.5)])
  Molecule { name, lines: joined(lines, 0.1) }
}

test "two molecules' lines aren't components of one, even if their multiplets have one number" {
  twins = [doubled("A", [90.0, 91.0, 92.0]), doubled("B", [90.0, 91.0, 92.0])]
  expect ranking(twins[..1], peaks_at([90.0, 91.0, 92.0])) == "A accepted 3"
  expect ranking(twins, peaks_at([90.0, 91.0, 92.0])) == "A tentative 0, B tentative 0"
}

test "a molecule isn't accepted by splitting a line between its own peak and a stranger's" {
  peaks = peaks_at([90.0, 91.0]) + [peak(91.0, 1.0, each(-1500, -700, 700, 1500))]
  expect ranking([doubled("A", [90.0, 91.0])], peaks).starts_with("A tentative")
}
