// Makes up molecules whose right verdict is known from how they were made, and judges each alone.
import random
import ./catalog { Line, Molecule }
import ./identify { Candidate }
import ./samples { line, observed, peak, usual }
import ./survey { Peak, Survey }

// The least intensity that's detectable in the samples' band.
const limit = 0.1875

fn any_between(edit rng: random.Rng, low: F64, high: F64) -> F64 {
  low + (high - low) * rng.float()
}

fn judged(lines: [Line], spectrum: Survey) -> Candidate {
  molecule = Molecule { name: "A", lines: copy lines }
  identify.identify([molecule], spectrum, usual).candidates.first()
    else panic("the molecule is listed as having no match")
}

// Three equal lines, or groups of them, have peaks within the factor of each other. Three more
// lines are missing, and by the middle peak they'd be at over twice the limit.
test "no low peak saves a molecule whose strong lines are missing" {
  for seed in 0..1000 {
    var rng = random.new(u64(seed)), lines = List<Line>(), peaks = List<Peak>()
    velocity = rng.between(-90_000, 90_000)
    group = rng.between(1, 3)
    middle = limit * any_between(edit rng, 2.1, 5.0)
    var intensities = [middle / any_between(edit rng, 1.0, 4.5), middle, middle * 1.1]
    rng.shuffle(edit intensities)
    for at, intensity in intensities {
      gigahertz = 90.0 + 10.0 * F64(at)
      lines.extend(List.filled(group, line(gigahertz, 1.0 / F64(group))))
      peaks.push(peak(gigahertz, intensity, velocity))
      lines.push(line(gigahertz + 5.0, any_between(edit rng, 2.05 * limit / middle, 1.0)))
    }

    expect judged(lines, observed(peaks)).verdict == :rejected
  }
}
