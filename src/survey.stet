// What the telescope saw: the peaks, and the bands in which it looked.
import ./doppler { Frequency, Velocity }

// An intensity, a noise level or a line's strength. Within this range, one level times the ratio of
// two others is always a finite number above zero.
pub type Level = F64 where 1e-100 <= it <= 1e100

// How far a line's velocity may be from its molecule's, in meters per second.
pub type Tolerance = Velocity where it > 0

pub data Peak { frequency: Frequency, intensity: Level }

// Both edges belong to the band. The noise is the root mean square, in the peaks' unit.
pub data Band { low: Frequency, high: Frequency, noise: Level }

spec fn Band.covers(self, frequency: Int) -> Bool { @low <= frequency <= @high }

// `noise` is that of the quietest band that covers the frequency, or none if there's no such band.
pub spec fn is_quietest(noise: Level?, bands: [Band], frequency: Int) -> Bool {
  match noise {
    none => every band in bands { not band.covers(frequency) }
    some(level) => (any band in bands { band.covers(frequency) and band.noise == level })
      and every band in bands {
        if band.covers(frequency) { level <= band.noise }
      }
  }
}

// The noise from this frequency up to the next step's.
data Step { from: Int, noise: Level? }

pub type Survey {
  pub readonly peaks: List<Peak>,  // by rising frequency
  pub readonly bands: List<Band>,
  pub readonly least_noise: Level?,  // none if there are no bands
  steps: List<Step>,
}
  claim every i in 0..@peaks.size {
    every j in i..@peaks.size { @peaks[i].frequency <= @peaks[j].frequency }
  }
  claim every i in 0..@steps.size {
    every j in i..@steps.size { @steps[i].from <= @steps[j].from }
  }
  claim every step in @steps { is_quietest(step.noise, @bands, step.from) }
  claim every band in @bands {
    (any step in @steps { step.from == band.low })
      and any step in @steps { step.from == band.high + 1 }
  }

// Returns the noise at each of the edges. A band visits only those that it covers.
fn quietest_noises(bands: [Band], edges: [Int]) -> List<Level?> {
  proved require every i in 0..edges.size {
    every j in i..edges.size { edges[i] <= edges[j] }
  }

  claim result.size == edges.size
  claim every at in 0..edges.size { is_quietest(result[at], bands, edges[at]) }

  var noises = List<Level?>.filled(edges.size, none)
  for done, band in bands {
    invariant every it in 0..edges.size { is_quietest(noises[it], bands[..done], edges[it]) }

    first = edges.partition_point(edge => edge < band.low)
    end = edges.partition_point(edge => edge <= band.high)
    for at in first..end {
      if noises[at] is some(noise) and noise <= band.noise { continue }
      noises[at] = band.noise
    }
  }

  noises
}

pub fn Survey.new(peaks: [Peak], bands: [Band]) -> Survey {
  claim is_permutation(result.peaks, peaks) and result.bands == bands

  edges = (bands.map(band => Int(band.low)) + bands.map(band => band.high + 1)).sorted()
  noises = quietest_noises(bands, edges)
  Survey {
    peaks: peaks.sorted_by(peak => peak.frequency),
    bands: copy bands,
    least_noise: bands.min_by(band => band.noise)?.noise,
    steps: List.filled_by(edges.size, at => Step { from: edges[at], noise: noises[at] }),
  }
}

// Returns none for a frequency that wasn't observed. Where bands overlap, the quietest one counts,
// since a line would have shown there.
pub fn Survey.noise_at(self, frequency: Int) -> Level? {
  claim is_quietest(result, @bands, frequency)

  passed = @steps.partition_point(step => step.from <= frequency)
  if passed == 0 { none } else { @steps[passed - 1].noise }
}

// Returns each frequency above `low`, and up to `high`, at which the noise may change.
pub fn Survey.edges_between(self, low: Int, high: Int) -> List<Int> {
  first = @steps.partition_point(step => step.from <= low)
  end = @steps.partition_point(step => step.from <= high)
  @steps[first..end].map(step => step.from)
}

// Returns the least and the most noise from `low` to `high`. Not being observed is the most.
pub fn Survey.noise_range(self, low: Int, high: Int) -> (Level?, Level?) {
  first = @steps.partition_point(step => step.from <= low)
  var least: Level? = if first == 0 { none } else { @steps[first - 1].noise }
  var most = least
  for step in @steps[first..] {
    if step.from > high { break }
    if loudness(step.noise) < loudness(least) { least = step.noise }
    if loudness(step.noise) > loudness(most) { most = step.noise }
  }

  (least, most)
}

fn loudness(noise: Level?) -> F64 {
  if noise is some(level) { level } else { F64.infinity() }
}

// Whether any frequency from `low` to `high` was observed.
pub fn Survey.observes_any(self, low: Int, high: Int) -> Bool {
  claim if any band in @bands { band.low <= high and low <= band.high } { result }

  passed = @steps.partition_point(step => step.from <= low)
  @noise_at(low) is not none or (@steps.get(passed) is some(next) and next.from <= high)
}

proof fn Survey.velocities_fall(self, rest: Frequency) {
  claim every i in 0..@peaks.size {
    every j in i..@peaks.size {
      doppler.implied_velocity(rest, @peaks[i].frequency)
        >= doppler.implied_velocity(rest, @peaks[j].frequency)
    }
  }
}

// Returns the first index, and one past the last, of the peaks that a line could reach at
// velocities from `lowest` to `highest`. The velocity falls as the peak's frequency rises.
pub fn Survey.peaks_in_reach(self, rest: Frequency, lowest: Int, highest: Int) -> (Size, Size) {
  claim result.1 <= @peaks.size
  claim every at in 0..@peaks.size {
    (result.0 <= at < result.1)
      == (lowest <= doppler.implied_velocity(rest, @peaks[at].frequency) <= highest)
  }

  proof @velocities_fall(rest)
  (
    @peaks.partition_point(peak => doppler.implied_velocity(rest, peak.frequency) > highest),
    @peaks.partition_point(peak => doppler.implied_velocity(rest, peak.frequency) >= lowest),
  )
}

// There's a peak at this index, and as the line at `rest` it has this velocity, within tolerance.
pub spec fn Survey.is_near(self, at: Int, rest: Frequency, velocity: Int, tolerance: Int) -> Bool {
  0 <= at < @peaks.size
    and (doppler.implied_velocity(rest, @peaks[at].frequency) - velocity).abs() <= tolerance
}

// Returns the index of the peak that a line falls on at this velocity. That's the nearest one
// within tolerance, or the lower of two that are equally near.
pub fn Survey.peak_under(self, rest: Frequency, velocity: Velocity, tolerance: Tolerance) -> Size? {
  claim if result is some(at) { @is_near(at, rest, velocity, tolerance) }
  claim if result is none {
    every at in 0..@peaks.size { not @is_near(at, rest, velocity, tolerance) }
  }

  predicted = doppler.shifted(rest, velocity)
  above = @peaks.partition_point(peak => peak.frequency < predicted)

  // If any peak above the line is within tolerance, then the first one is.
  prove every at in above..@peaks.size {
    if @is_near(at, rest, velocity, tolerance) { @is_near(above, rest, velocity, tolerance) }
  } by {
    doppler.nearer_is_near(rest, velocity, tolerance, @peaks[above].frequency, @peaks[at].frequency)
  }

  // Likewise below it.
  prove every at in 0..above {
    if @is_near(at, rest, velocity, tolerance) { @is_near(above - 1, rest, velocity, tolerance) }
  } by {
    // The last peak below the line lies between it and any other below.
    doppler.nearer_is_near(
      rest,
      velocity,
      tolerance,
      @peaks[above - 1].frequency,
      @peaks[at].frequency,
    )
  }

  var nearest: Size? = none, least_distance = Int.max_value()
  for at in max(above - 1, 0)..min(above + 1, @peaks.size) {
    invariant if nearest is none {
      least_distance == Int.max_value()
        and every done in max(above - 1, 0)..at { not @is_near(done, rest, velocity, tolerance) }
    }

    observed = @peaks[at].frequency
    offset = doppler.implied_velocity(rest, observed) - velocity
    distance = (observed - predicted).abs()
    if offset.abs() <= tolerance and distance < least_distance {
      nearest = at
      least_distance = distance
    }
  }

  nearest
}
