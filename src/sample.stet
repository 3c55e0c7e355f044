// A few of an array's mismatches, on which a guess is cheap to try before it gets a whole pass.
import random
import ./findings { Findings }
import ./mask { Mask }
import ./numbers { Number }
import ./pairing { Pairing }
import ./scan { Pair, judge }

// How many mismatches are enough to guess an explanation from.
const wanted_samples = 128

// A guess that makes an error this many times smaller is onto something, even if noise remains.
pub const telling_ratio = 1000.0

pub data Sample { position: Size, was: Number, now: Number }

// Samples the chunk at `start`, from a mask that begins at position `origin`. Takes one at random
// from each equal share of the mismatches, since fixed gaps could fall in the same column of every
// row. The seed is fixed, so the same files always give the same report.
pub fn pick_samples(pairing: Pairing, mismatches: Mask, origin: Size, start: Size) -> List<Size> {
  (size, chunk_size) = (pairing.grid.size(), pairing.sizes.values_per_chunk)
  total = mismatches.count_in(start - origin, min(start + chunk_size, size) - origin)
  shares = min(total, wanted_samples.ceil_div(chunks_before_horizon(pairing)))
  var rng = random.new(u64(start))
  ranks = List.filled_by(shares, share => {
    (low, high) = (share * total / shares, (share + 1) * total / shares)
    Size(low + rng.below(high - low))
  })

  mismatches.select(start - origin, ranks).map(at => Size(origin + at))
}

// About how many chunks have values before the horizon, and so are likely to give samples.
fn chunks_before_horizon(pairing: Pairing) -> Size {
  (size, chunk_size) = (pairing.grid.size(), pairing.sizes.values_per_chunk)
  all = size.ceil_div(chunk_size)
  horizon = pairing.horizon else return all
  min(all, size / horizon.period * horizon.before.ceil_div(chunk_size))
}

// Picks the samples that there would be if both files had the same order.
pub fn sample_tiles(pairing: Pairing, edit found: Findings) {
  claim identical(found, Findings {
    ..old found,
    samples: found.samples,
    unsampled: found.unsampled,
  })

  if found.unsampled.is_empty() { return }
  var all = Mask.none_of(pairing.grid.size())
  for (start, mismatches) in replace(edit found.unsampled, []) { all.add_all(start, mismatches) }
  for start in 0..pairing.grid.size() by pairing.sizes.values_per_chunk {
    found.samples.extend(pick_samples(pairing, all, 0, start))
  }
}

fn read_sample(pairing: Pairing, position: Size) -> Sample {
  Sample { position, was: pairing.was_at(position), now: pairing.now_at(position) }
}

pub fn read_samples(pairing: Pairing, found: Findings) -> List<Sample> {
  evenly(found.samples, wanted_samples).map(position => read_sample(pairing, position))
}

const probes = 32

// Probes stay in the part of a file that's about to be read, so they cost little on a slow disk.
const probed_values = 1 << 20

// The mismatches among a few values of an array that isn't empty, or none unless they're common.
// Values after the horizon don't count.
pub fn probe(pairing: Pairing) -> List<Sample>? {
  (kind, size) = (pairing.kind, min(pairing.grid.size(), probed_values))
  tolerance = pairing.tolerance.for_kind(kind)
  var rng = random.new(0)
  samples = List
    .filled_by(probes, i => read_sample(pairing, (i * size + rng.below(size)) / probes))
    .filter(sample => not pairing.is_drifting(sample.position))
    .filter(sample => judge(kind, sample.was, sample.now, tolerance, none).is_mismatch)
  if 4 * samples.size >= probes { samples } else { none }
}

// At most `limit` of the items, from all along the list.
pub fn evenly<T: Plain>(items: [T], limit: Size) -> List<T> {
  count = min(items.size, limit)
  List.filled_by(count, i => items[(2 * i + 1) * items.size / (2 * count)])
}

// How well a guess fits the samples. `residual` is the median of the errors that it leaves.
pub data Score { misses: Int, helped: Int, residual: F64 }

// `apply` judges a sample with the guess applied to it.
pub fn score<E>(samples: [Sample], apply: fn(Sample) -> Pair fails E) -> Score {
  require not samples.is_empty()

  var misses = 0, helped = 0, residuals = List.filled(samples.size, 0.0)
  for i, sample in samples {
    pair = apply(sample)
    misses += Int(pair.is_mismatch)
    helped += Int(sample.is_helped(pair))
    residuals[i] = residual_of(pair)
  }

  Score { misses, helped, residual: median(residuals) else panic("there are samples") }
}

// A mismatch that has no error involves an invalid value.
inline fn residual_of(pair: Pair) -> F64 {
  if pair.is_mismatch & (pair.errors.ulps == 0) { F64.infinity() } else { pair.errors.absolute }
}

// `pair` is the sample with a guess applied to it.
pub inline fn Sample.is_helped(self, pair: Pair) -> Bool {
  (residual, error) = (residual_of(pair), (@now.value - @was.value).abs())
  (not pair.is_mismatch) | (residual.is_finite() & (residual * telling_ratio <= error))
}

pub fn Score.is_promising(self, samples: [Sample]) -> Bool { 2 * @helped >= samples.size }

// Unlike a mean, this isn't pulled away by a few values that are broken in some other way.
// NaNs are left out. It ranks a few candidates in vector lanes, which is quicker than a sort.
pub simd fn median(values: [F64]) -> F64? {
  middle = values.count(value => not value.is_nan()) / 2
  var low = -F64.infinity(), high = F64.infinity()
  for candidate in values {
    if not (low <= candidate <= high) { continue }
    var below = 0, up_to = 0
    for value in values {
      below = below +% Int(value < candidate)  // These can't wrap, as they count values.
      up_to = up_to +% Int(value <= candidate)
    }

    if middle < below {
      high = candidate.nextafter(low)
    } else if middle >= up_to {
      low = candidate.nextafter(high)
    } else if candidate == 0.0 {
      return values.filter(value => value == 0.0)[middle - below]  // It may be -0.
    } else {
      return candidate
    }
  }

  none
}
