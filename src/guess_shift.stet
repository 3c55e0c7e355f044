// Guesses a shift along one axis from sampled mismatches.
import ./explanation { Rotation, Shift }
import ./numbers { Errors }
import ./pairing { Pairing }
import ./sample { Sample, Score, evenly, score }
import ./scan { Pair, judge }
import ./tolerance { Tolerance }

const max_distance = 16
const max_guesses = 3

// Each try reads an old value from the file, so most shifts are ruled out on this many samples.
const screening_samples = 8

// Returns the shifts that fit best, and the shorter first where they tie.
pub fn guess_shifts(pairing: Pairing, samples: [Sample]) -> List<Shift> {
  // One value that now equals its neighbor is no sign of a shift.
  if samples.size < 2 { return [] }

  few = evenly(samples, screening_samples)
  tolerance = pairing.tolerance.for_kind(pairing.kind)
  var scored = List<(Shift, Score)>()
  for axis, length in pairing.grid.lengths {
    for distance in distances(length) {
      shift = Shift { axis, distance }
      rotation = shift.rotation(pairing.grid)
      if not few.any(
        sample => sample.is_helped(judge_moved(pairing, tolerance, rotation, sample))
      ) {
        continue
      }

      fit = score(samples, sample => judge_moved(pairing, tolerance, rotation, sample))
      if fit.is_promising(samples) { scored.push((shift, fit)) }
    }
  }

  scored.sort_by(((shift, fit)) => (fit.misses, fit.residual, shift.distance.abs()))
  scored.first_items(max_guesses).map(((shift, _)) => shift)
}

// Short distances come from a wrong index or halo. Half of the axis comes from a moved origin, as
// when longitudes start at -180 instead of 0.
fn distances(length: Size) -> List<Int> {
  var all = List<Int>()
  half = length / 2
  for distance in List.filled_by(min(half, max_distance), i => i + 1) + [half] {
    if distance > 0 { all.push_unique(distance) }
    if distance > 0 and 2 * distance < length { all.push_unique(-distance) }
  }

  all
}

fn judge_moved(pairing: Pairing, tolerance: Tolerance, rotation: Rotation, sample: Sample) -> Pair {
  moved = pairing.was_at(rotation.source(sample.position))
  pair = judge(pairing.kind, moved, sample.now, tolerance, none)
  if not pairing.is_drifting(sample.position) { return pair }

  // A shift that brings a number to a number there has done all that it has to.
  Pair { ..pair, is_mismatch: pair.is_flaw, errors: Errors {} }
}
