// The plain version of a horizon, written from the README. It takes one pair at a time, and shares
// types with the program but no code.
import sim
import ./numbers { Kind }
import ./plain
import ./plain_explanation { index_of }
import ./tolerance { StepCount, Tolerance }

// Whether this value of a C-order array is at the horizon's step or later.
pub fn is_drifting(shape: [Int], position: Int, tolerance: Tolerance) -> Bool {
  horizon = tolerance.horizon else return false
  for axis, at in index_of(shape, position) {
    if tolerance.time == axis or tolerance.time == axis - shape.size { return at >= horizon }
  }

  false
}

// The mismatches of two C-order arrays.
pub fn mismatches_of(
  kind: Kind,
  shape: [Int],
  was: [u64],
  now: [u64],
  tolerance: Tolerance,
) -> List<Int> {
  plain.compare(kind, was, now, tolerance).mismatches.filter(at => {
    are_numbers = [was[at], now[at]].all(bits => plain.is_number(kind, bits, tolerance.missing))
    not (are_numbers and is_drifting(shape, at, tolerance))
  })
}

// Some of these are at the end of an axis of the tests' arrays, or just before it.
pub fn any_horizon() -> StepCount { sim.one_of([1, 1, 2, 2, 3, 4, 8, 9, 44, 64, 69, 70]) }
