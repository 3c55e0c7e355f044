// Applies an explanation one cell at a time, as the README describes it. Like the plain comparison,
// it shares types with the program but no code.
import ./explanation { Explanation }
import ./numbers { Kind }
import ./plain { bits_of, value_of }
import ./plain_horizon { is_drifting, mismatches_of }
import ./rescale { Rescale }
import ./tolerance { Tolerance }

pub fn index_of(shape: [Int], position: Int) -> List<Int> {
  var index = copy shape, rest = position
  for axis, length in reverse shape { (index[axis], rest) = (rest % length, rest / length) }
  index
}

pub fn rolled<T: Copy>(values: [T], shape: [Int], axis: Int, distance: Int) -> List<T> {
  List.filled_by(values.size, position => {
    var index = index_of(shape, position), source = 0
    index[axis] = (index[axis] - distance).floor_mod(shape[axis])
    for i, at in index { source = source * shape[i] + at }
    values[source]
  })
}

// The positions that are still beyond the tolerance once the explanation has been applied.
pub fn left_by(
  explanation: Explanation,
  kind: Kind,
  shape: [Int],
  was: [u64],
  now: [u64],
  tolerance: Tolerance,
) -> List<Int> {
  mismatches = mismatches_of(kind, shape, was, now, tolerance)
  match explanation {
    :rescaled(line) => List
      .filled_by(was.size, at => at)
      .filter(
        at => not fits(kind, was[at], now[at], tolerance, line, is_drifting(shape, at, tolerance))
      )
    :shifted(shift) =>
      mismatches_of(kind, shape, rolled(was, shape, shift.axis, shift.distance), now, tolerance)
    :boundary(width) =>
      mismatches.filter(at => not is_in_boundary(shape, index_of(shape, at), width, tolerance.time))
    :patch(region) =>
      mismatches.filter(at => not is_between(region.low, index_of(shape, at), region.high))
  }
}

pub fn is_in_boundary(shape: [Int], index: [Int], width: Int, time: Int?) -> Bool {
  for axis, length in shape {
    if time == axis or time == axis - shape.size { continue }
    thickness = min(width, length / 4)
    if index[axis] < thickness or index[axis] >= length - thickness { return true }
  }

  false
}

pub fn is_between(low: [Size], index: [Int], high: [Size]) -> Bool {
  for axis, at in index {
    if at < low[axis] or at >= high[axis] { return false }
  }

  true
}

fn in_integers(kind: Kind, bits: u64, line: Rescale) -> u64? {
  value = if kind is :int64 { i128(Int.wrap(bits)) } else { i128(bits) }
  offset = match line.offset {
    :float(number) => number.to_int_clamped()
    :long(amount) => amount
  }

  result = value * line.factor.to_int_clamped() + offset
  if kind is :int64 { u64.wrap(try Int.of(result)) } else { u64.of(result) }
}

fn fits(kind: Kind, was: u64, now: u64, given: Tolerance, line: Rescale, may_drift: Bool) -> Bool {
  if not [was, now].all(bits => plain.is_number(kind, bits, given.missing)) {
    return plain.compare(kind, [was], [now], given).mismatches.is_empty()
  }

  factor = line.factor
  offset = match line.offset {
    :float(number) => number
    :long(amount) => F64(amount)
  }

  exact = value_of(kind, was) * factor + offset
  whole = exact.round_half_even()
  top = (2.0).powi(63)
  is_exact = [factor, offset].all(term => term == term.floor() and -top <= term < top)
  predicted = match kind {
    :float32 | :float64 => bits_of(kind, exact)
    :int64 | :uint64 if is_exact => in_integers(kind, was, line) else return may_drift
    :int64 if -top <= whole < top => bits_of(kind, whole)
    :uint64 if 0.0 <= whole < top => bits_of(kind, whole)
    :uint64 if top <= whole < 2.0 * top => bits_of(kind, whole - top) + (1 << 63)
    else => return may_drift
  }

  if may_drift { return plain.is_number(kind, predicted, given.missing) }
  tolerance = if factor.abs() < 1.0 {
    Tolerance { ..given, absolute: given.absolute * factor.abs() }
  } else {
    given
  }

  plain.compare(kind, [predicted], [now], tolerance).mismatches.is_empty()
}
