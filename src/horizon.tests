import sim
import system { FakeDisk }
import ./compare { compare }
import ./fixtures { array, file_of, in_fortran_order, pairing_of }
import ./numbers { Kind }
import ./plain
import ./plain_horizon { any_horizon, mismatches_of }

with Fs, Disk, FileInfo, FileControl = FakeDisk.new()

test "with a horizon, the mismatches are the plain version's, whichever axis is time" (
  kind: Kind,
  _seed: u64,
) {
  shapes: List<List<Int>> = [[1], [200], [3, 70], [70, 3], [5, 4, 9], [2, 9, 1, 17]]
  shape = sim.one_of(shapes)
  size = Grid.of(shape.map(length => Size(length)), false).size()
  was = List.filled_by(size, _ => plain.any_value(kind))
  now = plain.any_change(kind, was, sim.one_of([1, 10, 100]))
  time = Sim.below(2 * shape.size + 1) - shape.size
  tolerance = Tolerance { ..plain.any_tolerance(), time, horizon: any_horizon() }
  is_old_fortran = Sim.below(3) == 0
  pairing = pairing_of(
    file_of(kind, shape, was, is_old_fortran),
    file_of(kind, shape, now, Sim.below(3) == 0),
    tolerance,
    chunk_size: sim.one_of([3, 13, 64, 150, 1000]),
    cores: sim.one_of([1, 4]),
  )
  found = compare(pairing)

  // "First" is in the order of the old file.
  positions = List.filled_by(size, at => at)
  in_file = if is_old_fortran { in_fortran_order(positions, shape) } else { positions }
  expected = mismatches_of(kind, shape, was, now, tolerance)
  expect found.mismatch_count() == expected.size
  expect found.mismatches?.first == in_file.find_where(at => expected.has(at))
  expect found.samples.all(at => expected.has(in_file[at]))

  // The rest takes in every step.
  whole = plain.compare(kind, was, now, tolerance)
  expect (found.differing, found.largest) == (whole.differing, whole.largest)
  expect found.became_invalid == whole.became_invalid.size
  expect found.first_invalid == in_file.find_where(at => whole.became_invalid.has(at))
}

fn passes_after_horizon(was: F64, now: F64) -> Bool {
  tolerance = Tolerance { missing: -9999.0, time: 0, horizon: 1 }
  compare(pairing_of(array([2], [1.0, was]), array([2], [1.0, now]), tolerance)).mismatches is none
}

test "after the horizon, a NaN, an infinity or a missing value still only matches itself" {
  invalid = each(F64.nan(), F64.infinity(), -F64.infinity(), -9999.0)
  other = each(1.0, F64.nan(), F64.infinity(), -9999.0)
  expect not passes_after_horizon(1.0, invalid)
  expect passes_after_horizon(invalid, other) == (invalid.bits() == other.bits())
  expect passes_after_horizon(F64.max_value(), -F64.max_value())
}
