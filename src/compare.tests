import io
import sim
import system { FakeDisk }
import ./fixtures { array, encode, file_of, in_fortran_order, npy_file, pairing_of }
import ./numbers { Kind }
import ./plain
import ./tolerance { Tolerance }

with Fs, Disk, FileInfo, FileControl = FakeDisk.new()

test "counts and first positions are the plain version's, however the file is cut into chunks" (
  kind: Kind,
  _seed: u64,
) {
  shape = [1 + Sim.below(5), Sim.below(90)]
  was = List.filled_by(shape[0] * shape[1], _ => plain.any_value(kind))
  now = plain.any_change(kind, was, sim.one_of([1, 10, 200]))
  tolerance = plain.any_tolerance()
  pairing = pairing_of(
    file_of(kind, shape, was),
    file_of(kind, shape, now),
    tolerance,
    chunk_size: sim.one_of([13, 64, 150, 1000]),
    cores: sim.one_of([1, 4]),
  )
  found = compare(pairing)

  expected = plain.compare(kind, was, now, tolerance)
  expect found.differing == expected.differing
  expect found.largest == expected.largest
  expect found.mismatch_count() == expected.mismatches.size
  expect found.mismatches?.first == expected.mismatches.first()
  expect found.became_invalid == expected.became_invalid.size
  expect found.first_invalid == expected.became_invalid.first()
}

test "a few changes among narrow integers are the plain version's" (_seed: u64) {
  width = sim.one_of([1, 2, 4])
  was = List.filled_by(300 + Sim.below(300), _ => u64(Sim.below(4)))
  now = was.map(value => if Sim.below(200) == 0 { u64(Sim.below(256)) } else { value })
  tolerance = plain.any_tolerance()
  files = [was, now].map(
    values => npy_file(
      "<u{width}",
      [values.size],
      values.flat_map(value => value.le_bytes()[..width].list()),
    )
  )
  pairing = pairing_of(files[0], files[1], tolerance, chunk_size: 500)
  found = compare(pairing)

  expected = plain.compare(:uint64, was, now, tolerance)
  expect (found.differing, found.largest) == (expected.differing, expected.largest)
  expect found.samples.map(at => Int(at)) == expected.mismatches
  expect found.became_invalid == expected.became_invalid.size
  expect found.first_invalid == expected.became_invalid.first()
}

// A float32's bits as a float64's. A rounded marker is still the marker.
fn widened(bits: u64, missing: F64) -> u64 {
  value = plain.value_of(:float32, bits)
  is_marker = value.is_finite() and value == plain.marker_in(:float32, missing)
  if is_marker { missing.bits() } else { value.bits() }
}

test "floats of any two widths, byte orders and storage orders give the plain version's findings" (
  _seed: u64,
) {
  shape = [1 + Sim.below(4), 1 + Sim.below(5), 1 + Sim.below(20)]
  tolerance = plain.any_tolerance()
  before = List.filled_by(shape[0] * shape[1] * shape[2], _ => plain.any_value(:float32))
  after = plain.any_change(:float32, before, sim.one_of([1, 10, 200]))
  (was, now) = (
    before.map(bits => widened(bits, tolerance.missing)),
    after.map(bits => widened(bits, tolerance.missing)),
  )
  (is_old_single, is_new_single) = sim.one_of([(true, false), (false, true), (false, false)])
  is_old_fortran = Sim.below(2) == 0
  pairing = pairing_of(
    if is_old_single {
      file_of(:float32, shape, before, is_old_fortran, Sim.below(2) == 0)
    } else {
      file_of(:float64, shape, was, is_old_fortran, Sim.below(2) == 0)
    },
    if is_new_single {
      file_of(:float32, shape, after, Sim.below(2) == 0, Sim.below(2) == 0)
    } else {
      file_of(:float64, shape, now, Sim.below(2) == 0, Sim.below(2) == 0)
    },
    tolerance,
    chunk_size: sim.one_of([13, 64, 150]),
    cores: sim.one_of([1, 4]),
  )

  // "First" is in the order of the old file.
  from = if is_old_fortran { in_fortran_order(was, shape) } else { was }
  to = if is_old_fortran { in_fortran_order(now, shape) } else { now }
  (found, expected) = (compare(pairing), plain.compare(:float64, from, to, tolerance))
  expect (found.differing, found.largest) == (expected.differing, expected.largest)
  expect found.mismatch_count() == expected.mismatches.size
  expect found.mismatches?.first == expected.mismatches.first()
  expect found.became_invalid == expected.became_invalid.size
  expect found.first_invalid == expected.became_invalid.first()

  // The report shows the values that are at that position.
  if expected.mismatches.first() is some(at) {
    expect pairing.was_at(at).value.bits() == F64.from_bits(from[at]).bits()
    expect pairing.now_at(at).value.bits() == F64.from_bits(to[at]).bits()
  }
}

test "the first position is found when a later tile has it" {
  // A tile has parts of several rows, so the first tile has the later of these two.
  now = List.filled_by(144, at => if at is 11 | 12 { F64.nan() } else { 1.0 })
  by_columns = array([12, 12], now, is_fortran_order: true)
  pairing =
    pairing_of(array([12, 12], List.filled(144, 1.0)), by_columns, Tolerance {}, 6, each(1, 4))
  simulate(only: [], () => {
    found = compare(pairing)
    expect (found.mismatch_count(), found.mismatches?.first, found.first_invalid) == (2, 11, 11)
  })
}

test "a read that falls short anywhere fails the comparison" {
  values = array([40], List.filled(40, 1.0))
  pairing = pairing_of(values, values, Tolerance {}, chunk_size: 10, cores: each(1, 4))
  path: Path = if each(true, false) { "was.npy" } else { "now.npy" }
  io.open_to_write(path).resize(values.size - 8 * each(1, 15, 40))
  expect compare(pairing) fails io.Error { reason: :changed, .. }
}

test "the first position doesn't depend on which core finishes first" {
  was = List.filled(40, 1.0)
  now = List.filled_by(40, at => if at % 10 == 7 { F64.nan() } else { 1.0 })
  pairing = pairing_of(array([40], was), array([40], now), Tolerance {}, chunk_size: 5)
  simulate(only: [], () => {
    found = compare(pairing)
    expect (found.mismatch_count(), found.mismatches?.first, found.first_invalid) == (4, 7, 7)
  })
}

test "the same array in the two storage orders is the same" {
  by_rows = array([2, 3], [1.0, 2.0, 3.0, 4.0, 5.0, 6.0])
  by_columns = npy_file(
    "<f4",
    [2, 3],
    encode(:float32, [1.0, 4.0, 2.0, 5.0, 3.0, 6.0]),
    is_fortran_order: true,
  )
  expect compare(pairing_of(by_rows, by_columns, Tolerance {})).differing == 0
  expect compare(pairing_of(by_columns, by_rows, Tolerance {})).differing == 0
}

test "the new file's order changes no finding, and no sample" (kind: Kind, _seed: u64) {
  shape = [Sim.below(7), 1 + Sim.below(6), 1 + Sim.below(20)]
  was = List.filled_by(shape[0] * shape[1] * shape[2], _ => plain.any_value(kind))
  now = plain.any_change(kind, was, sim.one_of([1, 10, 200]))
  (tolerance, chunk_size) = (plain.any_tolerance(), sim.one_of([5, 13, 64, 150]))
  old_file = file_of(kind, shape, was)
  by_rows = file_of(kind, shape, now)
  expected = compare(pairing_of(old_file, by_rows, tolerance, chunk_size))

  by_columns = file_of(kind, shape, now, is_fortran_order: true)
  pairing = pairing_of(old_file, by_columns, tolerance, chunk_size, sim.one_of([1, 4]))
  expect compare(pairing) == expected
  for at in expected.samples {
    expect pairing.now_at(at).rank == kind.load(plain.bytes_of(kind, [now[at]]), 0).rank
  }
}

test "findings count every value, even where nothing changed" {
  values = array([7, 9], List.filled(63, 1.0))
  expect compare(pairing_of(values, values, Tolerance {}, chunk_size: each(5, 100))).compared == 63
}
