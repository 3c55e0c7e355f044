import sim
import system { FakeDisk }
import ./compare { compare }
import ./explanation { Explanation, Shift }
import ./fixtures { array, int64_array, pairing_of }
import ./grid { Region }
import ./numbers { Kind }
import ./plain_explanation { index_of, is_between, is_in_boundary, rolled }
import ./plain_horizon { is_drifting }
import ./rescale { Rescale }
import ./tolerance { Tolerance }

with Fs, Disk, FileInfo, FileControl = FakeDisk.new()

const shape: List<Int> = [20, 40]

// A field with no symmetry or repeats, and both signs.
fn field() -> List<F64> {
  List.filled_by(800, at => 30.0 * (F64(at) * 0.37).sin() + F64(at / 40) + 0.1)
}

fn rescaled(factor: F64, offset: F64) -> List<F64> { field().map(value => value * factor + offset) }

fn damaged(is_hit: fn(Int, Int) -> Bool) -> List<F64> {
  var values = field()
  for at in 0..values.size {
    if is_hit(at / 40, at % 40) { values[at] += 1.0 + F64(at * at % 17) }
  }

  values
}

// Values that no explanation fits, from row `first` on.
fn drifted(values: [F64], first: Int) -> List<F64> {
  List.filled_by(800, at => if at / 40 >= first { F64(at * at % 17) } else { values[at] })
}

// The explanation that's found, and how many mismatches it leaves.
fn diagnosis_of(pairing: Pairing) -> (Explanation, Int)? {
  (found, best) = compare_and_explain(pairing)

  // A hunch changes nothing.
  expect found == compare(pairing) and best == explain(pairing, found)
  outcome = try best
  (outcome.explanation, outcome.left.mismatch_count())
}

// The same, for two versions of a field.
fn diagnose(
  was: [F64],
  now: [F64],
  kind: Kind = :float64,
  tolerance: Tolerance = Tolerance { ulps: 4 },
) -> (Explanation, Int)? {
  diagnosis_of(
    pairing_of(array(shape, was, kind), array(shape, now, kind), tolerance, chunk_size: 300)
  )
}

// Factors, offsets and constants.

test "changes of unit and sign are found, with their round numbers" {
  (factor, offset) = each(
    (1000.0, 0.0),
    (-1.0, 0.0),
    (1e-30, 0.0),
    (1.000001, 0.0),
    (1.0, -273.15),
    (1.8, 32.0),
    (0.0, 0.0),
    (0.0, 7.5),
  )
  expect diagnose(field(), rescaled(factor, offset))
    == (:rescaled(Rescale { factor, offset: :float(offset) }), 0)
}

test "a factor that isn't round is found" (numerator: u16, kind_is_single: Bool) {
  kind = if kind_is_single { Kind.float32 } else { Kind.float64 }
  factor = (F64(numerator) + 1.0) / 7.3
  expect diagnose(field(), rescaled(factor, 0.0), kind) is some((:rescaled(found), 0))
    and found.offset == :float(0.0)
    and (found.factor / factor - 1.0).abs() < 1e-6
}

test "a float32 factor and an integer offset are found" {
  expect diagnose(field(), rescaled(0.01, 0.0), :float32)
    == (:rescaled(Rescale { factor: 0.01 }), 0)
  whole = field().map(value => value.round())
  expect diagnose(whole, whole.map(value => value + 1.0), :int64)
    == (:rescaled(Rescale { offset: :float(1.0) }), 0)
}

test "one value that a factor doesn't fit makes it partial, wherever it is" {
  var now = rescaled(2.0, 0.0)
  now[each(0, 299, 300, 799)] = each(5.0, F64.nan(), F64.infinity())
  expect diagnose(field(), now) == (:rescaled(Rescale { factor: 2.0 }), 1)
}

test "a factor under noise is partial, and complete once the tolerance covers the noise" {
  exact = rescaled(1000.0, 0.0)
  now = List.filled_by(800, at => exact[at] * (1.0 + 1e-9 * F64(at * at).sin()))
  expect diagnose(field(), now) is some((:rescaled(found), 700..=800))
    and found == Rescale { factor: 1000.0 }
  expect diagnose(field(), now, tolerance: Tolerance { relative: 1.1e-9 })
    == (:rescaled(Rescale { factor: 1000.0 }), 0)
}

test "a factor that only fits the mismatches isn't an explanation" {
  var now = field()
  for at in 0..800 by 7 { now[at] *= 2.0 }
  expect diagnose(field(), now) is none
}

test "where a loose tolerance lets several causes fit, the closest is named" {
  small = field().map(value => value / 1000.0)
  expect diagnose(small, small.map(value => value + 273.15), tolerance: Tolerance {
    relative: 1e-3,
  }) == (:rescaled(Rescale { offset: :float(273.15) }), 0)

  level = small.map(value => value + 1000.0)
  expect diagnose(level, level.map(value => value + 10.0), tolerance: Tolerance { absolute: 0.1 })
    == (:rescaled(Rescale { offset: :float(10.0) }), 0)
}

// What a program that works in float32 gets by adding a constant.
fn added_in_float32(values: [F64], constant: F64) -> List<F64> {
  values.map(value => F64(F32(value) + F32(constant)))
}

test "kelvins that became degrees Celsius in float32 are explained, even near zero" {
  var kelvins = field().map(value => value + 270.0)
  kelvins[each(0, 401)] = 273.1501
  expect diagnose(kelvins, added_in_float32(kelvins, -273.15), :float32)
    == (:rescaled(Rescale { offset: :float(F64(F32(-273.15))) }), 0)
}

test "any constant that was added in float32 is a complete explanation" (digits: u32) {
  constant = (F64(digits % 10_000_000) + 1.0) * sim.one_of([1e-7, -1e-7, 1e-4, -1e-2])
  spread = constant * sim.one_of([0.001, 0.03])

  // One value all but cancels the constant, and so shows any error in it.
  var was = field().map(value => value * spread - constant)
  was[Sim.below(was.size)] = -constant * 1.000001
  expect diagnose(was, added_in_float32(was, constant), :float32) is some((:rescaled(_), 0))
}

// Offsets of integers.

// Nanoseconds, whose offset has more digits than a float64 holds.
fn times() -> List<Int> {
  List.filled_by(800, at => 1_700_000_000_000_000_001 + 60 * at)
}

const long_offset = 100_000_000_000_000_003

fn pair_integers(was: [Int], now: [Int], tolerance: Tolerance) -> Pairing {
  pairing_of(int64_array(was), int64_array(now), tolerance, cores: each(1, 4))
}

test "an offset of integers leaves out missing values and drift, but not a changed mask" {
  var was = times(), now = times().map(time => time + long_offset)
  (was[0], now[0], now[700]) = (-1, -1, 5)
  tolerance = Tolerance { missing: -1.0, time: 0, horizon: 700 }
  cause = Explanation.rescaled(Rescale.moved_by(long_offset))
  expect diagnosis_of(pair_integers(was, now, tolerance)) == (cause, 0)
  was[each(1, 799)] = -1
  expect diagnosis_of(pair_integers(was, now, tolerance)) == (cause, 1)
}

test "an offset that only the mismatches moved by doesn't come ahead of a factor" {
  was = List.filled_by(800, at => 200 + at)
  now = was.map(value => (F64(value) * 1.01).round_half_even().to_int_clamped())
  expect diagnosis_of(pair_integers(was, now, Tolerance { absolute: 9.0 }))
      is some((:rescaled(found), 0))
    and found.offset == :float(0.0)
}

test "an offset that's beyond int64's range isn't taken for the one that it wraps to" {
  was = List.filled_by(800, at => Int.min_value() + at)
  now = List.filled_by(800, at => Int.max_value() - 1000 + at)
  expect diagnosis_of(pair_integers(was, now, Tolerance {})) is not some((_, 0))
}

// Shifts.

test "a shift is found along either axis, and by half of one" {
  (axis, distance) = each((0, 1), (0, -9), (0, 10), (1, -1), (1, 16), (1, 20))
  expect diagnose(field(), rolled(field(), shape, axis, distance))
    == (:shifted(Shift { axis, distance }), 0)
}

test "a shift carries missing values with it" {
  var was = field()
  for at in 0..800 by 9 { was[at] = F64.nan() }
  expect diagnose(was, rolled(was, shape, 1, 2)) == (:shifted(Shift { axis: 1, distance: 2 }), 0)
}

test "a shift that doesn't wrap around leaves the cells that came in" {
  var now = rolled(field(), shape, 1, 1)
  for at in 0..800 by 40 { now[at] = 0.0 }
  expect diagnose(field(), now) == (:shifted(Shift { axis: 1, distance: 1 }), 20)
}

test "a guess isn't shown just for beating a poor one" {
  // Two spikes were cut down to their neighbors. A shift fits both, but breaks four other cells.
  var was = List.filled(800, 7.0)
  for at in [52, 470] { (was[at], was[at + 1]) = (9.0, 1e9) }
  now = was.map(value => min(value, 9.0))
  expect diagnose(was, now) is not some((:shifted(_), _))
}

// Damage.

test "a boundary is found on one face, on all of them, and in the corners" {
  expect diagnose(field(), damaged((y, _) => y == 19)) == (:boundary(1), 0)
  expect diagnose(field(), damaged((y, x) => y < 2 or y >= 18 or x < 2 or x >= 38))
    == (:boundary(2), 0)
  expect diagnose(field(), damaged((y, x) => y is 0 | 19 and x is 0 | 39)) == (:boundary(1), 0)
}

test "strays inside make a boundary partial, and don't make it thicker" {
  now = damaged((y, x) => x == 0 or (y, x) is (1, 9) | (10, 20))
  expect diagnose(field(), now) == (:boundary(1), 2)
}

test "a boundary lies along the axes other than time" {
  (down, across) = (Tolerance { time: 0 }, Tolerance { time: -1 })
  last_row = damaged((y, _) => y == 19)
  expect diagnose(field(), last_row, tolerance: down)
    == (:patch(Region { low: [19, 0], high: [20, 40] }), 0)
  expect diagnose(field(), last_row, tolerance: across) == (:boundary(1), 0)

  // These cells are half of a column, but with time across, the only faces are rows.
  part_of_row = damaged((y, x) => y == 0 and 15 <= x < 25)
  expect diagnose(field(), part_of_row) == (:boundary(1), 0)
  expect diagnose(field(), part_of_row, tolerance: across)
    == (:patch(Region { low: [0, 15], high: [1, 25] }), 0)
}

test "a patch is found, even against an edge" {
  expect diagnose(field(), damaged((y, x) => 8 <= y < 11 and 20 <= x < 25))
    == (:patch(Region { low: [8, 20], high: [11, 25] }), 0)
  expect diagnose(field(), damaged((y, x) => y < 2 and x < 2))
    == (:patch(Region { low: [0, 0], high: [2, 2] }), 0)
}

test "scattered or general damage gets no explanation" {
  expect diagnose(field(), damaged((y, x) => (y, x) is (6, 10) | (12, 30))) is none
  expect diagnose(field(), damaged((y, x) => (y * 40 + x) % 7 == 0)) is none
  expect diagnose(field(), damaged((_, _) => true)) is none
}

// Changes to an array of zeros.
data Damage { lengths: List<Int>, errors: List<F64>, tolerance: Tolerance }

// Each cell is hit by chance, which may be greater near the edges, or in a box.
fn any_damage() -> Damage {
  shapes: List<List<Int>> = [[16], [40, 3], [16, 16], [8, 8, 8], [5, 12, 12]]
  lengths = sim.one_of(shapes)
  time: Int? = sim.one_of([none, some(0), some(-1)])
  tolerance = Tolerance { time, horizon: 1 + Sim.below(16) }
  low = lengths.map(length => Size(Sim.below(2) * Sim.below(length)))
  high = List.filled_by(low.size, axis => Size(low[axis] + 1 + Sim.below(lengths[axis])))
  (is_box, width, size) = (Sim.below(2) == 0, 1 + Sim.below(3), sim.one_of([1.0, 1.0, 1e6]))
  (inside, outside) = (sim.one_of([10, 30, 100]), sim.one_of([0, 0, 5, 10, 25]))
  errors = List.filled_by(grid.product(lengths.map(length => Size(length))), at => {
    index = index_of(lengths, at)
    is_inside = if is_box {
      is_between(low, index, high)
    } else {
      is_in_boundary(lengths, index, width, time)
    }

    (percent, scale) = if is_inside { (inside, size) } else { (outside, 1.0) }
    if Sim.below(100) < percent { scale * (1.0 + F64(Sim.below(1 << 30)) / 1e9) } else { 0.0 }
  })

  Damage { lengths, errors, tolerance }
}

// Whether the README lets this damage be named, going by one cell at a time.
fn Damage.is_named_by(self, explanation: Explanation) -> Bool {
  cells = List.filled_by(@errors.size, at => at)
  early = cells.filter(at => not is_drifting(@lengths, at, @tolerance))
  mismatches = early.filter(at => @errors[at] > 0.0)
  is_damaged = cells.map(at => match explanation {
    :boundary(width) => is_in_boundary(@lengths, index_of(@lengths, at), width, @tolerance.time)
    :patch(region) => is_between(region.low, index_of(@lengths, at), region.high)
    else => panic("nothing else fits these changes")
  })

  (size, hits) = (is_damaged.count(each => each), mismatches.count(at => is_damaged[at]))
  left = mismatches.size - hits
  if explanation is :patch(_) {
    is_small = 4 * size <= cells.size and 4 * early.count(at => is_damaged[at]) <= early.size
    return left == 0 and is_small and 10 * hits >= size
  }

  error_left = cells.map(at => if is_damaged[at] { 0.0 } else { @errors[at] }).max() else 0.0
  stands_out = hits * (cells.size - size) >= 4 * left * size
  (left <= hits and stands_out) or @errors.any(error => 1000.0 * error_left < error)
}

test "damage is named just where the mismatches stand out from the rest" (_seed: u64) {
  damage = any_damage()
  Damage { lengths, errors, tolerance } = damage
  pairing = pairing_of(array(lengths, errors.map(_ => 0.0)), array(lengths, errors), tolerance)
  (found, best) = compare_and_explain(pairing)
  if best is some(outcome) {
    if outcome.explanation is :rescaled(_) { return }  // A constant fits one of two mismatches.
    expect damage.is_named_by(outcome.explanation)
  } else if found.mismatches is some(change) {
    candidates = guesses(:damage, pairing, change, []) + [:patch(change.region)]
    expect not candidates.any(candidate => damage.is_named_by(candidate))
  }
}

// Horizons.

test "an explanation only has to fit the steps before the horizon" {
  (now, cause) = each(
    (rescaled(1000.0, 0.0), Explanation.rescaled(Rescale { factor: 1000.0 })),
    (rolled(field(), shape, 1, 3), Explanation.shifted(Shift { axis: 1, distance: 3 })),
    (damaged((_, x) => x is 0 | 39), Explanation.boundary(1)),
    (
      damaged((y, x) => y == 2 and 20 <= x < 25),
      Explanation.patch(Region { low: [2, 20], high: [3, 25] }),
    ),
  )
  tolerance = Tolerance { ulps: 4, time: 0, horizon: 12 }
  expect diagnose(field(), drifted(now, 12), tolerance: tolerance) == (cause, 0)
}

test "a factor leaves a number that became invalid after the horizon" {
  var now = drifted(rescaled(2.0, 0.0), 12)
  now[each(480, 799)] = each(F64.nan(), F64.infinity())
  expect diagnose(field(), now, tolerance: Tolerance { time: 0, horizon: 12 })
    == (:rescaled(Rescale { factor: 2.0 }), 1)
}

test "a factor leaves a value that was invalid and changed after the horizon" {
  var was = field(), now = drifted(rescaled(2.0, 0.0), 12)
  at = each(480, 799)
  (was[at], now[at]) = (each(F64.nan(), -9999.0), each(5.0, F64.infinity()))
  expect diagnose(was, now, tolerance: Tolerance { missing: -9999.0, time: 0, horizon: 12 })
    == (:rescaled(Rescale { factor: 2.0 }), 1)
}

test "a factor is found in a long run, however early its horizon is" {
  (lengths, time): (List<Int>, Int) = each(([800], 0), ([200, 4], 0), ([1, 800], 1))
  (was, now) = (array(lengths, field()), array(lengths, drifted(rescaled(1000.0, 0.0), 1)))
  pairing = pairing_of(was, now, Tolerance { time, horizon: 4 }, chunk_size: 4)
  expect compare_and_explain(pairing).1?.explanation == :rescaled(Rescale { factor: 1000.0 })
}

test "a shift that moved the land is found, however the sea drifts after an early horizon" (
  _seed: u64,
) {
  (lengths, coast) = ([200, 20], Sim.below(12))
  was = List.filled_by(4000, at => if 0 <= at % 20 - coast < 8 { F64.nan() } else { F64(at * at) })
  shift = Shift { axis: 1, distance: sim.one_of([-1, 1]) }
  var now = rolled(was, lengths, shift.axis, shift.distance)
  for at in 20..now.size { now[at] += 0.5 + F64(Sim.below(1_000_000)) }
  pairing = pairing_of(
    array(lengths, was),
    array(lengths, now),
    Tolerance { time: 0, horizon: 1 },
    chunk_size: 4000,
  )
  expect compare_and_explain(pairing).1 is some(outcome)
    and outcome.is_complete()
    and outcome.explanation == :shifted(shift)
}

// Hunches.

test "a large array's factor or shift is tested as it's compared, and a wrong hunch is dropped" {
  (now, cause) = each(
    (rescaled(1000.0, 0.0), Explanation.rescaled(Rescale { factor: 1000.0 })),
    (rolled(field(), shape, 0, 3), Explanation.shifted(Shift { axis: 0, distance: 3 })),
  )
  pairing = pairing_of(array(shape, field()), array(shape, now), Tolerance {}, cores: each(1, 4))
  expect hunch_for(pairing) == cause
  expect compare_testing(pairing, cause).1?.is_complete() == true
  expect compare_testing(pairing, :rescaled(Rescale { offset: :float(1.0) }))
    == (compare(pairing), none)
}

test "a large array's offset of integers is tested as it's compared" {
  now = int64_array(times().map(time => time + long_offset))
  expect hunch_for(pairing_of(int64_array(times()), now, Tolerance {}))
    == :rescaled(Rescale.moved_by(long_offset))
}

test "a hunch's outcome doesn't stand in for another guess's" {
  now = array(shape, rescaled(1000.0, 0.0))
  pairing = pairing_of(array(shape, field()), now, Tolerance { relative: 0.01 })

  // This hunch is complete too, but it isn't the closest fit.
  (found, tested) = compare_testing(pairing, :rescaled(Rescale { factor: 1001.0 }))
  expect tested?.is_complete() == true
  expect explain(pairing, found, tested)?.explanation == :rescaled(Rescale { factor: 1000.0 })
}

test "drift gives no hunch" {
  (was, now) = (array(shape, field()), array(shape, rescaled(1000.0, 0.0)))
  expect hunch_for(pairing_of(was, now, Tolerance { time: 0, horizon: 1 })) is none
}
