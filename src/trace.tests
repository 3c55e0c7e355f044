import system { FakeDisk }
import ./fixtures { array, pairing_of }
import ./plain_explanation { index_of }
import ./plain_horizon { any_horizon }
import ./plain_trace { Case, any_case }
import ./numbers
import ./tolerance

with Fs, Disk, FileInfo, FileControl = FakeDisk.new()

test "the real mismatches are the plain version's, whichever axis is time" (
  kind: numbers.Kind,
  _seed: u64,
) {
  check_trace(any_case(kind))
}

test "with a horizon, the real mismatches are the plain version's, and growth takes in every step" (
  kind: numbers.Kind,
  _seed: u64,
) {
  var case = any_case(kind)
  case.tolerance.horizon = any_horizon()
  check_trace(case)
}

fn check_trace(case: Case) {
  (Trace { sorted: found, growth }, real) = (trace_change(case.any_pairing()), case.real())
  expect (found.real?.count() else 0) == real.size
  expect found.first_real == real.first().map(at => Place { step: case.step_of(at), position: at })
  expect found.rounding_error == case.rounding_error()
  expect (growth.first_jump, growth.first_change) == (case.first_jump(), case.first_change())

  region = found.real?.region else return
  for axis in 0..case.shape.size {
    indexes = real.map(at => index_of(case.shape, at)[axis])
    expect (indexes.min(), indexes.max()) == (region.low[axis], region.high[axis] - 1)
  }
}

fn real_count(was: [F64], now: [F64], missing: F64 = F64.nan()) -> Int {
  pairing =
    pairing_of(array([was.size], was), array([now.size], now), tolerance.Tolerance { missing })
  trace_change(pairing).sorted.real?.count() else 0
}

test "an error that equals the noise is rounding, and the next one up is real" {
  noise = 1000.0 * 1e-12
  expect real_count([1000.0, 0.0], [1000.00000000005, noise]) == 0
  expect real_count([1000.0, 0.0], [1000.00000000005, F64.from_bits(noise.bits() + 1)]) == 1
}

test "only old numbers that changed to other numbers make noise" {
  expect real_count([1e20, 0.0], [1e20, 1e-9]) == 1
  expect real_count([1e20, 0.0], [F64.nan(), 1e-9]) == 2
  expect real_count([1e20, 0.0], [5.0, 1e-9], missing: 1e20) == 2
  expect real_count([5.0, 0.0], [1e20, 1e-9]) == 2
}

test "a number that became missing is real, however near the marker it was" {
  expect real_count([1e6, -9999.000000001], [1e6 + 1e-9, -9999.0], missing: -9999.0) == 1
}

test "the first real mismatch doesn't depend on which core finishes first" {
  now = List.filled_by(40, at => if at is 3 | 21 | 37 { 2.0 } else { 1.0 })
  was = array([10, 4], List.filled(40, 1.0))
  pairing = pairing_of(
    was,
    array([10, 4], now),
    tolerance.Tolerance { time: -1 },
    chunk_size: 5,
    max_window_steps: each(1, 4),
  )
  simulate(only: [], () => {
    traced = trace_change(pairing)
    expect traced.sorted.first_real == Place { step: 1, position: 21 }
    expect traced.growth.first_jump == 1
  })
}
