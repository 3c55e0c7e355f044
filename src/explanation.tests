import sim
import system { FakeDisk }
import ./compare { compare }
import ./fixtures { array, file_of, pairing_of }
import ./numbers { Kind }
import ./plain
import ./plain_explanation { left_by, rolled }
import ./plain_horizon { any_horizon }
import ./tolerance { Tolerance }

with Fs, Disk, FileInfo, FileControl = FakeDisk.new()

fn any_explanation(shape: [Int]) -> Explanation {
  match Sim.below(4) {
    0 if Sim.below(5) == 0 => :rescaled(Rescale.moved_by(sim.one_of([1, -1]) * ((1 << 60) + 1)))
    0 => :rescaled(Rescale {
      factor: sim.one_of([1.0, -1.0, 0.0, 0.25, 1.25, 1e300]),
      offset: :float(sim.one_of([0.0, 0.0, 1.0, -1e4])),
    })
    1 => :shifted(Shift { axis: Sim.below(shape.size), distance: Sim.below(41) - 20 })
    2 => :boundary(1 + Sim.below(8))
    else => {
      low = shape.map(length => Size(Sim.below(length)))
      :patch(Region {
        low,
        high: List.filled_by(
          low.size,
          axis => Size(shape[axis] - Sim.below(shape[axis] - low[axis])),
        ),
      })
    }
  }
}

// Against this rival, no test ends early.
const pushover = Rival { mismatches: Int.max_value(), largest_error: F64.infinity() }

fn outcome_against(rival: Rival, pairing: Pairing, explanation: Explanation) -> Outcome? {
  nowhere = Spread { first: 0, region: pairing.grid.whole(), by_depth: [0; max_boundary + 1] }
  test_explanation(pairing, compare(pairing).mismatches else nowhere, explanation, rival)
}

fn full_outcome(pairing: Pairing, explanation: Explanation) -> Outcome {
  outcome_against(pushover, pairing, explanation) else panic("anything beats a pushover")
}

test "what an explanation leaves is what the plain version leaves" (kind: Kind, _seed: u64) {
  check_what_is_left(kind, Tolerance { ..plain.any_tolerance(), time: Sim.below(7) - 2 })
}

test "with a horizon, an explanation leaves what the plain version leaves" (
  kind: Kind,
  _seed: u64,
) {
  time = Sim.below(4) - 2
  check_what_is_left(kind, Tolerance { ..plain.any_tolerance(), time, horizon: any_horizon() })
}

fn check_what_is_left(kind: Kind, tolerance: Tolerance) {
  shapes: List<List<Int>> = [[1], [150], [3, 70], [12, 13], [50, 3], [5, 4, 9]]
  shape = sim.one_of(shapes)
  explanation = any_explanation(shape)
  was = List.filled_by(Grid.of(shape.map(n => Size(n)), false).size(), _ => plain.any_value(kind))
  fitting = match explanation {
    :rescaled(rescale) =>
      was.map(bits => plain.bits_of(kind, rescale.line().apply(plain.value_of(kind, bits))))
    :shifted(shift) => rolled(was, shape, shift.axis, shift.distance)
    :boundary(_) | :patch(_) => was
  }

  now = plain.any_change(kind, fitting, sim.one_of([1, 20, 1000]))
  is_fortran_order = Sim.below(3) == 0
  pairing = pairing_of(
    file_of(kind, shape, was),
    file_of(kind, shape, now, is_fortran_order),
    tolerance,
    chunk_size: sim.one_of([13, 70, 1000]),
    cores: sim.one_of([1, 4]),
  )

  outcome = full_outcome(pairing, explanation)
  expected = left_by(explanation, kind, shape, was, now, tolerance)
  expect outcome.is_complete() == expected.is_empty()
  expect outcome.left.mismatch_count() == expected.size
  expect outcome.left.mismatches?.first == expected.first()

  // Testing it during the comparison finds the same, unless it's given up.
  (found, during) = compare_testing(pairing, explanation)
  expect found == compare(pairing)
  if during is some(tested) {
    expect tested.left.mismatches == outcome.left.mismatches
    expect expected.is_empty() or tested.left == outcome.left
  } else {
    expect not expected.is_empty()
  }

  // Ending the test early drops just the outcomes that are no better than the rival's.
  rival = Rival {
    mismatches: max(2 * expected.size + Sim.below(3) - 1, 1),
    largest_error: outcome.left.largest.absolute * sim.one_of([1.0, 1000.0, 1001.0]),
  }

  is_better = 2 * expected.size <= rival.mismatches
    or 1000.0 * outcome.left.largest.absolute < rival.largest_error
  expect outcome_against(rival, pairing, explanation) == if is_better { outcome } else { none }
}

fn explains(factor: F64, was: [F64], now: [F64], tolerance: Tolerance) -> Bool {
  pairing = pairing_of(array([was.size], was), array([now.size], now), tolerance)
  full_outcome(pairing, :rescaled(Rescale { factor })).is_complete()
}

test "a factor doesn't explain an overflow, even one that it predicts" {
  expect explains(2.0, [1.0, 1e307], [2.0, 2e307], Tolerance {})
  expect not explains(2.0, [1.0, 1e308], [2.0, F64.infinity()], Tolerance {})
  expect not explains(2.0, [1.0, 1e308], [2.0, F64.max_value()], Tolerance { ulps: 4 })
}

test "after the horizon, a factor has to leave a number a number" {
  tolerance = Tolerance { missing: -8.0, time: 0, horizon: 1 }
  expect explains(2.0, [1.0, 3.0], [2.0, 5.0], tolerance)
  expect not explains(2.0, [1.0, each(1e308, -4.0)], [2.0, 5.0], tolerance)
}

test "a factor leaves missing values as they are" {
  expect explains(2.0, [1.0, -9999.0, F64.nan()], [2.0, -9999.0, F64.nan()], Tolerance {
    missing: -9999.0,
  })

  expect not explains(2.0, [1.0, -9999.0], [2.0, -19_998.0], Tolerance { missing: -9999.0 })
}

test "a hunch isn't complete if one value resists it, in whichever part or tile that is" {
  was = List.filled_by(48, at => F64(at + 1))
  (is_fortran_order, cores) = (each(false, true), each(1, 4))
  for odd_one in 0..was.size {
    // A chunk that didn't change makes its part give the hunch up, if it comes early in the part.
    for is_chunk_unchanged in [false, true] {
      var now = was.map(value => 2.0 * value)
      now[odd_one] = F64.nan()
      if is_chunk_unchanged {
        for at in odd_one / 4 * 4..odd_one / 4 * 4 + 4 { now[at] = was[at] }
      }

      now_file = array([6, 8], now, :float64, is_fortran_order)
      pairing = pairing_of(array([6, 8], was), now_file, Tolerance {}, chunk_size: 4, cores: cores)
      (found, tested) = compare_testing(pairing, :rescaled(Rescale { factor: 2.0 }))
      expect found == compare(pairing)
      if tested is some(outcome) {
        expect outcome.left.mismatch_count() == if is_chunk_unchanged { 4 } else { 1 }
      }
    }
  }
}

test "a tiny factor doesn't explain tiny garbage" {
  expect not explains(1e-9, [100.0, 200.0], [7e-5, -3e-4], Tolerance { absolute: 0.01 })
}
