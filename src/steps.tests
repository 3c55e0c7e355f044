import system { FakeDisk }
import ./fixtures { array, pairing_of }
import ./plain_trace { any_case }
import ./window { windows_of }
import ./numbers
import ./tolerance

with Fs, Disk, FileInfo, FileControl = FakeDisk.new()

test "each step's measures are the plain version's, whichever axis is time" (
  kind: numbers.Kind,
  _seed: u64,
) {
  case = any_case(kind)
  pairing = case.any_pairing()
  windows = windows_of(pairing.grid, pairing.sizes.max_window_steps, pairing.sizes.cores)
  expect windows.all(each => each.size <= pairing.sizes.max_window_steps)
  expect windows.flat_map(each => measure_steps(pairing, each)) == case.steps()
}

test "the less precise file sets the noise, and integers have none" {
  (was, now, precision): (numbers.Kind, numbers.Kind, F64) = each(
    (:float64, :float64, 1e-12),
    (:float32, :float64, 1e-5),
    (:float64, :float32, 1e-5),
    (:float32, :float32, 1e-5),
    (:int64, :int64, 0.0),
  )
  expect precision_of(
    pairing_of(array([1], [1.0], was), array([1], [1.0], now), tolerance.Tolerance {})
  ) == precision
}
