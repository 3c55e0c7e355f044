import system { FakeDisk }
import ./fixtures { array, pairing_of }

with Fs, Disk, FileInfo, FileControl = FakeDisk.new()

test "arrays of different shapes or sorts of number aren't paired" {
  values = [1.0, 2.0]
  expect pairing_of(
    array([2, 1], values),
    array([1, 2], values),
    Tolerance {},
  ) fails Incomparable.shape
  expect pairing_of(
    array([2], values),
    array([2], values, :int64),
    Tolerance {},
  ) fails Incomparable.element
}
