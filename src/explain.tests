import system { FakeDisk }
import ./explanation { Explanation }
import ./fixtures { array, pairing_of }
import ./grid { Region }
import ./numbers { Kind }
import ./tolerance { Tolerance }

with Fs, Disk, FileInfo, FileControl = FakeDisk.new()

const shape: List<Int> = [20, 40]

// A field with no symmetry or repeats, and both signs.
fn field() -> List<F64> {
  List.filled_by(800, at => 30.0 * (F64(at) * 0.37).sin() + F64(at / 40) + 0.1)
}

// The explanation that's found, and how many mismatches it leaves.
fn diagnose(
  was: [F64],
  now: [F64],
  kind: Kind = :float64,
  tolerance: Tolerance = Tolerance { steps: 4 },
) -> (Explanation, Int)? {
  pairing = pairing_of(array(shape, was, kind), array(shape, now, kind), tolerance, chunk_size: 300)
  outcome = try explain(pairing, pairing.compare())
  (outcome.explanation, outcome.left.mismatch_count())
}

fn damaged(is_hit: fn(Int, Int) -> Bool) -> List<F64> {
  var values = field()
  for at in 0..values.size {
    if is_hit(at / 40, at % 40) { values[at] += 1.0 + F64(at * at % 17) }
  }

  values
}

test "a boundary is found on one face, on all of them, and in the corners" {
  expect diagnose(field(), damaged((y, _) => y == 19)) == (:boundary(1), 0)
  expect diagnose(field(), damaged((y, x) => y < 2 or y >= 18 or x < 2 or x >= 38))
    == (:boundary(2), 0)
  expect diagnose(field(), damaged((y, x) => y is 0 | 19 and x is 0 | 39)) == (:boundary(1), 0)
}

test "strays inside make a boundary partial, and don't make it thicker" {
  now = damaged((y, x) => x == 0 or (y, x) is (1, 9) | (10, 20))
  expect diagnose(field(), now) == (:boundary(1), 2)
}

test "a patch is found, even against an edge" {
  expect diagnose(field(), damaged((y, x) => 8 <= y < 11 and 20 <= x < 25))
    == (:patch(Region { low: [8, 20], high: [11, 25] }), 0)
  expect diagnose(field(), damaged((y, x) => y < 2 and x < 2))
    == (:patch(Region { low: [0, 0], high: [2, 2] }), 0)
}

test "scattered or general damage gets no explanation" {
  expect diagnose(field(), damaged((y, x) => (y, x) is (6, 10) | (12, 30))) is none
  expect diagnose(field(), damaged((y, x) => (y * 40 + x) % 7 == 0)) is none
  expect diagnose(field(), damaged((_, _) => true)) is none
}
