// These tests take a report at its word, as a user would, and use no model of how it's worded.
import sim
import system { FakeDisk }
import ./compare { compare }
import ./explain { compare_and_explain }
import ./fixtures { array, file_of, int64_array, npy_file, pairing_of }
import ./plain
import ./plain_trace { any_case }
import ./settings { parse_rules }

with Fs, Disk, FileInfo, FileControl = FakeDisk.new()

fn report_on(was: [u8], now: [u8], tolerance: Tolerance) -> Entry {
  pairing = pairing_of(was, now, tolerance)
  (found, outcome) = compare_and_explain(pairing)
  compared(pairing, found, outcome)
}

fn Entry.detail(self, label: Str) -> Text? { @details.first_where(line => line.0 == label)?.1 }

// The count that a line begins with, or 0 if there's no such line.
fn Entry.count(self, label: Str) -> Int {
  line = @detail(label) else return 0
  line.cut(' ').0.replace(",", "").to_int() else panic("the line begins with a count")
}

// The factor and the offset of a formula such as "new = old * 2 - 1", if both are whole numbers.
fn whole_formula(explained: Str) -> (i128, i128)? {
  formula = try explained.cut_text("new = ").1
  (factor, offset): (Text, Text) = match formula.words().list() {
    [constant] => ("0", constant)
    ["old", "*", times] => (times, "0")
    ["old", sign, size] => ("1", "{sign}{size}")
    ["old", "*", times, sign, size] => (times, "{sign}{size}")
    else => panic("a formula has one of these forms")
  }

  (i128.parse(factor), i128.parse(offset.trim_prefix("+"))) catch _ { return none }
}

test "a formula of whole numbers leaves just the integers that the report says" (_seed: u64) {
  (factor, offset) = (sim.one_of([1, 1, 0, -1, 3]), sim.one_of([0, 1, -4096, 1 << 40, 1 << 61]))
  bits = 1 + Sim.below(60)
  was = List.filled_by(3 + Sim.below(150), _ => Sim.below(2 << bits) - (1 << bits))
  (is_rounded, rarity) = (Sim.below(2) == 0, sim.one_of([10, 1000]))
  now = was.map(value => {
    exact = value * factor + offset + Int(Sim.below(rarity) == 0)
    if is_rounded { F64(exact).to_int_clamped() } else { exact }
  })

  entry = report_on(int64_array(was), int64_array(now), Tolerance {})
  (times, plus) = whole_formula(entry.detail("explained") else return) else return
  expect entry.count("left over")
    == List.filled_by(was.size, at => was[at] * times + plus != now[at]).count(is_left => is_left)
}

// A whole number of any length up to `bits`, from 0.
fn any_whole(bits: Int) -> i128 {
  ((i128(Sim.below(1 << 32)) << 32) + Sim.below(1 << 32)) >> (64 - Sim.below(bits + 1))
}

fn integer_array(kind: Kind, values: [i128]) -> List<u8> {
  bits = values.map(value => u64(value.floor_mod(i128(1) << 64)))
  file_of(kind, [values.size], bits)
}

test "integers that all moved by one amount are explained by just that, whatever else fits" (
  _seed: u64,
) {
  kind = sim.one_of([Kind.int64, Kind.uint64])
  size = sim.one_of([any_whole(63), any_whole(12), 1 << 63, (1 << 63) - 1])
  is_down = size == 1 << 63 or Sim.below(2) == 0
  lowest: i128 = if kind is :int64 { -(1 << 63) } else { 0 }
  base = max(sim.one_of([lowest, -size / 2]), lowest) + any_whole(61)

  // They may be all but equal, so that the samples don't show it.
  (bits, rarity) = (Sim.below(61), sim.one_of([1, 1000]))
  var low = List.filled_by(
    2 + Sim.below(900),
    _ => base + if Sim.below(rarity) == 0 { any_whole(bits) } else { 0 },
  )
  low[Sim.below(low.size)] += 1
  high = low.map(value => value + size)
  if low.min() == low.max() or high.any(value => value >= lowest + (1 << 64)) { return }

  // A bound may leave as few as one mismatch.
  (was, now) = if is_down { (high, low) } else { (low, high) }
  tolerance = Tolerance {
    relative: sim.one_of([0.0, 0.0, 1e-9, 0.01]),
    time: 0,
    horizon: sim.one_of([1, 2, 1000, 1000]),
  }

  entry = report_on(integer_array(kind, was), integer_array(kind, now), tolerance)
  if entry.verdict is not :changed { return }
  expect entry.detail("explained")
    == "completely: a constant offset, new = old {if is_down { "-" } else { "+" }} {size}"
}

// The ways that a run may have stored a marker.
type Marking = single | double | single_then_double

fn Marking.file(self, values: [F64]) -> List<u8> {
  match self {
    :single => array([values.size], values, :float32)
    :double => array([values.size], values)
    :single_then_double => array([values.size], values.map(value => F64(F32(value))))
  }
}

test "however each run stored the marker, it matches itself and no number" (seed: F32) {
  (was, now) = (sim.one_of(Marking.all), sim.one_of(Marking.all))
  missing = sim.one_of([1e20, -999.9, 9.96921e36, -9999.0, F64(seed) * (1.0 + 1e-9)])
  if not F32(missing).is_finite() or F32(missing) == F32(0.5) { return }
  numbers = List.filled(1 + Sim.below(200), 0.5)
  var marked = copy numbers
  marked[Sim.below(marked.size)] = missing

  widest = Tolerance { absolute: F64.max_value(), missing }
  expect report_on(was.file(marked), now.file(marked), widest).verdict == :unchanged
  expect report_on(was.file(marked), now.file(numbers), widest).count("mismatches") == 1
  expect report_on(was.file(numbers), now.file(marked), widest).count("invalid") == 1
}

test "however each run stored a zero, it's missing just when the marker is 0" (_seed: u64) {
  (was, now) = (sim.one_of(Marking.all), sim.one_of(Marking.all))
  missing =
    sim.one_of([0.0, 1.0, -1.0, 1.0, -1.0]) * (2.0).powi(sim.one_of([-1000, -200, -150, -149, 200]))
  numbers = List.filled(1 + Sim.below(200), 0.5)
  var with_zero = copy numbers
  with_zero[Sim.below(numbers.size)] = sim.one_of([0.0, -0.0])

  (wide, lost) = (Tolerance { absolute: 1.0, missing }, Int(missing == 0.0))
  expect report_on(was.file(with_zero), now.file(with_zero), wide).verdict == :unchanged
  expect report_on(was.file(with_zero), now.file(numbers), wide).count("mismatches") == lost
  expect report_on(was.file(numbers), now.file(with_zero), wide).count("invalid") == lost
}

test "two bools differ just when one is false and the other isn't" (_seed: u64) {
  bytes: List<u8> = [0, 0, 1, 255, u8(Sim.below(256))]
  (size, rarity) = (Sim.below(400), sim.one_of([1, 200]))
  was = List.filled_by(size, _ => sim.one_of(bytes))
  now = was.map(byte => if Sim.below(rarity) == 0 { sim.one_of(bytes) } else { byte })
  entry = report_on(npy_file("|b1", [size], was), npy_file("|b1", [size], now), Tolerance {})
  flipped = List.filled_by(size, at => (was[at] == 0) != (now[at] == 0)).count(flips => flips)
  expect (entry.count("differ"), entry.count("mismatches")) == (flipped, flipped)
}

// The position in C order of the one value that NumPy gives for an index such as "1, 2" or "()".
fn position_for(index: Str, shape: [Int]) -> Int? {
  parts: List<Str> = if index == "()" { [] } else { index.split(',').list() }
  if parts.size != shape.size { return none }
  var position = 0
  for axis, length in shape {
    at = try parts[axis].trim().to_int()
    if not (0 <= at < length) { return none }
    position = position * length + at
  }

  position
}

test "whatever the shape, each index in a report picks out the value that changed" (_seed: u64) {
  shape = List.filled_by(Sim.below(4), _ => 1 + Sim.below(3))
  var size = 1
  for length in shape { size *= length }
  (was, changed) = (List.filled(size, 1.0), Sim.below(size))
  var now = copy was
  now[changed] = F64.nan()
  files = [was, now].map(values => array(shape, values, is_fortran_order: Sim.below(2) == 0))
  entry = report_on(files[0], files[1], Tolerance {})
  indexes = entry.details.filter_map(line => (try line.1.cut('[').1).cut(']').0)
  expect indexes.size >= 3
  for index in indexes { expect position_for(index, shape) == changed }
}

test "an array is only rounding just when nothing is real, and then the printed bounds pass it" (
  kind: Kind,
  _seed: u64,
) {
  case = any_case(kind)
  pairing = case.any_pairing()
  var entry = compared(pairing, compare(pairing), none)
  if entry.verdict is not :changed { return }
  entry.add_trace(pairing, trace.trace_change(pairing))
  bounds = (entry.detail("real") else "").strip_prefix("none, passes with ") else {
    expect entry.count("real") == case.real().size > 0
    expect entry.count("real") >= entry.count("invalid")
    return
  }

  expect case.real().is_empty() and entry.count("invalid") == 0
  typed = Tolerance {
    ..parse_rules("t {bounds}")[0].settings.tolerance(),
    missing: case.tolerance.missing,
  }

  expect plain.compare(kind, case.was, case.now, typed).mismatches.is_empty()
}
