// The plain version of tracing, written from the README. It holds whole arrays, takes one pair at a
// time, and shares types with the program but no code.
import sim
import ./fixtures { file_of, pairing_of }
import ./numbers { Kind }
import ./pairing { Pairing }
import ./plain
import ./plain_explanation { index_of }
import ./plain_horizon { mismatches_of }
import ./steps { Step }
import ./tolerance { Tolerance }

// Two arrays in C order, with their values given by their bits.
pub data Case { kind: Kind, shape: List<Int>, was: List<u64>, now: List<u64>, tolerance: Tolerance }

pub fn Case.time_axis(self) -> Int? {
  time = try @tolerance.time
  if time >= @shape.size or time < -@shape.size { return none }
  if time < 0 { time + @shape.size } else { time }
}

pub fn Case.step_of(self, at: Int) -> Int { index_of(@shape, at)[@time_axis() else return 0] }

fn Case.pair_at(self, at: Int) -> plain.Comparison {
  plain.compare(@kind, [@was[at]], [@now[at]], @tolerance)
}

// A pair of numbers that differ is at least one representable value apart.
fn is_measured(pair: plain.Comparison) -> Bool { pair.largest.ulps > 0 }

pub fn Case.steps(self) -> List<Step> {
  var steps = List.filled(if @time_axis() is some(axis) { @shape[axis] } else { 1 }, Step {})
  for at in 0..@was.size {
    pair = @pair_at(at)
    edit step = steps[@step_of(at)]
    if is_measured(pair) {
      step.error = max(step.error, pair.largest.absolute)
      step.magnitude = max(step.magnitude, plain.value_of(@kind, @was[at]).abs())
    } else if not pair.mismatches.is_empty() {
      step.has_invalid = true
    }
  }

  steps
}

fn Case.noise(self, step: Step) -> F64 {
  match @kind {
    :float32 => step.magnitude * 1e-5
    :float64 => step.magnitude * 1e-12
    :int64 | :uint64 => 0.0
  }
}

// The positions of the real mismatches, by step, and within a step in the file's order.
pub fn Case.real(self) -> List<Int> {
  steps = @steps()
  mismatches_of(@kind, @shape, @was, @now, @tolerance)
    .filter(at => {
      pair = @pair_at(at)
      not is_measured(pair) or pair.largest.absolute > @noise(steps[@step_of(at)])
    })
    .sorted_by(at => @step_of(at))
}

// The largest absolute error of the other mismatches.
pub fn Case.rounding_error(self) -> F64 {
  real = Set.of(@real())
  var largest = 0.0
  for at in mismatches_of(@kind, @shape, @was, @now, @tolerance) {
    if not real.has(at) { largest = max(largest, @pair_at(at).largest.absolute) }
  }

  largest
}

pub fn Case.first_jump(self) -> Int? {
  steps = @steps()
  for number, step in steps {
    is_far_above = steps[..number].all(earlier => step.error > 100.0 * earlier.error)
    if step.has_invalid or (step.error > @noise(step) and is_far_above) { return number }
  }

  none
}

pub fn Case.first_change(self) -> Int? {
  List
    .filled_by(@was.size, at => at)
    .filter(at => @pair_at(at).differing > 0)
    .map(at => @step_of(at))
    .min()
}

// Has either the values at which a comparison could go wrong, or errors on both sides of the noise.
pub fn any_case(kind: Kind) -> Case {
  shapes: List<List<Int>> = [[1], [90], [2, 70], [45, 3], [5, 4, 9], [3, 17, 1], [2, 3, 11, 2]]
  shape = sim.one_of(shapes)
  var size = 1
  for length in shape { size *= length }
  (time, rarity) = (Sim.below(2 * shape.size + 1) - shape.size, sim.one_of([1, 5, 50]))
  if Sim.below(3) == 0 {
    was = List.filled_by(size, _ => plain.any_value(kind))
    now = plain.any_change(kind, was, rarity)
    return Case { kind, shape, was, now, tolerance: Tolerance { ..plain.any_tolerance(), time } }
  }

  values = List.filled_by(size, _ => sim.one_of([1.0, 3.0, -2.0, 1000.0]))
  noise = (if kind is :float32 { 1e-5 } else { 1e-12 }) * sim.one_of([0.03, 1.0, 1.0, 1e5])
  changed = values.map(value => {
    if Sim.below(rarity) == 0 { value * (1.0 + noise * F64(Sim.below(30)) / 20.0) } else { value }
  })

  Case {
    kind,
    shape,
    was: values.map(value => plain.bits_of(kind, value)),
    now: changed.map(value => plain.bits_of(kind, value)),
    tolerance: Tolerance { relative: sim.one_of([0.0, 0.0, noise]), ulps: 1, time },
  }
}

// Saves it on the test's disk, and has the work cut up in any way.
pub fn Case.any_pairing(self) -> Pairing {
  is_fortran_order = Sim.below(3) == 0
  pairing_of(
    file_of(@kind, @shape, @was),
    file_of(@kind, @shape, @now, is_fortran_order),
    @tolerance,
    chunk_size: sim.one_of([3, 13, 70, 1000]),
    cores: sim.one_of([1, 4]),
    max_window_steps: sim.one_of([1, 4, 30, 1000]),
  )
}
