// Measures how much each step of an array changed, and how much of that rounding could explain.
import ./compare { Chunk, Pairing }
import ./float_lanes { larger }
import ./gaps { Gaps, gaps_in }
import ./window { Window }

// The largest values are among the step's pairs of valid numbers that differ.
pub data Step {
  error: F64 = 0.0,           // the largest absolute error
  magnitude: F64 = 0.0,       // the largest absolute old value
  has_invalid: Bool = false,  // it has a mismatch with a NaN, an infinity or a missing value
}

// The share of a value that rounding could explain.
pub fn precision_of(pairing: Pairing) -> F64 {
  if not pairing.kind.is_float { return 0.0 }
  is_single = min(pairing.was.header.element.width, pairing.now.header.element.width) == 4
  if is_single { 1e-5 } else { 1e-12 }
}

pub inline fn Step.noise(self, precision: F64) -> F64 { @magnitude * precision }

// How the error grew over the steps so far.
pub data Growth {
  steps: Size = 0,
  largest_error: F64 = 0.0,
  first_change: Size? = none,
  first_jump: Size? = none,
}

// Takes in the next step.
pub inline fn Growth.add(edit self, step: Step, precision: F64) {
  is_sudden = step.error > step.noise(precision) and step.error > 100.0 * @largest_error
  if @first_jump is none and (step.has_invalid or is_sudden) { @first_jump = @steps }
  if @first_change is none and (step.has_invalid or step.error > 0.0) { @first_change = @steps }
  @largest_error = larger(@largest_error, step.error)
  @steps += 1
}

pub fn measure_steps(pairing: Pairing, window: Window) -> List<Step> {
  pairing.survey_box(
    window.box(pairing.grid),
    List.filled(window.size, Step {}),
    (edit steps, chunk, edit _) => measure_chunk(edit steps, pairing, window, chunk),
    (edit steps, take more) => join_steps(edit steps, more),
  )
}

fn join_steps(edit steps: [Step], more: [Step]) {
  for number, other in more {
    edit step = steps[number]
    step.error = larger(step.error, other.error)
    step.magnitude = larger(step.magnitude, other.magnitude)
    step.has_invalid |= other.has_invalid
  }
}

fn measure_chunk(edit steps: [Step], pairing: Pairing, window: Window, chunk: Chunk) {
  if pairing.are_identical(chunk.was, chunk.now) { return }
  Gaps { errors, magnitudes } = gaps_in(pairing, chunk)
  window.each_value(chunk.start, chunk.count, (at, slot) => {
    // These branches are seldom taken, so the next value needn't wait for a store.
    edit step = steps[slot]
    if errors[at] > step.error { step.error = errors[at] }
    if magnitudes[at] > step.magnitude { step.magnitude = magnitudes[at] }
    if errors[at].is_nan() { step.has_invalid = true }
  })
}
