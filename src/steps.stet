// Measures how much each step of an array changed, and how much of that rounding could explain.
import ./float_lanes { larger }
import ./gaps { Gaps, gaps_in }
import ./model { Pairs }
import ./pairing { Chunk, Pairing }
import ./survey { survey_box }
import ./window { Window }

pub type Magnitude = F64 where it >= 0.0

// The largest values are among the step's pairs of valid numbers that differ.
pub data Step {
  error: Magnitude = 0.0,      // the largest absolute error
  magnitude: Magnitude = 0.0,  // the largest absolute old value
  has_invalid: Bool = false,   // a pair differs that has a NaN, an infinity or a missing value
}

// The share of a value that rounding could explain.
pub fn precision_of(pairing: Pairing) -> F64 {
  if not pairing.kind.is_float { return 0.0 }
  is_single = min(pairing.was.header.element.width, pairing.now.header.element.width) == 4
  if is_single { 1e-5 } else { 1e-12 }
}

pub inline fn Step.noise(self, precision: F64) -> F64 { @magnitude * precision }

// How the error grew over the steps so far.
pub data Growth {
  steps: Size = 0,
  largest_error: F64 = 0.0,
  first_change: Size? = none,
  first_jump: Size? = none,
}

// Takes in the next step.
pub inline fn Growth.add(edit self, step: Step, precision: F64) {
  is_sudden = step.error > step.noise(precision) and step.error > 100.0 * @largest_error
  if @first_jump is none and (step.has_invalid or is_sudden) { @first_jump = @steps }
  if @first_change is none and (step.has_invalid or step.error > 0.0) { @first_change = @steps }
  @largest_error = larger(@largest_error, step.error)
  @steps += 1
}

pub fn measure_steps(pairing: Pairing, window: Window) -> List<Step> {
  survey_box(
    pairing,
    window.box(pairing.grid),
    List.filled(window.size, Step {}),
    (edit steps, chunk, edit _) => measure_chunk(edit steps, pairing, window, chunk),
    (edit steps, take more) => join_steps(edit steps, more),
  )
}

fn join_steps(edit steps: [Step], more: [Step]) {
  require steps.size == more.size

  claim every slot, step in steps {
    (one, other) = ((old steps)[slot], more[slot])
    step.error == max(one.error, other.error)
      and step.magnitude == max(one.magnitude, other.magnitude)
      and step.has_invalid == (one.has_invalid or other.has_invalid)
  }

  for number, other in more {
    edit step = steps[number]
    step.error = larger(step.error, other.error)
    step.magnitude = larger(step.magnitude, other.magnitude)
    step.has_invalid |= other.has_invalid
  }
}

// Whether `largest` is the largest of `known` and the values of the chosen ones of `count` pairs.
spec fn is_largest(
  largest: F64,
  known: F64,
  count: Int,
  is_chosen: fn(Int) -> Bool,
  value: fn(Int) -> F64,
) -> Bool {
  known <= largest
    and (every at in 0..count { not (is_chosen(at) and value(at) > largest) })
    and (largest == known or any at in 0..count { is_chosen(at) and value(at) == largest })
}

// Whether it's `before`, with the plain version's measures of those of `count` pairs that it has.
spec fn Step.takes_in(self, before: Step, pairs: Pairs, count: Int, has: fn(Int) -> Bool) -> Bool {
  is_largest(
    @error,
    before.error,
    count,
    at => has(at) and pairs.is_measured(at),
    at => pairs.error_at(at),
  )
    and is_largest(
      @magnitude,
      before.magnitude,
      count,
      at => has(at) and pairs.is_measured(at),
      at => pairs.magnitude_at(at),
    )
    and @has_invalid
      == (before.has_invalid
        or any at in 0..count { has(at) and pairs.differ(at) and not pairs.is_measured(at) })
}

fn measure_chunk(edit steps: [Step], pairing: Pairing, window: Window, chunk: Chunk) {
  require pairing.have_values(chunk.was, chunk.now, chunk.count)

  spec pairs = pairing.pairs(chunk.was, chunk.now)
  claim every slot, step in steps {
    step.takes_in(
      (old steps)[slot],
      pairs,
      chunk.count,
      at => window.slot_of(chunk.start + at) == slot,
    )
  }

  prove pairs.size() == chunk.count
  if pairing.are_identical(chunk.was, chunk.now) { return }
  Gaps { errors, magnitudes } = gaps_in(pairing, chunk)
  window.each_value(chunk.start, chunk.count, (at, slot) => {
    // Each step has taken in its own pairs among those so far.
    invariant every each, step in steps {
      step.takes_in(
        (old steps)[each],
        pairs,
        at,
        done => window.slot_of(chunk.start + done) == each,
      )
    }

    // These branches are seldom taken, so the next value needn't wait for a store.
    edit step = steps[slot]
    if errors[at] > step.error { step.error = errors[at] }
    if magnitudes[at] > step.magnitude { step.magnitude = magnitudes[at] }
    if magnitudes[at].is_nan() { step.has_invalid = true }
  })
}
