// Tells a changed array's real mismatches from rounding. That depends on each step's noise, so the
// files are read once to measure the steps, and again to sort the mismatches.
import ./compare { Chunk, Pairing }
import ./float_lanes { larger }
import ./mask { Mask }
import ./numbers { Kind }
import ./scan { judge }
import ./spread { Spread, locate }
import ./steps { Growth, Timeline, measure_steps, precision_of }
import ./tolerance { Tolerance }

pub data Place { step: Size, position: Size }

// An earlier step comes first, wherever it is in the file.
inline fn Place.is_before(self, other: Place?) -> Bool {
  known = other else return true
  @step < known.step or (@step == known.step and @position < known.position)
}

// The mismatches of some part of an array, sorted into real ones and rounding.
pub data Sorted {
  real: Spread? = none,
  first_real: Place? = none,
  rounding_error: F64 = 0.0,  // the largest absolute error of a mismatch that's rounding
}

fn Sorted.append(edit self, take later: Sorted) {
  @rounding_error = larger(@rounding_error, later.rounding_error)
  if later.first_real is some(place) and place.is_before(@first_real) { @first_real = place }
  if later.real is some(more) {
    if edit @real is some(earlier) { earlier.join(more) } else { @real = more }
  }
}

pub data Trace { sorted: Sorted, growth: Growth }

// The array mustn't be empty.
pub fn trace_change(pairing: Pairing) -> Trace {
  (timeline, precision) = (Timeline.of(pairing.grid), precision_of(pairing))
  steps = measure_steps(pairing, timeline)
  var growth = Growth {}
  for step in steps { growth.add(step, precision) }

  noises = steps.map(step => step.noise(precision))
  sorted = pairing.survey(
    Sorted {},
    (edit total, chunk, edit _) => total.append(sort_chunk(pairing, timeline, noises, chunk)),
    Sorted.append,
  )
  Trace { sorted, growth }
}

fn sort_chunk(pairing: Pairing, timeline: Timeline, noises: [F64], chunk: Chunk) -> Sorted {
  if pairing.are_identical(chunk.was, chunk.now) { return Sorted {} }

  // Each arm passes a literal, and so gets a loop that's compiled for that kind alone.
  (tolerance, start) = (pairing.tolerance.for_kind(pairing.kind), chunk.start)
  marks = pairing.converted(chunk.was, chunk.now, (was, now) => match pairing.kind {
    :float32 => mark_as(:float32, was, now, tolerance, timeline, noises, start)
    :float64 => mark_as(:float64, was, now, tolerance, timeline, noises, start)
    :int64 => mark_as(:int64, was, now, tolerance, timeline, noises, start)
    :uint64 => mark_as(:uint64, was, now, tolerance, timeline, noises, start)
  })

  Sorted {
    real: locate(pairing.grid, start, chunk.count, marks.real),
    first_real: marks.first_real,
    rounding_error: marks.rounding_error,
  }
}

data Marks { real: Mask, first_real: Place? = none, rounding_error: F64 = 0.0 }

inline fn mark_as(
  kind: Kind,
  was: [u8],
  now: [u8],
  tolerance: Tolerance,
  timeline: Timeline,
  noises: [F64],
  start: Size,
) -> Marks {
  count = was.size / kind.width
  var marks = Marks { real: Mask.none_of(count) }
  timeline.each_value(start, count, (at, step) => {
    (from, to) = (kind.load(was, at), kind.load(now, at))
    pair = judge(kind, from, to, tolerance, none)
    error = pair.errors.absolute
    is_noise = tolerance.is_valid(from) & tolerance.is_valid(to) & (error <= noises[step])
    if pair.is_mismatch & is_noise & (error > marks.rounding_error) { marks.rounding_error = error }
    if pair.is_mismatch & (not is_noise) {
      marks.real.add(at)
      place = Place { step, position: start + at }
      if place.is_before(marks.first_real) { marks.first_real = place }
    }
  })

  marks
}
