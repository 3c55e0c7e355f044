// Tells a changed array's real mismatches from rounding. That depends on each step's noise, so the
// files are read once to measure the steps, and again to sort the mismatches.
import cores
import ./compare { Chunk, Pairing }
import ./float_lanes { larger }
import ./gaps { gaps_in }
import ./mask { Mask }
import ./spread { Spread, locate }
import ./steps { Growth, Step, measure_steps, precision_of }
import ./window { Window, windows_of }

pub data Place { step: Size, position: Size }

// An earlier step comes first, wherever it is in the file.
inline fn Place.is_before(self, other: Place?) -> Bool {
  known = other else return true
  @step < known.step or (@step == known.step and @position < known.position)
}

// The mismatches of some part of an array, sorted into real ones and rounding.
pub data Sorted {
  values: Int = 0,  // how many that part has
  real: Spread? = none,
  first_real: Place? = none,
  rounding_error: F64 = 0.0,  // the largest absolute error of a mismatch that's rounding
}

fn Sorted.append(edit self, take later: Sorted) {
  @values += later.values
  @rounding_error = larger(@rounding_error, later.rounding_error)
  if later.first_real is some(place) and place.is_before(@first_real) { @first_real = place }
  if later.real is some(more) {
    if edit @real is some(earlier) { earlier.join(more) } else { @real = more }
  }
}

pub data Trace { sorted: Sorted = Sorted {}, growth: Growth = Growth {} }

// The array mustn't be empty.
pub fn trace_change(pairing: Pairing) -> Trace {
  (sizes, precision) = (pairing.sizes, precision_of(pairing))
  windows = windows_of(pairing.grid, sizes.max_window_steps, sizes.cores)
  var traced = Trace {}
  if windows.size == 1 or sizes.cores == 1 {
    for window in windows { traced.add(trace_window(pairing, window), precision) }
  } else {
    traced = cores.fold(
      windows,
      :in_order,
      Trace {},
      window => trace_window(pairing, window),
      (edit total, take next) => total.add(next, precision),
    )
  }

  if traced.sorted.values != pairing.grid.size() { panic("each value is traced once") }
  traced
}

data TracedWindow { steps: List<Step>, sorted: Sorted }

fn Trace.add(edit self, next: TracedWindow, precision: F64) {
  @sorted.append(next.sorted)
  for step in next.steps { @growth.add(step, precision) }
}

fn trace_window(pairing: Pairing, window: Window) -> TracedWindow {
  (steps, precision) = (measure_steps(pairing, window), precision_of(pairing))
  noises = steps.map(step => step.noise(precision))
  sorted = pairing.survey_box(
    window.box(pairing.grid),
    Sorted {},
    (edit total, chunk, edit _) => total.append(sort_chunk(pairing, window, noises, chunk)),
    Sorted.append,
  )
  TracedWindow { steps, sorted }
}

fn sort_chunk(pairing: Pairing, window: Window, noises: [F64], chunk: Chunk) -> Sorted {
  var sorted = Sorted { values: chunk.count }
  scanned = pairing.scan(chunk.was, chunk.now) else return sorted
  if scanned.mismatches.first() is none { return sorted }

  errors = gaps_in(pairing, chunk).errors
  var real = Mask.none_of(chunk.count)
  window.each_value(chunk.start, chunk.count, (at, slot) => {
    if not scanned.mismatches.is_set(at) { return }
    if errors[at] <= noises[slot] {
      sorted.rounding_error = larger(sorted.rounding_error, errors[at])
      return
    }

    real.add(at)
    place = Place { step: window.first + slot, position: chunk.start + at }
    if place.is_before(sorted.first_real) { sorted.first_real = place }
  })

  sorted.real = locate(pairing.grid, chunk.start, chunk.count, real)
  sorted
}
