// Tells a changed array's real mismatches from rounding. That depends on each step's noise, so the
// files are read once to measure the steps, and again to sort the mismatches.
import cores
import ./compare { scan_chunk }
import ./float_lanes { larger }
import ./gaps { gaps_in }
import ./mask { Mask }
import ./model { Pairs }
import ./pairing { Chunk, Pairing }
import ./spread { Spread, locate }
import ./steps { Growth, Magnitude, Step, measure_steps, precision_of }
import ./survey { survey_box }
import ./window { Window, windows_of }

pub data Place { step: Size, position: Size }

// An earlier step comes first, wherever it is in the file.
inline fn Place.is_before(self, other: Place?) -> Bool {
  known = other else return true
  @step < known.step or (@step == known.step and @position < known.position)
}

// Whether there's a first place, and it's in an earlier step than this, or no later in the same
// one.
spec fn is_by(first: Place?, step: Int, position: Int) -> Bool {
  first is some(place)
    and (place.step < step or (place.step == step and place.position <= position))
}

// The mismatches of some part of an array, sorted into real ones and rounding.
pub data Sorted {
  values: Int = 0,       // how many that part has
  real: Spread? = none,  // its own `first` goes by position alone
  first_real: Place? = none,
  rounding_error: Magnitude = 0.0,  // the largest absolute error of a mismatch that's rounding
}

spec fn Sorted.real_count(self) -> Int { @real?.count() else 0 }

fn Sorted.append(edit self, take later: Sorted) {
  // Nothing that either part found is lost, and the first is the same whichever part came first.
  spec one = old self
  spec other = old later
  claim @values == one.values + other.values, @real_count() == one.real_count() + other.real_count()
  claim (@real is none) == (one.real is none and other.real is none)
  claim @rounding_error == max(one.rounding_error, other.rounding_error)
  claim @first_real == one.first_real or @first_real == other.first_real
  claim if one.first_real is some(place) { is_by(@first_real, place.step, place.position) }
  claim if other.first_real is some(place) { is_by(@first_real, place.step, place.position) }

  @values += later.values
  @rounding_error = larger(@rounding_error, later.rounding_error)
  if later.first_real is some(place) and place.is_before(@first_real) { @first_real = place }
  if later.real is some(more) {
    if edit @real is some(earlier) { earlier.join(more) } else { @real = more }
  }
}

pub data Trace { sorted: Sorted = Sorted {}, growth: Growth = Growth {} }

// The array mustn't be empty.
pub fn trace_change(pairing: Pairing) -> Trace {
  (sizes, precision) = (pairing.sizes, precision_of(pairing))
  windows = windows_of(pairing.grid, sizes.max_window_steps, sizes.cores)
  var traced = Trace {}
  if windows.size == 1 or sizes.cores == 1 {
    for window in windows { traced.add(trace_window(pairing, window), precision) }
  } else {
    traced = cores.fold(
      windows,
      :in_order,
      Trace {},
      window => trace_window(pairing, window),
      (edit total, take next) => total.add(next, precision),
    )
  }

  if traced.sorted.values != pairing.grid.size() { panic("each value is traced once") }
  traced
}

data TracedWindow { steps: List<Step>, sorted: Sorted }

fn Trace.add(edit self, next: TracedWindow, precision: F64) {
  @sorted.append(next.sorted)
  for step in next.steps { @growth.add(step, precision) }
}

fn trace_window(pairing: Pairing, window: Window) -> TracedWindow {
  (steps, precision) = (measure_steps(pairing, window), precision_of(pairing))
  noises = steps.map(step => step.noise(precision))
  sorted = survey_box(
    pairing,
    window.box(pairing.grid),
    Sorted {},
    (edit total, chunk, edit _) => total.append(sort_chunk(pairing, window, noises, chunk)),
    Sorted.append,
  )
  TracedWindow { steps, sorted }
}

// Whether the plain version finds a real mismatch at this one of the pairs from position `start`.
spec fn is_real(pairs: Pairs, window: Window, noises: [F64], start: Int, at: Int) -> Bool {
  pairs.is_real(at, noises.get(window.slot_of(start + at)) else 0.0)
}

// Whether it has the first real mismatch among `count` pairs, and an error that covers the others.
spec fn Sorted.sums_up(
  self,
  pairs: Pairs,
  window: Window,
  noises: [F64],
  start: Int,
  count: Int,
) -> Bool {
  (every at in 0..count {
    if is_real(pairs, window, noises, start, at) {
      is_by(@first_real, window.first + window.slot_of(start + at), start + at)
    } else {
      not pairs.is_mismatch(at) or (pairs.is_measured(at) and pairs.error_at(at) <= @rounding_error)
    }
  })
    and if @first_real is some(place) {
      is_real(pairs, window, noises, start, place.position - start)
        and place.step == window.first + window.slot_of(place.position)
    }
}

fn sort_chunk(pairing: Pairing, window: Window, noises: [F64], chunk: Chunk) -> Sorted {
  require pairing.have_values(chunk.was, chunk.now, chunk.count)

  // The count of real mismatches, and the first, are the plain version's.
  spec pairs = pairing.pairs_in(chunk)
  spec start = chunk.start
  claim result.values == chunk.count
  claim result.real_count()
    == range_list(0, chunk.count).count(at => is_real(pairs, window, noises, start, at))
  claim (result.real is none)
    == every at in 0..chunk.count { not is_real(pairs, window, noises, start, at) }
  claim result.sums_up(pairs, window, noises, start, chunk.count)

  // Only two numbers can differ without that being real, at any step. So a number that became
  // invalid is never rounding, whatever the noise is.
  claim every at in 0..chunk.count {
    if pairs.differ(at) and result.real is none { pairs.is_measured(at) }
  }

  prove pairs.size() == chunk.count
  var sorted = Sorted { values: chunk.count }
  scanned = scan_chunk(pairing, chunk) else return sorted
  if scanned.mismatches.first() is none { return sorted }

  errors = gaps_in(pairing, chunk).errors
  var real = Mask.none_of(chunk.count)
  window.each_value(chunk.start, chunk.count, (at, slot) => {
    invariant sorted.values == chunk.count, sorted.sums_up(pairs, window, noises, start, at)
    invariant every done in 0..64 * real.words.size {
      real.has(done) == (done < at and is_real(pairs, window, noises, start, done))
    }

    if not scanned.mismatches.is_set(at) { return }
    if errors[at] <= noises[slot] {
      sorted.rounding_error = larger(sorted.rounding_error, errors[at])
      return
    }

    real.add(at)
    place = Place { step: window.first + slot, position: chunk.start + at }
    if place.is_before(sorted.first_real) { sorted.first_real = place }
  })

  sorted.real = locate(pairing.grid, chunk.start, chunk.count, real)
  sorted
}
