// Pairs the old and new versions of an array, and brings their values to one kind.
import ./grid { Grid, volume }
import ./horizon { Horizon, horizon_of, is_horizon_of }
import ./model { Pairs }
import ./numbers { Kind, Number }
import ./same_bytes { are_same_bytes }
import ./stored { Stored, common_kind, convert, is_ready }
import ./tiles { reversed_position }
import ./tolerance { Tolerance }

// How the work is cut up. Tests use small sizes, to reach every case with small arrays.
pub data Sizes {
  cores: Size,  // how many share the array
  // A chunk of each array fits in a core's cache, so it's still there when it's compared. Samples
  // are picked by chunk, so another size could change which explanation is found.
  values_per_chunk: Size = 1 << 15,
  // An array up to this size is read once, and stays in memory while it's explained.
  max_held_bytes: Size = 1 << 19,
  // A core takes at most this many chunks at a time.
  max_chunks_per_part: Size = 32,
  // Larger tiles need fewer reads, but fall out of the cache.
  max_tile_bytes: Size = 1 << 23,
  // Tracing measures at most this many steps at a time, since there may be one for every value.
  max_window_steps: Size = 1 << 14,
}

// The old and new versions of an array, ready to be read side by side.
pub type Pairing {
  pub readonly was: Stored,
  pub readonly now: Stored,
  pub readonly kind: Kind,
  pub readonly grid: Grid,
  pub readonly tolerance: Tolerance,
  pub readonly horizon: Horizon?,  // none unless some of the values are free to drift
  // the new file stores its axes in the reverse of the grid's order
  pub readonly is_transposed: Bool,
  pub readonly sizes: Sizes,
}
  claim stored.fits_in(@was.header.element, @kind), stored.fits_in(@now.header.element, @kind)
  // The two have one shape, and the grid has a cell for each of their values.
  claim @was.header.shape == @now.header.shape
  claim @grid.cells() == volume(@was.header.shape, 0, @was.header.shape.size)
  // The horizon frees just the values that the tolerance does.
  claim @grid.cells() == 0 or is_horizon_of(@horizon, @grid, @tolerance)

pub type Incomparable = shape | element

pub fn pair(take was: Stored, take now: Stored, tolerance: Tolerance, sizes: Sizes) -> Pairing {
  if was.header.shape != now.header.shape { fail Incomparable.shape }
  kind = common_kind(was.header.element, now.header.element) else fail Incomparable.element

  // With only one axis longer than 1, the two storage orders are the same.
  grid = was.grid().with_time(tolerance.time)
  is_transposed = was.header.is_fortran_order != now.header.is_fortran_order
    and was.header.shape.count(length => length > 1) > 1
    and grid.size() > 0

  if was.data_size() <= sizes.max_held_bytes { was.hold() }
  if now.data_size() <= sizes.max_held_bytes { now.hold() }
  horizon = if grid.size() > 0 { horizon_of(grid, tolerance) } else { none }
  Pairing { was, now, kind, grid, tolerance, horizon, is_transposed, sizes }
}

pub fn Pairing.was_at(self, position: Size) -> Number {
  @was.number_at(position, @kind, @tolerance.missing)
}

pub fn Pairing.now_at(self, position: Size) -> Number {
  stored_at = if @is_transposed { reversed_position(@grid, position) } else { position }
  @now.number_at(stored_at, @kind, @tolerance.missing)
}

// Whether the pair at this position is in the horizon's step or a later one, where two numbers are
// free to drift apart.
pub inline fn Pairing.is_drifting(self, position: Size) -> Bool {
  claim if position < @grid.cells() { result == model.is_drifting(@grid, position, @tolerance) }

  @horizon is some(horizon) and horizon.is_past(position)
}

// The same `count` values of both arrays, from position `start`, as they're stored.
pub data Chunk { start: Size, count: Size, was: [u8], now: [u8] }

// Stored values of the two arrays, as the plain version takes them.
pub spec fn Pairing.pairs(self, was: [u8], now: [u8]) -> Pairs {
  Pairs {
    kind: @kind,
    was,
    now,
    tolerance: @tolerance,
    stored_as: (@was.header.element, @now.header.element),
  }
}

// The same for a chunk, whose place in the array says which of its pairs are free to drift.
pub spec fn Pairing.pairs_in(self, chunk: Chunk) -> Pairs {
  Pairs { ..@pairs(chunk.was, chunk.now), placed: (@grid, chunk.start) }
}

// Whether each has `count` whole values.
pub fn Pairing.have_values(self, was: [u8], now: [u8], count: Int) -> Bool {
  was.size == count * @was.header.element.width and now.size == count * @now.header.element.width
}

// Whether it's too large to stay in a core's cache between one pass and the next.
pub fn Pairing.is_large(self) -> Bool { @was.data_size() > 8 * @sizes.max_held_bytes }

// Whether it's plain from the bytes that no value differs.
pub fn Pairing.are_identical(self, was: [u8], now: [u8]) -> Bool {
  claim if result { @pairs(was, now).are_all_within() }

  @was.header.element == @now.header.element and are_same_bytes(was, now)
}

// Calls `f` with stored values of the two arrays, converted to the kind that they're compared in.
pub fn Pairing.converted<R: Owned, E>(
  self,
  was: [u8],
  now: [u8],
  f: fn([u8], [u8]) -> R fails E,
) -> R {
  (from, to, missing) = (@was.header.element, @now.header.element, @tolerance.missing)
  match (is_ready(was, from, @kind, missing), is_ready(now, to, @kind, missing)) {
    (true, true) => f(was, now)
    (true, false) => f(was, convert(now, to, @kind, missing))
    (false, true) => f(convert(was, from, @kind, missing), now)
    (false, false) => f(convert(was, from, @kind, missing), convert(now, to, @kind, missing))
  }
}
