// Compares two whole arrays, a chunk at a time, on all cores.
import cores
import io
import random
import ./grid { Grid }
import ./mask { Mask }
import ./numbers { Errors, Kind, Number }
import ./scan { Scan, scan }
import ./spread { Spread, locate }
import ./stored { Stored, common_kind, convert, is_native }
import ./tolerance { Tolerance }

// How the work is cut up. Tests use small sizes, to reach every case with small arrays.
pub data Sizes {
  // A chunk of each array fits in a core's cache, so it's still there when it's compared.
  values_per_chunk: Size = 1 << 15,
  // An array up to this size is read once, and stays in memory while it's explained.
  max_held_bytes: Size = 1 << 19,
  // A core takes at most this many chunks at a time.
  max_chunks_per_part: Size = 32,
}

// How many mismatches are enough to guess an explanation from.
pub const wanted_samples = 128

// The old and new versions of an array, ready to be read side by side.
pub type Pairing {
  pub readonly was: Stored,
  pub readonly now: Stored,
  pub readonly kind: Kind,
  pub readonly grid: Grid,
  pub readonly tolerance: Tolerance,
  sizes: Sizes,
}

pub type Incomparable = shape | element

pub fn pair(
  take was: Stored,
  take now: Stored,
  tolerance: Tolerance,
  sizes: Sizes = Sizes {},
) -> Pairing {
  if was.header.shape != now.header.shape { fail Incomparable.shape }
  kind = common_kind(was.header.element, now.header.element) else fail Incomparable.element

  // With only one axis longer than 1, the two storage orders are the same.
  if was.header.is_fortran_order != now.header.is_fortran_order
      and was.header.shape.count(length => length > 1) > 1 {
    now.transpose()
  } else if now.data_size() <= sizes.max_held_bytes {
    now.hold()
  }

  if was.data_size() <= sizes.max_held_bytes { was.hold() }

  grid = was.grid()
  Pairing { was, now, kind, grid, tolerance, sizes }
}

pub fn Pairing.was_at(self, position: Size) -> Number {
  @was.number_at(position, @kind, @tolerance.missing)
}

pub fn Pairing.now_at(self, position: Size) -> Number {
  @now.number_at(position, @kind, @tolerance.missing)
}

// The same `count` values of both arrays, from position `start`, as they're stored.
pub data Chunk { start: Size, count: Size, was: [u8], now: [u8] }

// Whether it's plain from the bytes that no value differs.
pub fn Pairing.are_identical(self, was: [u8], now: [u8]) -> Bool {
  @was.header.element == @now.header.element and was == now
}

// Calls `f` with stored values of the two arrays, converted to the kind that they're compared in.
pub fn Pairing.converted(self, was: [u8], now: [u8], f: fn([u8], [u8]) -> Scan) -> Scan {
  (from, to, missing) = (@was.header.element, @now.header.element, @tolerance.missing)
  match (is_native(from, @kind), is_native(to, @kind)) {
    (true, true) => f(was, now)
    (true, false) => f(was, convert(now, to, @kind, missing))
    (false, true) => f(convert(was, from, @kind, missing), now)
    (false, false) => f(convert(was, from, @kind, missing), convert(now, to, @kind, missing))
  }
}

// Compares stored values. Returns none if their bytes are the same.
pub fn Pairing.scan(self, was: [u8], now: [u8]) -> Scan? {
  if @are_identical(was, now) { return none }
  @converted(was, now, (a, b) => scan(@kind, a, b, @tolerance))
}

pub data Findings {
  differing: Int = 0,
  largest: Errors = Errors {},
  mismatches: Spread? = none,
  became_invalid: Int = 0,
  first_invalid: Size? = none,
  samples: List<Size> = [],  // the positions of some mismatches from each chunk, in order
}

pub fn Findings.mismatch_count(self) -> Int { @mismatches?.count() else 0 }

pub fn Pairing.compare(self) -> Findings {
  chunks = @grid.size().ceil_div(@sizes.values_per_chunk)
  @survey((edit found, chunk, edit _) => {
    scanned = @scan(chunk.was, chunk.now) else return
    found.add(@grid, chunk, scanned)
    found.samples.extend(
      pick_samples(scanned.mismatches, chunk.start, wanted_samples.ceil_div(chunks))
    )
  })
}

// Has `visit` add every chunk to the findings. It also gets a buffer for its own use.
pub inline fn Pairing.survey<E: Copy>(
  self,
  visit: concurrent fn(edit Findings, Chunk, edit List<u8>) fails E | io.Error,
) -> Findings fails E | io.Error {
  (size, chunk_size) = (@grid.size(), @sizes.values_per_chunk)
  chunks = size.ceil_div(chunk_size)
  part_size = chunk_size * (chunks / (4 * cores.count())).clamp(1, @sizes.max_chunks_per_part)
  cores.fold(
    List.filled_by(size.ceil_div(part_size), part => Size(part * part_size)),
    :in_order,
    Findings {},
    first => {
      var found = Findings {}, was = List<u8>(), now = List<u8>(), scratch = List<u8>()
      for start in first..min(first + part_size, size) by chunk_size {
        count = min(chunk_size, size - start)
        @was.fetch(start, count, edit was)
        @now.fetch(start, count, edit now)
        chunk = Chunk {
          start,
          count,
          was: @was.fetched(start, count, was),
          now: @now.fetched(start, count, now),
        }

        visit(edit found, chunk, edit scratch)
      }

      found
    },
    (edit total, take later) => total.append(later),
  )
}

pub fn Findings.add(edit self, grid: Grid, chunk: Chunk, found: Scan) {
  @append(Findings {
    differing: found.differing,
    largest: found.largest,
    mismatches: locate(grid, chunk.start, chunk.count, found.mismatches),
    became_invalid: found.became_invalid.count(),
    first_invalid: found.became_invalid.first().map(at => Size(chunk.start + at)),
  })
}

// Takes one at random from each equal share of the mismatches. Fixed steps could fall in the same
// column of every row. The seed is fixed, so the same files always give the same report.
fn pick_samples(mismatches: Mask, start: Size, max_samples: Size) -> List<Size> {
  total = mismatches.count()
  shares = min(total, max_samples)
  var rng = random.new(u64(start)), samples = List<Size>()
  for share in 0..shares {
    (low, high) = (share * total / shares, (share + 1) * total / shares)
    samples.push(
      start + (mismatches.nth(low + rng.below(high - low)) else panic("it's below the total"))
    )
  }

  samples
}

fn Findings.append(edit self, take later: Findings) {
  // Nothing that either part found is lost.
  claim @mismatch_count() == (old self).mismatch_count() + (old later).mismatch_count()
  claim @became_invalid == old @became_invalid + (old later).became_invalid

  @differing += later.differing
  @largest = @largest.worst(later.largest)
  @became_invalid += later.became_invalid
  @first_invalid = @first_invalid else later.first_invalid
  @samples.extend(later.samples)
  if later.mismatches is some(more) {
    if edit @mismatches is some(earlier) { earlier.join(more) } else { @mismatches = more }
  }
}
