// Compares two whole arrays, a chunk at a time, on all cores.
import cores
import io
import random
import ./grid { Grid }
import ./mask { Mask }
import ./numbers { Errors, Kind, Number }
import ./scan { Scan, scan }
import ./spread { Spread, locate }
import ./stored { Stored, common_kind }
import ./tolerance { Tolerance }

// A chunk of each array fits in a core's cache, so it's still there when it's compared.
const values_per_chunk = 1 << 15

// How many mismatches are enough to guess an explanation from.
pub const wanted_samples = 128

// The old and new versions of an array, ready to be read side by side.
pub type Pairing {
  pub readonly was: Stored,
  pub readonly now: Stored,
  pub readonly kind: Kind,
  pub readonly grid: Grid,
  pub readonly tolerance: Tolerance,
  chunk_size: Size,
}

pub type Incomparable = shape | element

pub fn pair(
  take was: Stored,
  take now: Stored,
  tolerance: Tolerance,
  chunk_size: Size = values_per_chunk,
) -> Pairing {
  if was.header.shape != now.header.shape { fail Incomparable.shape }
  kind = common_kind(was.header.element, now.header.element) else fail Incomparable.element

  // With only one axis longer than 1, the two storage orders are the same.
  if was.header.is_fortran_order != now.header.is_fortran_order
      and was.header.shape.count(length => length > 1) > 1 {
    now.transpose()
  }

  grid = was.grid()
  Pairing { was, now, kind, grid, tolerance, chunk_size }
}

pub fn Pairing.read_was(self, start: Size, count: Size) -> List<u8> {
  @was.read(start, count, @kind, @tolerance.missing)
}

pub fn Pairing.read_now(self, start: Size, count: Size) -> List<u8> {
  @now.read(start, count, @kind, @tolerance.missing)
}

pub fn Pairing.was_at(self, position: Size) -> Number { @kind.load(@read_was(position, 1), 0) }

pub fn Pairing.now_at(self, position: Size) -> Number { @kind.load(@read_now(position, 1), 0) }

pub data Findings {
  differing: Int = 0,
  largest: Errors = Errors {},
  mismatches: Spread? = none,
  became_invalid: Int = 0,
  first_invalid: Size? = none,
  samples: List<Size> = [],  // the positions of some mismatches from each chunk, in order
}

pub fn Findings.mismatch_count(self) -> Int { @mismatches?.count() else 0 }

pub fn Pairing.compare(self) -> Findings {
  @survey(
    (start, count) => scan(@kind, @read_was(start, count), @read_now(start, count), @tolerance)
  )
}

// Adds up what `scan_chunk` finds, given each chunk's start and its number of values.
pub inline fn Pairing.survey(
  self,
  scan_chunk: concurrent fn(Size, Size) -> Scan fails io.Error,
) -> Findings {
  size = @grid.size()
  starts = List.filled_by(size.ceil_div(@chunk_size), chunk => Size(chunk * @chunk_size))
  cores.fold(
    starts,
    :in_order,
    Findings {},
    start => {
      count = min(@chunk_size, size - start)
      findings_in(
        @grid,
        start,
        count,
        scan_chunk(start, count),
        wanted_samples.ceil_div(starts.size),
      )
    },
    (edit total, take later) => total.append(later),
  )
}

fn findings_in(grid: Grid, start: Size, count: Size, found: Scan, max_samples: Size) -> Findings {
  Findings {
    differing: found.differing,
    largest: found.largest,
    mismatches: locate(grid, start, count, found.mismatches),
    became_invalid: found.became_invalid.count(),
    first_invalid: found.became_invalid.first().map(at => Size(start + at)),
    samples: pick_samples(found.mismatches, start, max_samples),
  }
}

// Takes one at random from each equal share of the mismatches. Fixed steps could fall in the same
// column of every row. The seed is fixed, so the same files always give the same report.
fn pick_samples(mismatches: Mask, start: Size, max_samples: Size) -> List<Size> {
  total = mismatches.count()
  shares = min(total, max_samples)
  var rng = random.new(u64(start)), samples = List<Size>()
  for share in 0..shares {
    (low, high) = (share * total / shares, (share + 1) * total / shares)
    samples.push(
      start + (mismatches.nth(low + rng.below(high - low)) else panic("it's below the total"))
    )
  }

  samples
}

fn Findings.append(edit self, take later: Findings) {
  // Nothing that either part found is lost.
  claim @mismatch_count() == (old self).mismatch_count() + (old later).mismatch_count()
  claim @became_invalid == old @became_invalid + (old later).became_invalid

  @differing += later.differing
  @largest = @largest.worst(later.largest)
  @became_invalid += later.became_invalid
  @first_invalid = @first_invalid else later.first_invalid
  @samples.extend(later.samples)
  if later.mismatches is some(more) {
    if edit @mismatches is some(earlier) { earlier.join(more) } else { @mismatches = more }
  }
}
