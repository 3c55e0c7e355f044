// Reads a pairing's two arrays a chunk at a time, and shares those chunks among the cores.
import cores
import io
import ./grid { Grid, Region }
import ./pairing { Chunk, Pairing }
import ./tiles { read_tile, runs_of, tiles_in, tiles_of }

// A share of the array for one core.
type Part = stretch(start: Size, end: Size) | tiles(List<Region>)

spec fn Part.has(self, grid: Grid, position: Int) -> Bool {
  match self {
    :stretch(start, end) => start <= position < end
    :tiles(some_tiles) => tiles.is_in_some(some_tiles, grid, position)
  }
}

fn parts_of(pairing: Pairing) -> List<Part> {
  claim every position in 0..pairing.grid.cells() {
    any part in result { part.has(pairing.grid, position) }
  }

  wanted = if pairing.sizes.cores > 1 { 4 * pairing.sizes.cores } else { 1 }
  if pairing.is_transposed {
    all = tiles_of(pairing.grid, max_tile_cells(pairing))
    share = all.size.ceil_div(wanted)
    parts = List.filled_by(all.size.ceil_div(share), i => Part.tiles(all.chunk_up_to(i, share)))
    prove every position in 0..pairing.grid.cells() {
      any part in parts { part.has(pairing.grid, position) }
    } by {
      if all.find_where(tile => pairing.grid.is_in_box(position, tile.low, tile.high))
          is some(number) {
        prove parts[number / share] is :tiles(some_tiles)
          and some_tiles[number % share] == all[number]
      }
    }

    return parts
  }

  (size, chunk_size) = (pairing.grid.size(), pairing.sizes.values_per_chunk)
  if wanted == 1 { return [:stretch(0, size)] }
  part_size =
    chunk_size * (size.ceil_div(chunk_size) / wanted).clamp(1, pairing.sizes.max_chunks_per_part)
  parts = List.filled_by(
    size.ceil_div(part_size),
    i => Part.stretch(i * part_size, min((i + 1) * part_size, size)),
  )
  prove every position in 0..size { parts[position / part_size].has(pairing.grid, position) }

  parts
}

// Has `visit` add every chunk to a total, with a buffer for its own use. Each part has a total of
// its own, which starts as `empty`, and these are joined in order.
pub inline fn survey<T: Copy + Owned, E: Copy>(
  pairing: Pairing,
  empty: T,
  visit: concurrent fn(edit T, Chunk, edit List<u8>) fails E | io.Error,
  join: concurrent fn(edit T, take T),
) -> T fails E | io.Error {
  parts = parts_of(pairing)
  if parts is [only] { return survey_part(pairing, only, empty, visit) }
  cores.fold(
    parts,
    :in_order,
    empty,
    part => survey_part(pairing, part, empty, visit),
    (edit total, take later) => join(edit total, later),
  )
}

// Like `survey`, for the cells in a box. Unless that's the whole array, it takes just one core.
pub inline fn survey_box<T: Copy + Owned, E: Copy>(
  pairing: Pairing,
  box: Region,
  empty: T,
  visit: concurrent fn(edit T, Chunk, edit List<u8>) fails E | io.Error,
  join: concurrent fn(edit T, take T),
) -> T fails E | io.Error {
  if box.size() == pairing.grid.size() { return survey(pairing, empty, visit, join) }
  var total = empty
  for part in parts_in(pairing, box) { total = survey_part(pairing, part, total, visit) }
  total
}

fn parts_in(pairing: Pairing, box: Region) -> List<Part> {
  if pairing.is_transposed { return [:tiles(tiles_in(box, max_tile_cells(pairing)))] }
  (size, starts) = runs_of(pairing.grid, box)
  starts.map(start => Part.stretch(start, start + size))
}

fn max_tile_cells(pairing: Pairing) -> Size {
  pairing.sizes.max_tile_bytes / pairing.now.header.element.width
}

fn survey_part<T: Copy + Owned, E>(
  pairing: Pairing,
  part: Part,
  take total: T,
  visit: fn(edit T, Chunk, edit List<u8>) fails E | io.Error,
) -> T fails E | io.Error {
  var scratch = List<u8>()
  each_chunk(pairing, part, chunk => visit(edit total, chunk, edit scratch))
  total
}

fn each_chunk<E>(pairing: Pairing, part: Part, visit: fn(Chunk) fails E | io.Error)
    fails E | io.Error {
  claim if succeeds {
    every at in 0..pairing.grid.cells() { not part.has(pairing.grid, at) or was_handed_over(at) }
  }

  (chunk_size, width) = (pairing.sizes.values_per_chunk, pairing.now.header.element.width)
  var was = List<u8>(), now = List<u8>()
  match part {
    :stretch(first, end) => for start in first..end by chunk_size {
      count = min(chunk_size, end - start)
      pairing.was.fetch(start, count, edit was)
      pairing.now.fetch(start, count, edit now)
      hand_over(
        Chunk {
          start,
          count,
          was: pairing.was.fetched(start, count, was),
          now: pairing.now.fetched(start, count, now),
        },
        visit,
      )
    }
    :tiles(some_tiles) => for done, tile in some_tiles {
      invariant every at in 0..pairing.grid.cells() {
        not tiles.is_in_some(some_tiles[..done], pairing.grid, at) or was_handed_over(at)
      }

      now.grow_to(tile.size() * width, 0)
      read_tile(pairing.now, pairing.grid, tile, edit now)
      (run_size, run_starts) = runs_of(pairing.grid, tile)
      for run, first in run_starts {
        invariant every at in 0..pairing.grid.cells() {
          not tiles.is_in_runs(at, run_size, run_starts[..run]) or was_handed_over(at)
        }

        for offset in 0..run_size by chunk_size {
          invariant every at in first..first + min(offset, run_size) { was_handed_over(at) }

          (start, count) = (first + offset, min(chunk_size, run_size - offset))
          pairing.was.fetch(start, count, edit was)
          moved = now[(run * run_size + offset) * width..][..count * width]
          hand_over(
            Chunk { start, count, was: pairing.was.fetched(start, count, was), now: moved },
            visit,
          )
        }
      }
    }
  }
}

// A claim can't name the calls of a closure, so they go through here.
fn hand_over<E>(chunk: Chunk, visit: fn(Chunk) fails E | io.Error) fails E | io.Error {
  visit(chunk)
}

spec fn was_handed_over(position: Int) -> Bool {
  any hand_over(chunk, _) returned _ { chunk.start <= position < chunk.start + chunk.count }
}
