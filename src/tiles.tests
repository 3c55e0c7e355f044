import io
import sim
import system { FakeDisk }
import ./fixtures { in_fortran_order, npy_file }
import ./stored

with Fs, Disk, FileInfo, FileControl = FakeDisk.new()

test "tiles give every value of a Fortran array once, at its position in C order" (_seed: u64) {
  shapes: List<List<Int>> = [
    [2, 3],
    [3, 70],
    [70, 19],
    [19, 35],
    [19, 16],
    [2, 1100],
    [7, 10, 17],
    [5, 9, 33],
    [20, 17, 2],
    [1, 18, 1, 17],
    [2, 3, 4, 5],
  ]
  shape = sim.one_of(shapes)
  grid = Grid.of(shape.map(length => Size(length)), false)
  width = sim.one_of([1, 2, 4, 8])
  values =
    List.filled_by(grid.size(), at => (u64(at) *% 0x9e37_79b9_7f4a_7c15).be_bytes()[..width].list())
  in_file = in_fortran_order(values, shape)
  io.save("a.npy", npy_file("<u{width}", shape, in_file.flatten(), is_fortran_order: true))
  source = stored.open("a.npy")

  max_cells = sim.one_of([1, 7, 100, 400, 700, 1200, 5000])
  var seen = List.filled(grid.size(), List<u8>())
  for tile in tiles_of(grid, max_cells) {
    expect tile.size() <= max_cells
    var bytes = List.filled(tile.size() * width, u8(0))
    read_tile(source, grid, tile, edit bytes)
    (size, starts) = runs_of(grid, tile)
    for at, value in bytes.chunks(width).list() {
      seen[starts[at / size] + at % size].extend(value)
    }
  }

  expect seen == values
  for at, value in values { expect in_file[reversed_position(grid, at)] == value }
}

test "a tile makes long runs in both files" {
  expect tile_shape([37, 721, 1440], 1 << 20) == [37, 19, 1440]
  expect tile_shape([5000, 5000], 1 << 20) == [1024, 1024]
}

test "a tile is no larger than long reads need" {
  expect tiles_of(Grid { lengths: [3, 1 << 20] }, 1 << 23)[0].size() < 1 << 16
}
