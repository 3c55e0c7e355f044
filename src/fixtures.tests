// Builds the files that tests read.
import io
import ./compare { Pairing, Sizes, pair }
import ./mask { Mask }
import ./numbers { Kind }
import ./plain
import ./stored
import ./tolerance { Tolerance }

pub fn npy_file(
  descr: Str,
  shape: [Int],
  values: [u8],
  is_fortran_order: Bool = false,
) -> List<u8> {
  order = if is_fortran_order { "True" } else { "False" }
  lengths = shape.map(length => "{length},").join(" ")
  header = "\{'descr': '{descr}', 'fortran_order': {order}, 'shape': ({lengths}), }\n"
  concat([[0x93], "NUMPY", [1, 0], u16(header.size).le_bytes(), header, values])
}

pub table descr_of(kind: Kind) -> Str {
  :float32 => "<f4"
  :float64 => "<f8"
  :int64   => "<i8"
  :uint64  => "<u8"
}

pub fn encode(kind: Kind, values: [F64]) -> List<u8> {
  plain.bytes_of(kind, values.map(value => plain.bits_of(kind, value)))
}

pub fn array(shape: [Int], values: [F64], kind: Kind = :float64) -> List<u8> {
  npy_file(descr_of(kind), shape, encode(kind, values))
}

pub fn int64_array(values: [Int]) -> List<u8> {
  npy_file("<i8", [values.size], plain.bytes_of(:int64, values.map(value => u64.wrap(value))))
}

// The values of a C-order array, as a Fortran-order file holds them.
pub fn in_fortran_order<T: Copy>(values: [T], shape: [Int]) -> List<T> {
  List.filled_by(values.size, position => {
    var rest = position, source = 0
    for length in shape {
      (source, rest) = (source * length + rest % length, rest / length)
    }

    values[source]
  })
}

// Saves two files on the test's disk, and opens them.
pub fn pairing_of(
  was: [u8],
  now: [u8],
  tolerance: Tolerance,
  chunk_size: Size = 100,
  cores: Size = 2,
  max_window_steps: Size = 8,
) -> Pairing {
  io.save("was.npy", was)
  io.save("now.npy", now)
  sizes = Sizes {
    cores,
    values_per_chunk: chunk_size,
    max_held_bytes: 2 * chunk_size,
    max_chunks_per_part: 3,
    max_tile_bytes: 24 * chunk_size,
    max_window_steps,
  }

  pair(stored.open("was.npy"), stored.open("now.npy"), tolerance, sizes)
}

pub fn has_bit(mask: Mask, at: Size) -> Bool { (mask.words[at / 64] >> (at % 64)) & 1 == 1 }
