// Builds the files that tests read.
import io
import ./mask { Mask }
import ./numbers { Kind }
import ./pairing { Pairing, Sizes, pair }
import ./plain
import ./stored
import ./tolerance { Tolerance }

pub fn npy_file(
  descr: Str,
  shape: [Int],
  values: [u8],
  is_fortran_order: Bool = false,
) -> List<u8> {
  order = if is_fortran_order { "True" } else { "False" }
  lengths = shape.map(length => "{length},").join(" ")
  header = "\{'descr': '{descr}', 'fortran_order': {order}, 'shape': ({lengths}), }\n"
  concat([[0x93], "NUMPY", [1, 0], u16(header.size).le_bytes(), header, values])
}

table type_code(kind: Kind) -> Str {
  :float32 => "f4"
  :float64 => "f8"
  :int64   => "i8"
  :uint64  => "u8"
}

pub fn encode(kind: Kind, values: [F64]) -> List<u8> {
  plain.bytes_of(kind, values.map(value => plain.bits_of(kind, value)))
}

// The values are given by their bits, and in C order, whichever order the file has.
pub fn file_of(
  kind: Kind,
  shape: [Int],
  values: [u64],
  is_fortran_order: Bool = false,
  is_big_endian: Bool = false,
) -> List<u8> {
  in_file = if is_fortran_order { in_fortran_order(values, shape) } else { values }
  bytes = plain.bytes_of(kind, in_file)
  if not is_big_endian {
    return npy_file("<{type_code(kind)}", shape, bytes, is_fortran_order)
  }

  swapped = bytes.chunks(kind.width).list().flat_map(value => value.reversed())
  npy_file(">{type_code(kind)}", shape, swapped, is_fortran_order)
}

pub fn array(
  shape: [Int],
  values: [F64],
  kind: Kind = :float64,
  is_fortran_order: Bool = false,
) -> List<u8> {
  file_of(kind, shape, values.map(value => plain.bits_of(kind, value)), is_fortran_order)
}

pub fn int32_array(shape: [Int], values: [u32]) -> List<u8> {
  npy_file("<i4", shape, values.flat_map(value => value.le_bytes().list()))
}

pub fn int64_array(values: [Int]) -> List<u8> {
  file_of(:int64, [values.size], values.map(value => u64.wrap(value)))
}

// The values of a C-order array, as a Fortran-order file holds them.
pub fn in_fortran_order<T: Copy>(values: [T], shape: [Int]) -> List<T> {
  List.filled_by(values.size, position => {
    var rest = position, source = 0
    for length in shape {
      (source, rest) = (source * length + rest % length, rest / length)
    }

    values[source]
  })
}

// Saves two files on the test's disk, and opens them.
pub fn pairing_of(
  was: [u8],
  now: [u8],
  tolerance: Tolerance,
  chunk_size: Size = 100,
  cores: Size = 2,
  max_window_steps: Size = 8,
) -> Pairing {
  io.save("was.npy", was)
  io.save("now.npy", now)
  sizes = Sizes {
    cores,
    values_per_chunk: chunk_size,
    max_held_bytes: 2 * chunk_size,
    max_chunks_per_part: 3,
    max_tile_bytes: 24 * chunk_size,
    max_window_steps,
  }

  pair(stored.open("was.npy"), stored.open("now.npy"), tolerance, sizes)
}

pub fn has_bit(mask: Mask, at: Size) -> Bool { (mask.words[at / 64] >> (at % 64)) & 1 == 1 }
