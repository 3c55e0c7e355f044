// Builds the files that tests read.
import ./numbers { Kind }
import ./plain

pub fn npy_file(
  descr: Str,
  shape: [Int],
  values: [u8],
  is_fortran_order: Bool = false,
) -> List<u8> {
  order = if is_fortran_order { "True" } else { "False" }
  lengths = shape.map(length => "{length},").join(" ")
  header = "\{'descr': '{descr}', 'fortran_order': {order}, 'shape': ({lengths}), }\n"
  concat([[0x93], "NUMPY", [1, 0], u16(header.size).le_bytes(), header, values])
}

pub table descr_of(kind: Kind) -> Str {
  :float32 => "<f4"
  :float64 => "<f8"
  :int64   => "<i8"
  :uint64  => "<u8"
}

pub fn encode(kind: Kind, values: [F64]) -> List<u8> {
  plain.bytes_of(kind, values.map(value => plain.bits_of(kind, value)))
}

pub fn array(shape: [Int], values: [F64], kind: Kind = :float64) -> List<u8> {
  npy_file(descr_of(kind), shape, encode(kind, values))
}
