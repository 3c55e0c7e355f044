// An array in a file, which is read a piece at a time and converted to the kind it's compared in.
part proofs/stored

import io
import system { Disk }
import ./grid { Grid }
import ./model
import ./npy { Element, Header }
import ./numbers { Kind, Number }
import ./tolerance { float32_marker }

pub type Stored {
  pub readonly header: Header,
  file: io.File,
  opened_as: io.Stat,
  data_start: Size,
  held: List<u8>? = none,  // all of the values, as they're stored
}
  // A file that's cut short, or has more after its values, is never taken for an array.
  claim @opened_as.size == @data_start + @header.value_bytes()

pub data Unreadable { file: Text, problem: npy.Problem }

Unreadable is Shown {
  fn text(self) -> Text { "\"{@file}\": {@problem}" }
}

pub fn open(path: Path) -> Stored {
  // Opening a named pipe would wait for a writer.
  if io.stat(path) is some(found) and found.kind is not :file { fail io.error(path, :not_file) }
  open_file(path)
}

// Opens what has just been seen to be a plain file.
pub fn open_file(path: Path) -> Stored {
  file = io.open(path)
  opened_as = file.stat()
  if opened_as.kind is not :file { fail io.error(path, :not_file) }
  (header, data_start) = read_header(file, opened_as.size) catch npy.Problem(problem) {
    fail Unreadable { file: file.name, problem }
  }

  Stored { header, file, opened_as, data_start }
}

fn read_header(file: io.File, file_size: Int) -> (Header, Size) {
  prefix = file.read_exact(0, npy.prefix_size) else fail npy.Problem.cut_short
  (from, to) = npy.locate_header(prefix)
  if to > file_size { fail npy.Problem.cut_short }
  header = npy.parse_header(file.read_exact(from, to - from) else fail npy.Problem.cut_short)
  header.check_size(file_size - to)
  (header, to)
}

// The axes in the order that values are stored.
pub fn Stored.grid(self) -> Grid { Grid.of(@header.shape, @header.is_fortran_order) }

// Reads all of the values now, so that no later read needs the file.
pub fn Stored.hold(edit self) {
  @held = @file.read_exact(@data_start, @data_size()) else fail @file.error(:changed)
}

pub fn Stored.data_size(self) -> Size { @opened_as.size - @data_start }

// A simulation may still be writing its output.
pub fn Stored.check_unchanged(self) {
  claim if succeeds {
    any io.File.stat(file) returned stat { identical(file, @file) and stat == @opened_as }
  }

  if @file.stat() != @opened_as { fail @file.error(:changed) }
}

// The kind that holds every value of both types exactly, if there is one.
pub fn common_kind(a: Element, b: Element) -> Kind? {
  claim if result is some(kind) { fits_in(a, kind) and fits_in(b, kind) }

  width = max(a.width, b.width)
  match (a.class, b.class) {
    (:float, :float) => if width == 4 { :float32 } else { :float64 }
    (:float, _) | (_, :float) => none
    (:unsigned | :boolean, :unsigned | :boolean) => :uint64
    (:signed, :signed) => :int64
    (:unsigned | :boolean, :signed) => if a.width < 8 { :int64 } else { none }
    (:signed, :unsigned | :boolean) => if b.width < 8 { :int64 } else { none }
  }
}

// Fills `into` with the values from position `start`, as they're stored.
pub fn Stored.read_into(self, start: Size, edit into: [u8]) {
  // A short read is never taken for a whole one.
  claim if succeeds {
    every Disk.read_at returned read { read is :ok(size) and size >= into.size }
  }

  width = @header.element.width
  if @held is some(all) {
    into.copy_from(all[start * width..][..into.size])
    return
  }

  // Unlike `File.read_at`, this blocks, which is quicker and has no time limit.
  match Disk.read_at(@file.handle, @data_start + start * width, edit into) {
    :ok(size) => if size < into.size { fail @file.error(:changed) }
    :failed(reason) => fail @file.error(reason)
  }
}

// Puts `count` values from position `start` in `buffer`, unless they're in memory already.
pub fn Stored.fetch(self, start: Size, count: Size, edit buffer: List<u8>) {
  if @held is not none { return }
  size = count * @header.element.width
  buffer.grow_to(size, 0)
  @read_into(start, edit buffer[..size])
}

// The values that `fetch` was last asked for with this buffer, as they're stored.
pub fn Stored.fetched(self, start: Size, count: Size, buffer: [u8]) -> [u8] {
  width = @header.element.width
  if @held is some(all) { return all[start * width..][..count * width] }
  buffer[..count * width]
}

pub fn Stored.number_at(self, position: Size, kind: Kind, missing: F64) -> Number {
  element = @header.element
  var bytes = [u8(0); 8]
  @read_into(position, edit bytes[..element.width])
  if is_ready(bytes[..element.width], element, kind, missing) { return kind.load(bytes, 0) }
  kind.load(convert(bytes[..element.width], element, kind, missing), 0)
}

// Whether values that are stored like this have the width and byte order that they're compared in.
pub fn is_native(element: Element, kind: Kind) -> Bool {
  element.width == kind.width and not element.is_big_endian
}

// Whether these stored values can be compared as they are.
pub fn is_ready(stored: [u8], element: Element, kind: Kind, missing: F64) -> Bool {
  claim if result and stored.size % element.width == 0 {
    is_converted(stored, stored, element, kind, missing)
  }

  is_native(element, kind) and not (kind is :float64 and has_rounded_marker(stored, missing))
}

// What a float64 file has for the marker if its values were once float32s, where that's another
// number.
inline fn rounded_marker(missing: F64) -> F64? {
  rounded = F64(float32_marker(missing))
  if rounded.is_finite() and rounded != missing { rounded } else { none }
}

simd fn has_rounded_marker(doubles: [u8], missing: F64) -> Bool {
  claim result == any i in 0..doubles.size / 8 {
    model.is_rounded_marker(F64.from_bits(doubles.load_le64(8 * i)), missing)
  }

  rounded = rounded_marker(missing) else return false
  var is_found = false
  for i in 0..doubles.size / 8 {
    invariant is_found == any j in 0..i { F64.from_bits(doubles.load_le64(8 * j)) == rounded }

    is_found |= F64.from_bits(doubles.load_le64(8 * i)) == rounded
  }

  is_found
}

pub spec fn fits_in(element: Element, kind: Kind) -> Bool {
  element.width == kind.width or (element.width < kind.width and kind.width == 8)
}

pub spec fn is_converted(
  bytes: [u8],
  stored: [u8],
  element: Element,
  kind: Kind,
  missing: F64,
) -> Bool {
  count = stored.size / element.width
  bytes.size == count * kind.width and every at in 0..count {
    model.bits_at(kind, bytes, at) == model.stored_at(element, kind, missing, stored, at)
  }
}

// Converts stored values to little-endian `kind`. `missing` is the array's marker for absent data.
pub fn convert(stored: [u8], element: Element, kind: Kind, missing: F64) -> List<u8> {
  claim if fits_in(element, kind) and stored.size % element.width == 0 {
    is_converted(result, stored, element, kind, missing)
  }

  proof reads_as_stored(stored, element)
  if not element.is_big_endian and element.width < kind.width {
    return widen(stored, element, missing)
  }

  var bytes = copy stored
  if element.is_big_endian { swap_each(edit bytes, element.width) }
  if element.width != kind.width { return widen(bytes, element, missing) }
  if kind is :float64 and rounded_marker(missing) is some(rounded) {
    return replace_doubles(bytes, rounded, missing)
  }

  bytes
}

simd fn replace_doubles(doubles: [u8], from: F64, to: F64) -> List<u8> {
  claim result.size == 8 * (doubles.size / 8)
  claim every i in 0..doubles.size / 8 {
    bits = doubles.load_le64(8 * i)
    result.load_le64(8 * i) == if F64.from_bits(bits) == from { to.bits() } else { bits }
  }

  words(doubles.size / 8, i => {
    bits = doubles.load_le64(8 * i)
    if F64.from_bits(bits) == from { to.bits() } else { bits }
  })
}

simd fn swap_each(edit bytes: [u8], width: Size) {
  proved require width is 1 | 2 | 4 | 8
  claim every i in 0..bytes.size / width {
    little_at(bytes, width, i) == big_at(old bytes, width, i)
  }

  match width {
    2 => for i in 0..bytes.size / 2 { bytes.store_le16(2 * i, bytes.load_be16(2 * i)) }
    4 => for i in 0..bytes.size / 4 { bytes.store_le32(4 * i, bytes.load_be32(4 * i)) }
    8 => for i in 0..bytes.size / 8 {
      invariant is_swapped_up_to(i, bytes, old bytes, 8)

      bytes.store_le64(8 * i, bytes.load_be64(8 * i))
    }
    else => {}
  }
}

// Converts narrower values to 64 bits.
simd fn widen(bytes: [u8], element: Element, missing: F64) -> List<u8> {
  claim result.size == 8 * (bytes.size / element.width)
  claim every i in 0..bytes.size / element.width {
    result.load_le64(8 * i)
      == model.bits_as(:float64, element, missing, little_at(bytes, element.width, i))
  }

  match (element.class, element.width) {
    (:float, 4) =>
      words(bytes.size / 4, i => widen_float(F32.from_bits(bytes.load_le32(4 * i)), missing).bits())
    (:signed, 1) => words(bytes.size, i => u64.wrap(i8.wrap(bytes[i])))
    (:signed, 2) => words(bytes.size / 2, i => u64.wrap(i16.wrap(bytes.load_le16(2 * i))))
    (:signed, 4) => words(bytes.size / 4, i => u64.wrap(i32.wrap(bytes.load_le32(4 * i))))
    (:unsigned, 1) => words(bytes.size, i => u64(bytes[i]))
    (:unsigned, 2) => words(bytes.size / 2, i => u64(bytes.load_le16(2 * i)))
    (:unsigned, 4) => words(bytes.size / 4, i => u64(bytes.load_le32(4 * i)))
    (:boolean, _) => words(bytes.size, i => u64(bytes[i] != 0))
    else => panic("the values already have 64 bits")
  }
}

// A marker such as 1e20 was rounded when it was stored, and has to be a marker still.
inline fn widen_float(value: F32, missing: F64) -> F64 {
  if value.is_finite() & (value == float32_marker(missing)) { missing } else { F64(value) }
}

inline fn words(count: Size, word: fn(Size) -> u64) -> List<u8> {
  claim result.size == 8 * count, every i in 0..count { result.load_le64(8 * i) == word(i) }

  var bytes = List.filled(8 * count, u8(0))
  for i in 0..count { bytes.store_le64(8 * i, word(i)) }
  bytes
}
