import system { FakeDisk }
import ./fixtures { array, encode, npy_file }

with Fs, Disk, FileInfo, FileControl = FakeDisk.new()

fn stored(contents: [u8]) -> Stored {
  io.save("a.npy", contents)
  open("a.npy")
}

fn Stored.read(self, start: Size, count: Size, kind: Kind, missing: F64) -> List<u8> {
  var buffer = List<u8>()
  @fetch(start, count, edit buffer)
  convert(@fetched(start, count, buffer), @header.element, kind, missing)
}

fn read_all(contents: [u8], kind: Kind, missing: F64 = F64.nan()) -> List<u8> {
  source = stored(contents)
  source.read(0, source.grid().size(), kind, missing)
}

test "integers of each width and byte order are widened" {
  width = each(1, 2, 4, 8)
  big = concat([List.filled(width - 1, u8(255)), [254], List.filled(width - 1, u8(0)), [3]])
  expect read_all(npy_file(">i{width}", [2], big), :int64) == encode(:int64, [-2.0, 3.0])
  expect read_all(npy_file("<i{width}", [2], big.reversed()), :int64) == encode(:int64, [3.0, -2.0])
  expect read_all(npy_file(">u{width}", [2], big), :uint64)
    == concat([((u64.max_value() >> (64 - 8 * width)) - 1).le_bytes(), u64(3).le_bytes()])
}

test "a float32 marker is still a marker as a float64, and an infinity isn't one" {
  contents = array([3], [1.5, 1e20, F64.infinity()], :float32)
  expect read_all(contents, :float64, 1e20) == encode(:float64, [1.5, 1e20, F64.infinity()])
  expect read_all(contents, :float64, 1e300)
    == encode(:float64, [1.5, F64(F32(1e20)), F64.infinity()])
}

test "a file that's cut short anywhere is refused" {
  whole = array([2], [1.0, 2.0])
  for size in 0..whole.size {
    expect stored(whole[..size]) fails Unreadable { problem: :cut_short, .. }
  }
}

test "a file that shrinks while it's open is noticed" {
  source = stored(array([2], [1.0, 2.0]))
  expect source.check_unchanged() succeeds
  io.open_to_write("a.npy").resize(20)
  expect source.check_unchanged() fails io.Error { reason: :changed, .. }
  expect source.read(0, 2, :float64, F64.nan()) fails io.Error { reason: :changed, .. }
}

test "two types are only compared in a kind that holds both" {
  (single, double) = (Element { class: :float, width: 4 }, Element { class: :float, width: 8 })
  signed = Element { class: :signed, width: 4 }
  expect common_kind(single, single) == :float32
  expect common_kind(single, double) == :float64
  expect common_kind(signed, double) is none
  expect common_kind(signed, Element { class: :unsigned, width: 4 }) == :int64
  expect common_kind(signed, Element { class: :unsigned, width: 8 }) is none
  expect common_kind(Element { class: :unsigned, width: 4 }, signed) == :int64
  expect common_kind(Element { class: :unsigned, width: 8 }, signed) is none
}

test "a float64 is the marker if it's the marker's float32, unless that's zero or infinite" {
  (rounded, infinity) = (F64(F32(1e20)), F64.infinity())
  values = [0.0, rounded, rounded.nextafter(0.0), infinity]
  expect read_all(array([4], values), :float64, 1e20)
    == encode(:float64, [0.0, 1e20, rounded.nextafter(0.0), infinity])
  expect read_all(array([4], values), :float64, each(1e-300, 1e300)) == encode(:float64, values)
}
