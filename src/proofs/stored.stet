part of stored

spec fn little_at(bytes: [u8], width: Int, at: Int) -> Int {
  if at < 0 or (at + 1) * width > bytes.size { return 0 }
  match width {
    1 => Int(bytes[at])
    2 => Int(bytes.load_le16(2 * at))
    4 => Int(bytes.load_le32(4 * at))
    8 => Int(bytes.load_le64(8 * at))
    else => 0
  }
}

spec fn big_at(bytes: [u8], width: Int, at: Int) -> Int {
  if at < 0 or (at + 1) * width > bytes.size { return 0 }
  match width {
    1 => Int(bytes[at])
    2 => Int(bytes.load_be16(2 * at))
    4 => Int(bytes.load_be32(4 * at))
    8 => Int(bytes.load_be64(8 * at))
    else => 0
  }
}

spec fn is_swapped_up_to(done: Int, bytes: [u8], before: [u8], width: Int) -> Bool {
  bytes.size == before.size
    and (every i in 0..done { little_at(bytes, width, i) == big_at(before, width, i) })
    and every at in max(done * width, 0)..bytes.size { bytes[at] == before[at] }
}

proof fn loads_value(bytes: [u8], width: Int, at: Int) {
  require width is 1 | 2 | 4 | 8, 0 <= at < bytes.size / width
  claim little_at(bytes, width, at) == little_endian(model.bytes_at(bytes, width, at))
  claim big_at(bytes, width, at) == big_endian(model.bytes_at(bytes, width, at))
}

proof fn reads_as_stored(bytes: [u8], element: Element) {
  spec width = element.width
  claim every at in 0..bytes.size / width {
    model.unsigned(element, model.bytes_at(bytes, width, at))
      == if element.is_big_endian { big_at(bytes, width, at) } else { little_at(bytes, width, at) }
  } by {
    loads_value(bytes, width, at)
  }
}
