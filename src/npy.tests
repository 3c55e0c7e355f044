fn with_type(descr: Str) -> Header {
  parse_header("\{'descr': {descr}, 'fortran_order': False, 'shape': (3,), }")
}

test "a header is read as NumPy and other writers spell it" {
  expect parse_header(`{'descr': '<f8', 'fortran_order': False, 'shape': (2, 3), }   ` + "\n")
    == Header {
      element: Element { class: :float, width: 8 },
      shape: [2, 3],
      is_fortran_order: false,
    }

  expect parse_header(`{"shape":(7L,),"fortran_order":True,"descr":">i2"}`) == Header {
    element: Element { class: :signed, width: 2, is_big_endian: true },
    shape: [7],
    is_fortran_order: true,
  }

  expect parse_header(`{'descr': '|b1', 'fortran_order': False, 'shape': ()}`).shape.is_empty()
}

test "a damaged header is refused" {
  expect parse_header(
    each(
      "",
      `{'descr': '<f8', 'shape': (2,)}`,
      `{'descr': '<f8', 'fortran_order': False, 'shape': (-2,)}`,
      `{'descr': '<f8', 'fortran_order': False, 'shape': (2 3)}`,
      `{'descr': '<f8', 'fortran_order': False, 'shape': (99999999999999999999,)}`,
      `{'descr': '<f8', 'fortran_order': False, 'shape': (2,), 'shape': (3,)}`,
      `{'descr': '<f8', 'fortran_order': False, 'shape': (2,)} x`,
      `{'descr': '<f8', 'fortran_order': False, 'shape': (2,)`,
    )
  ) fails :bad_header
}

test "a header with a type that isn't compared is refused" {
  expect with_type(
    each("'<c16'", "'<f2'", "'|O'", "'=f8'", "'|f8'", "[('x', '<f8')]")
  ) fails :unsupported_type(_)
}

test "the header is found in each version of the format" {
  expect locate_header(concat([[0x93], "NUMPY", [1, 0, 118, 0], "\{'"])) == (10, 128)
  expect locate_header(concat([[0x93], "NUMPY", [2, 0, 0, 0, 1, 0]])) == (12, 65_548)
  expect locate_header(concat([[0x93], "NUMPY", [4, 0, 0, 0, 1, 0]])) fails :bad_header
  expect locate_header("CDF and more") fails :not_npy
}

test "a file has to be just the size that its header says" {
  header = with_type("'<f4'")
  expect header.check_size(12) succeeds
  expect header.check_size(11) fails :cut_short
  expect header.check_size(13) fails :extra_bytes
  expect Header { ..header, shape: [1 << 40, 1 << 40] }.check_size(0) fails :cut_short
  expect Header { ..header, shape: [1 << 40, 1 << 40, 0] }.check_size(0) succeeds
}
