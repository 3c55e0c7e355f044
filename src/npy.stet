// The header of a NumPy .npy file, in versions 1 to 3 of the format.
import scan { Scanner }
import ./grid { volume, volume_is_zero }

pub type Class = float | signed | unsigned | boolean

// How one value is stored.
pub data Element { class: Class, width: Size, is_big_endian: Bool = false }
  where match class {
    :float => width is 4 | 8
    :signed | :unsigned => width is 1 | 2 | 4 | 8
    :boolean => width == 1
  }

pub data Header { element: Element, shape: List<Size>, is_fortran_order: Bool }

pub type Problem = not_npy | bad_header | unsupported_type(Text) | cut_short | extra_bytes

Problem is Shown {
  fn text(self) -> Text {
    match self {
      :not_npy => "not a .npy file"
      :bad_header => "its header is damaged"
      :unsupported_type(name) => "its type, {name}, isn't float32, float64, an integer or bool"
      :cut_short => "the file is cut short"
      :extra_bytes => "the file is longer than its header says"
    }
  }
}

pub fn Element.name(self) -> Text {
  match @class {
    :float => "float{8 * @width}"
    :signed => "int{8 * @width}"
    :unsigned => "uint{8 * @width}"
    :boolean => "bool"
  }
}

// How many bytes at the start of a file `locate_header` needs. Every valid file has more.
pub const prefix_size = 12

// Returns where the header's text starts and ends. The values follow it.
pub fn locate_header(prefix: [u8]) -> (Size, Size) {
  require prefix.size == prefix_size

  if prefix[0] != 0x93 or prefix[1..6] != "NUMPY".bytes { fail Problem.not_npy }
  match prefix[6] {
    1 => (10, 10 + Int(prefix.load_le16(8)))
    2 | 3 => (12, 12 + Int(prefix.load_le32(8)))
    else => fail Problem.bad_header
  }
}

const digits = ascii_set("0123456789")

// The text is a Python dictionary, such as {'descr': '<f8', 'fortran_order': False, 'shape': (3,)}.
pub fn parse_header(bytes: [u8]) -> Header {
  var scanner = scan.new(bytes.utf8() else fail Problem.bad_header)
  var element: Element? = none, shape: List<Size>? = none, is_fortran_order: Bool? = none
  skip(edit scanner, "\{")
  while not scanner.eat_token("}") {
    key = read_string(edit scanner)
    skip(edit scanner, ":")
    match key {
      "descr" if element is none => element = read_element(edit scanner)
      "shape" if shape is none => shape = read_shape(edit scanner)
      "fortran_order" if is_fortran_order is none => is_fortran_order = read_bool(edit scanner)
      else => fail Problem.bad_header
    }

    skip_separator(edit scanner, '}')
  }

  if scanner.skip_to_token() is not none { fail Problem.bad_header }
  Header {
    element: element else fail Problem.bad_header,
    shape: shape else fail Problem.bad_header,
    is_fortran_order: is_fortran_order else fail Problem.bad_header,
  }
}

pub spec fn Header.value_bytes(self) -> Int { @element.width * volume(@shape, 0, @shape.size) }

// Fails unless the bytes after the header are exactly its values. So a shape that has passed can't
// overflow a count, and a second array that was appended to the file can't go unnoticed.
pub fn Header.check_size(self, data_bytes: Int) {
  claim if succeeds { data_bytes == @value_bytes() }

  proof volume_is_zero(@shape, 0, @shape.size)
  var needed = if @shape.has(0) { 0 } else { Int(@element.width) }
  for done, length in @shape {
    invariant needed == if @shape.has(0) { 0 } else { @element.width * volume(@shape, 0, done) }

    needed = needed.checked_mul(length) else fail Problem.cut_short
  }

  if data_bytes < needed { fail Problem.cut_short }
  if data_bytes > needed { fail Problem.extra_bytes }
}

fn skip(edit scanner: Scanner, token: Str) {
  if not scanner.eat_token(token) { fail Problem.bad_header }
}

// The comma is optional after the last item.
fn skip_separator(edit scanner: Scanner, closer: u8) {
  if scanner.skip_to_token() != closer { skip(edit scanner, ",") }
}

fn read_string(edit scanner: Scanner) -> Text {
  quote: Ascii = if scanner.skip_to_token() == '"' { '"' } else { '\'' }
  skip(edit scanner, "{Char(quote)}")
  content = scanner.eat_until(quote)
  skip(edit scanner, "{Char(quote)}")
  content
}

fn read_bool(edit scanner: Scanner) -> Bool {
  if scanner.eat_token("True") { return true }
  skip(edit scanner, "False")
  false
}

fn read_shape(edit scanner: Scanner) -> List<Size> {
  var shape = List<Size>()
  skip(edit scanner, "(")
  while not scanner.eat_token(")") {
    length = scanner.eat_word(digits).to_int() else fail Problem.bad_header
    shape.push(Size.of(length) else fail Problem.bad_header)
    _ = scanner.eat("L")  // Python 2 wrote this after a long integer.
    skip_separator(edit scanner, ')')
  }

  shape
}

fn read_element(edit scanner: Scanner) -> Element {
  if scanner.eat_token("[") { fail Problem.unsupported_type("a record") }
  name = read_string(edit scanner)
  element_named(name) else fail Problem.unsupported_type(name)
}

fn element_named(name: [u8]) -> Element? {
  [order, letter, digit] = name else return none
  (class, width) = match (letter, digit) {
    ('f', '4' | '8') => (Class.float, digit - '0')
    ('i', '1' | '2' | '4' | '8') => (Class.signed, digit - '0')
    ('u', '1' | '2' | '4' | '8') => (Class.unsigned, digit - '0')
    ('b', '1') => (Class.boolean, digit - '0')
    else => return none
  }

  // '|' says that the order doesn't matter. '=' would mean that of the machine which wrote it.
  if not (order is '<' | '>' or (order == '|' and width == 1)) { return none }
  Element { class, width, is_big_endian: order == '>' }
}
