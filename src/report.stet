// Words the result for each array.
import printf
import ./compare { Findings, Incomparable, Pairing }
import ./npy { Header }
import ./numbers { Errors, Kind, Number }
import ./tolerance { Tolerance }
import ./verdict { Verdict, verdict_for }

// `summary` goes on the array's own line, and `details` are labeled lines below it.
pub data Entry { verdict: Verdict, summary: Text, details: List<(Text, Text)> = [] }

// Names and messages can quote a file, which mustn't be able to add a line or move the cursor.
pub fn Entry.text(self, name: Str) -> Text {
  var lines: List<Text> = ["{name}: {@verdict.label}, {@summary}"]
  for (label, detail) in @details { lines.push("  {label.pad_end(10)}  {detail}") }
  lines.map(line => printf.replace_control_chars(line)).join("\n")
}

pub fn totals(verdicts: [Verdict], skipped: [Text]) -> Text {
  counts = Verdict.all
    .filter(verdict => verdicts.has(verdict))
    .map(verdict => "{verdicts.count(each => each == verdict)} {verdict.label}")
  line = "{verdicts.size.with_noun("array", "arrays")}: {counts.join(", ")}"
  example = printf.replace_control_chars(skipped.first() else return line)
  files = skipped.size.with_noun("file whose name doesn't", "files whose names don't")
  "{line}\nSkipped {files} end in .npy, such as {example}"
}

pub fn incomparable(reason: Incomparable, was: Header, now: Header) -> Entry {
  summary = match reason {
    :shape => "its shape went from {shape_text(was)} to {shape_text(now)}"
    :element => "its type went from {was.element.name()} to {now.element.name()}"
  }

  Entry { verdict: :changed, summary }
}

pub fn compared(pairing: Pairing, found: Findings) -> Entry {
  var entry = Entry { verdict: verdict_for(found), summary: layout_text(pairing) }
  if found.differing == 0 { return entry }

  grid = pairing.grid
  total = grid.size().with_commas()
  entry.details.push(("differ", "{found.differing.with_commas()} of {total}"))
  if found.mismatches is some(spread) {
    allowed = tolerance_text(pairing.tolerance.for_kind(pairing.kind))
    entry.details.push(("mismatches", "{spread.count().with_commas()} beyond {allowed}"))
    entry.details.push(("first", change_text(pairing, spread.first)))
    entry.details.push(("all within", grid.region_text(spread.region)))
  }

  if found.first_invalid is some(position) {
    count = found.became_invalid.with_commas()
    first = change_text(pairing, position)
    entry.details.push(("invalid", "{count} became NaN, infinite or missing, first {first}"))
  }

  if found.largest.steps > 0 { entry.details.push(("largest", errors_text(found.largest))) }
  entry
}

fn shape_text(header: Header) -> Text { "({header.shape.map(length => "{length}").join(", ")})" }

fn layout_text(pairing: Pairing) -> Text {
  (was, now) = (pairing.was.header.element.name(), pairing.now.header.element.name())
  types = if was == now { was } else { "{was} -> {now}" }
  "{types} {shape_text(pairing.was.header)}"
}

fn change_text(pairing: Pairing, position: Size) -> Text {
  was = number_text(pairing.kind, pairing.was_at(position))
  now = number_text(pairing.kind, pairing.now_at(position))
  "at {pairing.grid.position_text(position)}: {was} -> {now}"
}

// Has just enough digits to tell the number from its neighbors.
fn number_text(kind: Kind, number: Number) -> Text {
  match kind {
    :float32 => "{F32(number.value)}"
    :float64 => "{number.value}"
    :int64 => "{number.rank}"
    :uint64 => "{i128(number.rank) + (1 << 63)}"
  }
}

fn errors_text(errors: Errors) -> Text {
  steps = if errors.steps < 1_000_000 { "{errors.steps}" } else { rough(F64(errors.steps)) }
  "abs {rough(errors.absolute)}, rel {rough(errors.relative)}, ulps {steps}"
}

fn rough(value: F64) -> Text { printf.format_double(value, 'g', 3) }

fn tolerance_text(tolerance: Tolerance) -> Text {
  var bounds = List<Text>()
  if tolerance.absolute > 0.0 { bounds.push("abs={tolerance.absolute}") }
  if tolerance.relative > 0.0 { bounds.push("rel={tolerance.relative}") }
  if tolerance.steps > 0 { bounds.push("ulps={tolerance.steps}") }
  if bounds.is_empty() { "an exact match" } else { bounds.join(" ") }
}
