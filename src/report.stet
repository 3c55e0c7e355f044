// Words the result for each array.
import printf
import ./explanation { Explanation, Outcome }
import ./findings { Findings }
import ./grid { Grid }
import ./npy { Header }
import ./numbers { Errors, Kind, Number }
import ./pairing { Incomparable, Pairing }
import ./rescale { Rescale }
import ./runs { Extras }
import ./tolerance { Tolerance }
import ./trace { Trace }
import ./verdict { Verdict, verdict_for }

// Why an array changed. It's real unless tracing shows otherwise, and only has a first step if it
// was traced along a time axis.
pub type Cause = rounding | real(first_step: Size?)

// `summary` goes on the array's own line, and `details` are labeled lines below it.
pub data Entry {
  verdict: Verdict,
  summary: Text,
  details: List<(Text, Text)> = [],
  cause: Cause = :real(none),
}

// Names and messages can quote a file, which mustn't be able to add a line or move the cursor.
pub fn Entry.text(self, name: Str) -> Text {
  var lines: List<Text> = ["{name}: {@verdict.label}, {@summary}"]
  for (label, detail) in @details { lines.push("  {label.pad_end(10)}  {detail}") }
  lines.map(line => printf.replace_control_chars(line)).join("\n")
}

// The causes of a folder's changed arrays.
pub data Causes {
  rounding: Size = 0,
  real: Size = 0,
  earliest_step: Size? = none,
  earliest_names: List<Text> = [],
}

// Arrays have to come in order of name.
pub fn Causes.add(edit self, name: Str, cause: Cause) {
  :real(first_step) = cause else {
    @rounding += 1
    return
  }

  @real += 1
  step = first_step else return
  if @earliest_step is not some(known) or step < known {
    @earliest_step = step
    @earliest_names.clear()
  }

  if @earliest_step == step { @earliest_names.push(name) }
}

const max_earliest_names = 5

fn Causes.text(self) -> Text {
  counts = "Of the CHANGED: {@rounding} only rounding, {@real} real"
  step = @earliest_step else return counts
  names = printf.replace_control_chars(@earliest_names.first_items(max_earliest_names).join(", "))
  others = @earliest_names.size - max_earliest_names
  more = if others > 0 { " and {others} more" } else { "" }
  "{counts}\nEarliest at step {step}: {names}{more}"
}

// `causes` is none unless the arrays were traced.
pub fn totals(verdicts: [Verdict], causes: Causes?, extras: Extras) -> Text {
  (blind_links, unread_files) = (extras.blind_links.size, extras.unread_files.size)
  counts = Verdict.all
    .filter(verdict => verdicts.has(verdict))
    .map(verdict => "{verdicts.count(each => each == verdict)} {verdict.label}")
  var text = "{verdicts.size.with_noun("array", "arrays")}: {counts.join(", ")}"
  if causes is some(known) and verdicts.has(:changed) { text.add("\n{known.text()}") }
  if blind_links > 0 {
    text.add("\n{blind_links.with_noun("link", "links")} couldn't be followed, and may hide arrays")
  }

  if unread_files > 0 {
    text.add("\n{unread_files.with_noun("file", "files")} may hold arrays that weren't compared")
  }

  example = printf.replace_control_chars(extras.skipped.first() else return text)
  files = extras.skipped.size.with_noun("file whose name doesn't", "files whose names don't")
  "{text}\nSkipped {files} end in .npy, such as {example}"
}

// A line for each link or file that may hide arrays.
pub fn extra_lines(extras: Extras) -> List<Text> {
  links = extras.blind_links.map(link => {
    leads = if link.is_to_folder { "to a folder" } else { "that leads out of its run or nowhere" }
    not_compared("a link {leads}").text(link.path)
  })

  links + extras.unread_files.map(file => not_compared("only .npy files can be read").text(file))
}

pub fn not_compared(reason: Str) -> Entry { Entry { verdict: :not_compared, summary: reason } }

pub fn incomparable(reason: Incomparable, was: Header, now: Header) -> Entry {
  summary = match reason {
    :shape => "its shape went from {shape_text(was)} to {shape_text(now)}"
    :element => "its type went from {was.element.name()} to {now.element.name()}"
  }

  Entry { verdict: :changed, summary }
}

pub fn compared(pairing: Pairing, found: Findings, outcome: Outcome?) -> Entry {
  // An explanation, however complete, doesn't change the verdict.
  claim if succeeds {
    (result.verdict.exit_code == 0) == (found.mismatches is none)
  }

  var entry = Entry { verdict: verdict_for(found), summary: layout_text(pairing) }
  if found.differing == 0 { return entry }

  grid = pairing.grid
  total = grid.size().with_commas()
  entry.details.push(("differ", "{found.differing.with_commas()} of {total}"))
  if pairing.horizon is some(horizon) {
    entry.details.push(("horizon", "drift is allowed from step {horizon.step}"))
  }

  if found.mismatches is some(spread) {
    allowed = tolerance_text(pairing.tolerance.for_kind(pairing.kind))
    entry.details.push(("mismatches", "{spread.count().with_commas()} beyond {allowed}"))
    entry.details.push(("first", change_text(pairing, spread.first)))
    entry.details.push(("all within", grid.region_text(spread.region)))
  }

  if found.first_invalid is some(position) {
    count = found.became_invalid.with_commas()
    first = change_text(pairing, position)
    entry.details.push(("invalid", "{count} became NaN, infinite or missing, first {first}"))
  }

  if found.largest.ulps > 0 { entry.details.push(("largest", errors_text(found.largest))) }
  if found.mismatches is not none { entry.details.append(explanation_lines(pairing, outcome)) }
  entry
}

fn explanation_lines(pairing: Pairing, best: Outcome?) -> List<(Text, Text)> {
  // It's called complete just when it leaves no mismatch.
  claim if succeeds {
    result[0].1.starts_with("completely")
      == (best is some(outcome) and outcome.left.mismatches is none)
  }

  outcome = best else return [("explained", "no")]
  description = explanation_text(pairing.kind, pairing.grid, outcome.explanation)
  if outcome.is_complete() { return [("explained", "completely: {description}")] }

  left = outcome.left.mismatches else panic("an incomplete explanation leaves a mismatch")
  count = left.count().with_commas()
  var lines: List<(Text, Text)> = [
    ("explained", "partly: {description}"),
    ("left over", "{count} beyond tolerance, all within {pairing.grid.region_text(left.region)}"),
    ("first left", change_text(pairing, left.first)),
  ]
  if outcome.left.largest.ulps > 0 {
    lines.push(("error left", errors_text(outcome.left.largest)))
  }

  lines
}

// Adds the lines for `--trace`.
pub fn Entry.add_trace(edit self, pairing: Pairing, traced: Trace) {
  claim @verdict == old @verdict, @summary == old @summary, (old @details).is_prefix_of(@details)

  // It's called rounding just when no mismatch was found to be real.
  claim if succeeds and old @cause is not :rounding {
    (@cause is :rounding) == (traced.sorted.real is none)
  }

  Trace { sorted, growth } = traced
  real = sorted.real else {
    enough = pairing.tolerance.covering(sorted.rounding_error).for_kind(pairing.kind)
    @details.push(("real", "none, passes with {tolerance_text(enough)}"))
    @cause = :rounding
    return
  }

  first = sorted.first_real else panic("a real mismatch has a place")
  region = pairing.grid.region_text(real.region)
  @details.push(("real", "{real.count().with_commas()} beyond rounding, all within {region}"))
  @details.push(("first real", change_text(pairing, first.position)))
  if pairing.grid.time_axis is none { return }

  @cause = :real(first.step)
  if growth.first_jump is some(step) {
    @details.push(("growth", "a jump at step {step}"))
  } else if growth.first_change is some(step) {
    @details.push(("growth", "gradual, from rounding at step {step}"))
  }
}

fn explanation_text(kind: Kind, grid: Grid, explanation: Explanation) -> Text {
  match explanation {
    :rescaled(rescale) => rescale_text(kind, rescale)
    :shifted(shift) => {
      sign = if shift.distance > 0 { "+" } else { "" }
      "shifted by {sign}{shift.distance} along axis {grid.user_axis(shift.axis)}, wrapping around"
    }
    :boundary(width) => "a damaged boundary, {width.with_noun("cell", "cells")} deep"
    :patch(region) => "local damage in {grid.region_text(region)}"
  }
}

fn rescale_text(kind: Kind, rescale: Rescale) -> Text {
  offset = match rescale.offset {
    :float(value) => term_text(kind, value)
    :long(amount) => "{amount}"
  }

  if rescale.factor == 0.0 { return "overwritten with a constant, new = {offset}" }

  times = "* {term_text(kind, rescale.factor)}"
  plus = if offset.strip_prefix("-") is some(size) { "- {size}" } else { "+ {offset}" }
  if rescale.offset == :float(0.0) { return "a constant factor, new = old {times}" }
  if rescale.factor == 1.0 { return "a constant offset, new = old {plus}" }
  "a factor and an offset, new = old {times} {plus}"
}

// Among integers, a whole number needs all of its digits, and not just enough for a float64.
fn term_text(kind: Kind, value: F64) -> Text {
  if not kind.is_float and value == value.trunc() { value.to_fixed(0) } else { "{value}" }
}

fn shape_text(header: Header) -> Text { "({header.shape.map(length => "{length}").join(", ")})" }

fn layout_text(pairing: Pairing) -> Text {
  (was, now) = (pairing.was.header.element.name(), pairing.now.header.element.name())
  types = if was == now { was } else { "{was} -> {now}" }
  "{types} {shape_text(pairing.was.header)}"
}

fn change_text(pairing: Pairing, position: Size) -> Text {
  was = number_text(pairing.kind, pairing.was_at(position))
  now = number_text(pairing.kind, pairing.now_at(position))
  "at {pairing.grid.position_text(position)}: {was} -> {now}"
}

// Has just enough digits to tell the number from its neighbors.
fn number_text(kind: Kind, number: Number) -> Text {
  match kind {
    :float32 => "{F32(number.value)}"
    :float64 => "{number.value}"
    :int64 | :uint64 => "{kind.integer(number)}"
  }
}

fn errors_text(errors: Errors) -> Text {
  ulps = if errors.ulps < 1_000_000 { "{errors.ulps}" } else { rough(F64(errors.ulps)) }
  "abs {rough(errors.absolute)}, rel {rough(errors.relative)}, ulps {ulps}"
}

fn rough(value: F64) -> Text { printf.format_double(value, 'g', 3) }

fn tolerance_text(tolerance: Tolerance) -> Text {
  var bounds = List<Text>()
  if tolerance.absolute > 0.0 { bounds.push("abs={tolerance.absolute}") }
  if tolerance.relative > 0.0 { bounds.push("rel={tolerance.relative}") }
  if tolerance.ulps > 0 { bounds.push("ulps={tolerance.ulps}") }
  if bounds.is_empty() { "an exact match" } else { bounds.join(" ") }
}
