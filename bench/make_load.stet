// make_load FOLDER
//
// Writes the load that rundiff is timed on: two runs of a made-up weather model, of about 4 GB
// each, and their tolerances.
import cli
import cores
import io
import random

data Options { folder: cli.File }

Options is cli.Cli { folder as "FOLDER" }

type Change = same | rounded | scaled | shifted | boundary | noisy | fortran
type Gaps = complete | nans | markers

data Shape { levels: Size, rows: Size, columns: Size }

fn Shape.size(self) -> Size { @levels * @rows * @columns }

const large = Shape { levels: 37, rows: 721, columns: 1440 }
const small = Shape { levels: 1, rows: 181, columns: 360 }
const marker = 1e20

data Field { name: Text, seed: Int, shape: Shape, width: Size, change: Change, gaps: Gaps }

// A number from -1 to 1 that looks random.
fn jitter(seed: Int, at: Int) -> F64 { 2.0 * random.stream(seed, at).float() - 1.0 }

// Half of the fields are like temperatures, and the others are like winds, which cross zero.
fn Field.old_value(self, level: Int, row: Int, column: Int) -> F64 {
  (y, x) = (F64(row) / F64(@shape.rows), F64(column) / F64(@shape.columns))
  if @gaps is not :complete and (13.0 * x).sin() * (9.0 * y).cos() > 0.19 {
    return if @gaps is :nans { F64.nan() } else { marker }
  }

  wave = 20.0 * (7.0 * y + F64(level + @seed) / 5.0).sin() * (18.85 * x).cos()
  value = F64(@seed % 2 * 280) + wave + jitter(@seed, (level * 1000 + row) * 10_000 + column)
  if @width == 4 { F64(F32(value)) } else { value }
}

fn Field.new_value(self, level: Int, row: Int, column: Int) -> F64 {
  if @change is :shifted {
    return @old_value(level, row, (column - 3).floor_mod(@shape.columns))
  }

  value = @old_value(level, row, column)
  if value.is_nan() or value == marker { return value }
  noise = jitter(-1 - @seed, (level * 1000 + row) * 10_000 + column)
  is_at_edge = min(min(row, @shape.rows - 1 - row), min(column, @shape.columns - 1 - column)) < 2
  match @change {
    :same | :shifted | :fortran => value
    :rounded => value * (1.0 + noise * if @width == 4 { 1.2e-7 } else { 3e-16 })
    :scaled => value * if @seed % 2 == 0 { 100.0 } else { 1.02 }
    :boundary => if is_at_edge { value + 5.0 + noise } else { value }
    :noisy => value + 0.05 * noise
  }
}

fn npy_header(descr: Str, shape: Shape, is_fortran_order: Bool) -> List<u8> {
  levels = if shape.levels > 1 { "{shape.levels}, " } else { "" }
  order = if is_fortran_order { "True" } else { "False" }
  lengths = "{levels}{shape.rows}, {shape.columns}"
  text = "\{'descr': '{descr}', 'fortran_order': {order}, 'shape': ({lengths}), }".pad_end(117)
  concat([[0x93], "NUMPY", [1, 0, 118, 0], text, "\n"])
}

fn Field.file(self, is_fortran_order: Bool, value: fn(Int, Int, Int) -> F64) -> List<u8> {
  Shape { levels, rows, columns } = @shape
  var bytes = npy_header("<f{@width}", @shape, is_fortran_order)
  for at in 0..@shape.size() {
    next = if is_fortran_order {
      value(at % levels, at / levels % rows, at / levels / rows)
    } else {
      value(at / columns / rows, at / columns % rows, at % columns)
    }

    if @width == 4 { bytes.put_le32(F32(next).bits()) } else { bytes.put_le64(next.bits()) }
  }

  bytes
}

fn Field.save(self, folder: Path) {
  was = @file(false, (level, row, column) => @old_value(level, row, column))
  io.save("{folder}/old/{@name}.npy", was, durable: false)
  is_fortran_order = @change is :fortran and @shape == large
  now = @file(is_fortran_order, (level, row, column) => @new_value(level, row, column))
  io.save("{folder}/new/{@name}.npy", now, durable: false)
}

fn fields() -> List<Field> {
  var all = List<Field>()
  for seed in 0..2014 {
    (change, gaps) = (Change.all[seed % 7], Gaps.all[max(seed % 5 - 2, 0)])
    (shape, width) = (if seed < 14 { large } else { small }, if 7 <= seed < 14 { 8 } else { 4 })
    name = if seed < 14 { "f{8 * width}_{change.name}" } else { "surface_{seed.zero_pad(4)}" }
    all.push(Field { name, seed, shape, width, change, gaps })
  }

  all
}

fn save_integers(folder: Path, name: Str, descr: Str, width: Size, seed: Int) {
  var rng = random.new(seed), bytes = npy_header(descr, large, false)
  for _ in 0..large.size() {
    if width == 1 { bytes.push(u8(rng.below(2))) } else { bytes.put_le32(u32(rng.below(5000))) }
  }

  io.save("{folder}/old/{name}.npy", bytes, durable: false)
  for _ in 0..5 { bytes[128 + width * rng.below(large.size())] ^= 1 }
  io.save("{folder}/new/{name}.npy", bytes, durable: false)
}

fn main() -> u8 {
  options = cli.read<Options>("make_load") catch e { return cli.report(e) }
  folder = options.folder.path()
  io.make_folders("{folder}/old")
  io.make_folders("{folder}/new")
  _ = cores.map(fields(), field => field.save(folder))
  for seed in 0..3 { save_integers(folder, "mask_{seed}", "|i1", 1, seed) }
  for seed in 0..2 { save_integers(folder, "count_{seed}", "<i4", 4, 10 + seed) }
  io.save(
    "{folder}/tolerances.txt",
    """
      f32_*      rel=1e-6 ulps=4 missing=1e20
      f64_*      abs=1e-13 rel=1e-12 missing=1e20
      surface_*  abs=1e-6 rel=1e-6 missing=1e20

      """,
  )
  0
}
