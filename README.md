# rundiff: did the results really change?

rundiff is a command that compares two runs of a simulation, value by value. Use it when a new
machine, compiler or library gives you output that no longer matches. It tells harmless rounding
from results that were shifted, rescaled or locally broken, and says where the first real divergence
is. Read [Limits](#limits) before you rely on a pass, and see
[what's proved and what's only tested](#whats-proved-and-whats-tested).

## Comparing two runs
Give it the run that you trust, and then the run to check. Each is a folder of NumPy `.npy` files.
To try it, run these commands in this folder. They build the program, write two small runs of a
made-up weather model, and compare them. You need `stet` and Python 3.

    stet build -o tmp/rundiff
    python3 demo/make_runs.py tmp/demo
    tmp/rundiff tmp/demo/old tmp/demo/new --tolerances tmp/demo/tolerances.txt

The last command prints this report, which has an entry for each array.

```
humidity: within tolerance, float64 (6, 90, 180)
  differ      32,700 of 97,200
  largest     abs 5.55e-17, rel 2.22e-16, ulps 1
pressure: CHANGED, float32 (6, 90, 180)
  differ      97,200 of 97,200
  mismatches  97,200 beyond ulps=4
  first       at [0, 0, 0]: 1013 -> 101300
  all within  [:, :, :]
  largest     abs 1.03e+05, rel 99, ulps 5.52e+07
  explained   completely: a constant factor, new = old * 100
salinity: CHANGED, float32 (6, 90, 180)
  differ      3 of 97,200
  mismatches  3 beyond abs=0.0001
  first       at [3, 89, 179]: 35.967644 -> NaN
  all within  [3:6, 89, 179]
  invalid     3 became NaN, infinite or missing, first at [3, 89, 179]: 35.967644 -> NaN
  explained   completely: local damage in [3:6, 89, 179]
wind_u: CHANGED, float64 (6, 90, 180)
  differ      97,020 of 97,200
  mismatches  97,020 beyond abs=1e-12 rel=1e-9
  first       at [0, 1, 0]: 0.08184723834139811 -> 0
  all within  [:, :, :]
  largest     abs 1.1, rel 362, ulps 9.16e+18
  explained   partly: shifted by +1 along axis 2, wrapping around
  left over   539 beyond tolerance, all within [:, :, 0]
  first left  at [0, 1, 0]: 0.08184723834139811 -> 0
  error left  abs 1.11, rel 1, ulps 4.61e+18

4 arrays: 1 within tolerance, 3 CHANGED
```

It exits with 0 if every array is identical or within tolerance, 1 if any changed, explained or not,
and 2 if anything couldn't be compared, which includes a link that isn't followed and a file in
another array format. `tmp/rundiff --help` lists the options.

## Runs
A run is a folder of NumPy `.npy` files, and an array's name is its path there without `.npy`. You
can also give two single files, and then the array has the old file's name, without its folder.
Arrays may hold float32, float64, integers or bools, in either byte order, and in C or Fortran
order. Positions are NumPy indexes, from 0, and a scalar's is `[()]`. "First" is in the order that
the old file stores its values.

Only `.npy` files can be read. A file in a run whose name ends in `.npz`, `.nc`, `.nc4`, `.h5`,
`.hdf5`, `.grb`, `.grb2`, `.grib` or `.grib2`, in either case, is NOT COMPARED. Any other file is
skipped, and only counted in the last line.

A link is only followed to a file in its own run. One that leads to a folder, out of its run or
nowhere is NOT COMPARED, whatever it's named, and even if only one run has it.

`--skip PATTERN` skips the links and files that you know aren't results, and may be repeated. It's
matched against a path within either run, ending included, with the wildcards of the tolerances. It
never leaves out a name that ends in `.npy`, and two single files ignore it.

    rundiff old new --skip '*.TBL' --skip 'input/*'

## Tolerances
`--tolerances FILE`, or `-t FILE`, says how far each array may differ. A line of the file has a
name, in which `*` and `?` are wildcards, and settings. The first line that matches applies.
`--abs`, `--rel` and `--ulps` apply to arrays that have no line. `--missing`, `--time` and
`--horizon` do too, and also to an array whose line doesn't have that setting. There can only be one
file: a second one is refused, with exit code 2.

    salinity  abs=1e-4 missing=1e20   # a comment
    wind_*    abs=1e-12 rel=1e-9

| Setting | Meaning |
|-|-|
| `abs=X` | A pair passes if it differs by at most X. |
| `rel=X` | It passes if it differs by at most X times the old value's size. |
| `ulps=N` | Two floats pass if they're at most N representable values apart. Neighbors are 1 apart. |
| `missing=X` | X marks missing data, and isn't a number to be compared. |
| `time=N` | Axis N is time, counted as NumPy does, so -1 is the last. `none` means no time axis. |
| `horizon=N` | From step N on, the runs are free to drift. N is 1 or more, or `none` for no horizon. |

Meeting any one bound is enough. With none given, it's `ulps=4`, so integers must be equal. A NaN,
an infinity or a missing value only matches itself, and all NaNs count as the same.

Two single files get the first line that matches the array's name, either alone or with one or more
of the folders just before it that both paths have in common. For `old/air/t.npy new/air/t.npy`,
that's `t` or `air/t`. Only the paths as you typed them count.

## Chaotic runs
Two runs of a chaotic model agree for a while and then drift apart, however small the cause was. A
horizon says how many steps along the time axis they have to agree for.

    lorenz  time=0 rel=1e-9 horizon=700

Steps 0 to 699 are held to the bounds. From step 700 on, a difference is within tolerance however
large it is, for integers too. **But only two numbers can drift.** At every step, a NaN, an
infinity or a missing value matches only itself, so a run that blows up late, or whose land mask
changes, is still CHANGED. The `invalid` line only counts the numbers that became invalid.

    x: within tolerance, float64 (4, 2)
      differ      3 of 8
      horizon     drift is allowed from step 2
      largest     abs 8, rel 8, ulps 1.41e+16

The verdict, the mismatches, those that an explanation leaves and the real ones of `--trace` all go
by the horizon. `differ`, `largest`, `error left` and `growth` take in every step, so an array that
drifted is never called identical. Bounds are printed without the horizon, so keep it in the line
when you use the ones from `--trace`.

A horizon doesn't apply to an array with no time axis, or with N steps or fewer. Such an array is
held to its bounds throughout, and has no `horizon` line.

## Explanations
A guess is applied to the whole array, which is then compared again. It explains the change
`completely` only if no mismatch is left. Otherwise the report says what's left, and where. Damage
that covers every mismatch needs no second comparison, since undoing it would leave none.

| Explanation | How it's applied |
|-|-|
| A constant factor, an offset, both, or one constant everywhere | Each valid old value is rescaled, and rounded to the array's type. A factor smaller than 1 shrinks `abs` with it. |
| A shift along one axis, by up to 16 cells or half the axis | The old array is rolled, as by `numpy.roll`. |
| A damaged boundary, up to 8 cells and a quarter of an axis deep, along any axis but time | The old values are put back in those cells. |
| Local damage, in a box of up to a quarter of the array, and of the cells before any horizon | The same. |

An explanation that leaves mismatches is only shown if it makes the largest error a thousand times
smaller, or else halves them. A boundary that only halves them also has to stand out: the share of
its cells that are mismatches has to be at least four times that of the other cells.

A factor and an offset that are whole numbers within int64's range are applied to integers exactly.
Any other rescaling is worked out in float64, as NumPy would.

If an integer array's old numbers aren't all equal, and they all moved by one amount within int64's
range, that offset is reported with every digit, ahead of any factor.

## Rounding, and the first real divergence
`--trace` adds lines to each CHANGED array whose values were compared. They tell the mismatches that
rounding could explain from the real ones. It changes no verdict or exit code.

    rundiff old new --trace --time 0

A *step* is one index along the time axis, and an array without that axis is one step. Take a step's
pairs that differ, and in which neither value is NaN, infinite or missing. Its *error* is their
largest absolute error. Its *noise* is their largest absolute old value times 1e-12, or times 1e-5
if either file is float32. Integers have no noise. A mismatch is *rounding* if it's such a pair and
its absolute error is at most its step's noise. Every other mismatch is *real*.

If none is real, you get the array's bounds, with `abs` raised to the smallest power of ten that
covers every mismatch:

      real        none, passes with abs=1e-14 ulps=4

Otherwise `first real` is in the earliest step that has one, and within that step is first in the
old file's order:

      real        7,657 beyond rounding, all within [12:20, 1:47, 1:41]
      first real  at [12, 24, 10]: 0.0409 -> 0.0419
      growth      a jump at step 12

Only an array with a time axis gets `growth`. It names the first step that has a change to or from
a NaN, an infinity or a missing value, or whose error is above its noise and over 100 times every
earlier step's. That step may be within tolerance, or after the first real mismatch. If no step
jumps, it says `gradual, from rounding at step 1`, with the first step that has any difference.

Two folders with a CHANGED array get these after the totals. An array that's absent, reshaped or of
an incomparable type counts as real. The second line is about the arrays that have a time axis and a
`first real`, and is left out if there are none.

    Of the CHANGED: 2 only rounding, 9 real
    Earliest at step 12: air/t, p, q, u, v and 2 more

## Speed
These were measured on four cores of a recent x86-64 server, with the files in the page cache.

| Input | Time | Memory |
|-|-|-|
| Two runs of 4 GB, with 19 large arrays, 2,000 small ones and a mix of changes | 0.26 s | 16 to 23 MB |
| Two identical arrays of 38 million float64 values (307 MB each) | 0.014 s | 5 MB |
| The same size, with a factor found and tested | 0.03 s | 6 MB |
| The same size, with one in C order and the other in Fortran order | 0.04 s | 37 MB |

About two thirds of the first row's time is the kernel's, copying from the page cache. To repeat it:

    stet build bench/make_load.stet -o tmp/make_load && tmp/make_load tmp/load
    time tmp/rundiff tmp/load/old tmp/load/new -t tmp/load/tolerances.txt

Files are read in small chunks, so an array doesn't have to fit in memory.

`--trace` reads each changed array twice more, and makes the first row's load take three times as
long. It works through a long time axis in windows of steps, so it only adds a few MB for each core,
whichever axis is time. On a slower machine, two arrays of 3.7 GB in the same order took 2 to 6 s
and under 30 MB, even with a step for each value.

## Limits
### A change can get exit code 0
- Results under an ending that rundiff doesn't know, or under none, are skipped. That includes
  `.dat`, `.nc.gz`, `U.NPY`, `wrfout_d01_2026` and a Zarr store, even if only one run has them.
- A `#` in a line of the tolerances starts a comment, even inside a name. So `t#2 abs=0` is a line
  for `t`, and the array `t#2` may get a looser line with no warning.
- `--abs`, `--rel` and `--ulps` don't tighten an array that has a line. If the file has a `*` line,
  `--abs 0` has no effect at all, and there's no warning.
- Two single files can get a looser line than their folders would give them, with no warning. From
  inside `old/air`, or if the new file is in a folder of another name, a line for `air/t` doesn't
  apply, and a later `*` line takes its place. An earlier line for `t` wins too.
- For two single files, a wildcard can also match the runs' own folder. A line for `o*` applies to
  `A/output/t.npy B/output/t.npy`, though not to the `t` of `A/output B/output`.
- `--time 0 --horizon N` also frees the later rows of an array that has no time, such as terrain
  height. Give such an array a line with `time=none`.
- A write during the comparison isn't noticed if it changes neither the file's size nor its time, as
  one through a memory map may. Nor is another file being renamed into its place: the report is
  about the one that was opened.

### Some runs can't be compared
- One folder in a run that can't be read, such as `lost+found`, stops the whole comparison with exit
  code 2. `--skip` can't get past it.
- A link that stays in its run is taken for one that leads out if it goes by way of `..` above the
  run, or is absolute and spells the run's folder differently than you did. If it's named `.npy`,
  it's NOT COMPARED with "access is denied", and `--skip` can't leave it out.
- A link that leads out of a run prints advice on standard error, to edit package.stet or use
  `Path.any_links`. That comes from Stet's runtime, and a user of the command can do neither.
- A link named `y.npy` that leads to a folder is rightly NOT COMPARED, but is called "a pipe, a
  socket or a device".

### An explanation can mislead
- Guesses come from samples, so `explained no` doesn't show that there's no simple cause.
- For the same reason, a factor or a shift that changes only a small patch of a large array may be
  called local damage. One such factor is found at the shape (63, 256, 256), and not at
  (64, 256, 256).
- A partial explanation can leave more mismatches than there were, if it makes the largest error a
  thousand times smaller.
- A few scattered mismatches can fall in a boundary by chance.

### So can `--trace`
- A true change that's smaller than the noise is called rounding, and one large value raises the
  noise of its whole step. Float32 `[100000, 0.5]` against `[100000.01, -0.4]` gets `real none`, and
  a fill value of 1e20 can do the same if you don't give it as `missing`.
- Chaos that's saved rarely looks like a jump.
- "Earliest" compares step numbers, so it assumes that arrays are saved equally often.

### Time and memory
- Two files in different storage orders take more memory, by an amount that depends on their shape.
  On four cores, two uint8 arrays of shape (2048, 32768, 2) take 195 MB. Mismatches add up to two
  bits for each value.
- Each array's name is tried against the lines with wildcards in turn. So 20,000 lines such as
  `step_00007/*` take two minutes for 200,000 arrays, where plain names take 2 s.

## What's proved, and what's tested
An array is split among the cores, and compared a piece, or *chunk*, at a time. The proofs hold
each chunk's results to those of a *plain version*, which takes one pair of values at a time
(src/model.stet).

**The rules about values are proved for a chunk, and only tested for a whole file.** Reading the
right bytes into each chunk, putting all the chunks' results together, and printing the counts and
indexes are tested. The proofs don't rule out a crash.

### What's proved
- **Counts and first positions.** A chunk's count of mismatches, and the position of the first, are
  the plain version's, for every tolerance, type and byte order. So are those of the numbers that
  became invalid. The chunks leave out no value. Joining two results adds their counts and keeps the
  earlier first position.
- **Invalid numbers.** A number that became NaN, infinite or missing is a mismatch, whatever the
  bounds and the horizon are, and no factor or offset excuses it. A marker that was rounded to
  float32 is still missing, but a zero is only missing if the marker is 0.
- **Horizons.** Before the horizon, a pair is a mismatch just when it would be without one. From
  there on, it's one just when it differs and either value is NaN, infinite or missing. Whether an
  explanation is complete, and the real mismatches of `--trace`, go by the same rule. Allowing drift
  changes neither the count of values that differ nor the largest errors.
- **Complete explanations.** The report says `completely` just when no mismatch was found to be
  left, and a chunk has none left just when the plain version has none. Shrinking `abs` for a factor
  passes nothing more. Damage goes without a second comparison only if it covers every mismatch that
  was found. A shift works out the same indexes as `numpy.roll`, but fetching the values at them is
  only tested.
- **Partial explanations.** One is shown only if it was found to halve the mismatches, or to make
  the largest error a thousand times smaller. Those measurements are only tested.
- **Exit code 0.** Apart from `--help` and the like, you only get it if each array that was found is
  in both runs, and was compared with no mismatch. An explanation doesn't make a change pass. Nor
  does an array pass if either file's size isn't what its header says, or has changed by the end.
- **Unread files and `--skip`.** No pattern leaves out a `.npy` file. A file that was found to be in
  another format, or a link that wasn't seen to lead to a file, rules out exit code 0 unless a
  pattern matches it. A link that's named `.npy` counts as an array, so it has to be compared.
- **Tolerances.** In two folders, an array of any size gets the tolerance that was looked up under
  its name. That the lookup finds the right line is only tested.
- **Rounding and real mismatches.** A chunk gives each step the plain version's error and largest
  old value. Given each step's noise, the count of real mismatches, and the first, are the plain
  version's. A change to or from an invalid value is real whatever the noise is. Joining two results
  adds the counts, and keeps the larger errors and the earlier first.
- **The bounds from `--trace`.** The error that they're raised to covers each mismatch of a chunk
  that's rounding. They pass any two numbers that are that near, and all that passed before.
- **`--trace` only adds lines.** An array keeps its verdict and its other lines, unless a file
  changes or can't be read while it's traced.

### What's only tested
- Whole arrays. They're tested against a second plain version, in chunks of several sizes, and with
  mixed widths, byte orders and storage orders (src/plain.tests). So are explanations, horizons and
  traces (src/plain_*.tests). test/against_plain.py and test/tracing.py check the built program,
  with its real vector instructions and threads.
- The count of values that differ, and so "identical" as against "within tolerance". The largest
  errors, and that a box is no larger than it needs to be.
- Which axis is time, and when the `horizon` line is printed.
- The rest of `--trace`: each step's noise, `growth`, the box, a folder's counts, and that the power
  of ten is the smallest. The printed bounds are read back and tried.
- That good runs do pass, and that a folder's report doesn't depend on how the cores share its
  arrays (test/folder.py).
- Reading the tolerances, refusing a second file of them, and which name two single files go by
  (also test/tolerances.py).
- Finding what's in the two folders, opening the right files, which endings mean another format, and
  that `--skip` gets your patterns and leaves out what they match (also test/skip.py).
- Parsing headers, choosing the type to compare in, guessing explanations, whether damage stands out
  enough to be named, that an offset of integers comes first, and the report's text, including an
  explanation's formula.
- That trying a likely explanation early, or giving up on a hopeless one, changes no result.

### What's checked as it runs
- The number of values that were compared, or traced, has to equal the array's size. So does the
  number that an explanation was applied to, and there have to be as many results as names.
  Otherwise the program stops with code 101.
- A file whose size or time changes while it's compared is NOT COMPARED.
- The program can only read, and only the two runs and the file of tolerances. The compiler also
  checks that it has no code that writes a file.

## Changing the program
`stet test --fix` checks the code and runs the tests. A change also has to pass
`stet prove --thorough` and `stet test --thorough --scripts`. NOTES.md has the rules that must
always hold, and the details that this page leaves out.

src/main.stet reads the command line, and src/job.stet takes each array through pairing.stet,
compare.stet, explain.stet, trace.stet and report.stet. The tests of the whole command are in
src/main_*.tests, by topic. src/model.stet, the spec functions and src/plain*.tests look like the
code on purpose. Keep them apart from the code that they check.
