# Notes

There's no open question about the spec.

## Rules that must always hold
1. The count of mismatches, and the position of the first, are exactly what a plain loop over the
   values gives. So are those of the real mismatches, with `--trace`.
2. A NaN, an infinity or a missing value only matches itself, at every step. So a number that became
   one is never passed, however wide my tolerance is.
3. An explanation is called complete only if applying it brings every value within tolerance.
4. I'm never told that my results are the same when an array is absent, unreadable or cut short,
   or when a change has merely been explained.
5. My files are only read.
6. I never get exit code 0 while a run holds a file in another array format, or a link that wasn't
   followed to a file, unless I skipped it.
7. `--skip` never changes a `.npy` array's report.
8. An array gets the tolerance that I gave it, whatever its size.
9. An array is called only rounding just when no mismatch is real, and the printed bounds then do
   pass it, with the horizon that it had. A change to or from an invalid value is never rounding.
10. `--trace` only adds lines: no verdict or exit code changes.
11. Before the horizon, a pair is a mismatch just when it would be without one.

## Other rules that a user would notice
These are the ones that neither SPEC.md nor README.md gives.

### Runs
- A link to a file in its own run is followed, and counts as a file under the link's name. So
  `latest -> a/u.npy` is skipped, and `latest.npy` is compared. A link that isn't followed is
  reported only as that, and naming it on the command line compares what's behind it.
- A folder's report has the links that weren't followed, then the files in another format, and then
  the arrays. The first two have the old run's first, and each run's in order of path. The arrays
  are in order of name, and are printed in batches of about 8 GB of one run.
- Two folders with no arrays at all are an error, after the lines for their links and unread files.
- A `--skip` pattern is case-sensitive, its `*` also matches slashes, and it needn't match anything.
  It doesn't apply to a folder, so `input` skips nothing in that folder and `input/*` does.
- Two single files are read as `.npy` files, whatever they're named. In the folders that their paths
  have in common, a `.` or a doubled slash is passed over, and nothing from a `..` back counts.
- Complex, float16, text and record arrays are NOT COMPARED, and so is a file that's longer or
  shorter than its header says, or can't be read to the end. That doesn't stop the other arrays.

### Values
- An array that only one run has, or whose shape changed, is a change. So is a change between float
  and integer, or between uint64 and a signed type. Their values aren't compared.
- Other pairs of types are compared in one that holds both. For float32 against float64, `ulps`
  counts float64 values, so such a pair needs `abs` or `rel`.
- A bool is compared as the integer 0 or 1, and any byte but 0 is 1.
- -0 and +0 are the same. A zero that changed has an infinite relative error.
- A float32 file holds the `missing` marker rounded. A float64 file may hold it exactly, or rounded
  to float32. Both are the same missing value, and a report shows the marker. But a zero is only
  missing if the marker is 0, so one as tiny as 1e-60 marks nothing in a float32 file. An integer
  above 2^53 is missing if it rounds to the marker as a float64, and only matches itself.
- The largest errors leave out pairs with a NaN, an infinity or a missing value.

### Tolerances
- `time` and `horizon` are written in digits, with or without a sign, so `1.0` and `1e3` are
  refused. A number of any size is taken, even if no array has such an axis or step. A scalar has no
  axis, so not even `0` or `-1` names one. `none` in a line overrides the option, and a line with
  only these settings has the default bounds.
- Of a repeated `--abs`, `--rel`, `--ulps`, `--missing`, `--time` or `--horizon`, the last holds.
- A line of the tolerances that applies to no array of the two folders gets a warning. Two single
  files get one if no line applies to them.

### Explanations
- Explanations aren't combined. When a partial one is judged by its largest error, that's the
  absolute error, and drift after the horizon counts.
- A box is local damage only if at least a tenth of its cells are mismatches, counting its cells
  after the horizon too. Damage that fits both a box and a boundary is called a boundary if it could
  cover half of a face, and the first and last steps aren't faces. Damage that holds NaNs can be
  explained completely, since undoing it restores those cells.
- Whether integers all moved by one amount goes by the pairs in which neither is missing. It's
  enough if those before a horizon did. If even one of those moved by another amount, the cause is
  guessed in float64, where a factor may come first and an offset may lose digits.
- After the horizon, an explanation leaves a mismatch where the shifted or rescaled old value
  differs from the new one, and either is invalid. That includes a number that's rescaled to an
  infinity or to the marker, but not an integer that's taken out of range.

### Tracing
- Step 0 has no earlier step, so it jumps whenever its error is above its noise.
- An array that's NOT COMPARED is in neither count of the CHANGED.
