# Notes

## Open questions
- Should a link to a *file* in its own run rule out exit code 0 too? Rule 6 says "of any kind", but
  such a link is followed, and counts as a file under its own name. So with `old/latest` leading to
  `a/u.npy` and `new/latest` to `b/u.npy`, both are skipped, as copies by that name would be.

## Rules that must always hold
1. The count of mismatches, and the position of the first, are exactly what a plain loop over the
   values gives.
2. A NaN, an infinity or a missing value only matches itself, at every step. So a number that became
   one is never passed, however wide my tolerance is.
3. An explanation is called complete only if applying it brings every value within tolerance.
4. I'm never told that my results are the same when an array is absent, unreadable or cut short,
   or when a change has merely been explained.
5. My files are only read.
6. I never get exit code 0 while a run holds a file in another array format, or a link that wasn't
   followed, of any kind, unless I skipped it.
7. `--skip` never changes a `.npy` array's report.
8. An array gets the tolerance that I gave it, whatever its size.
9. An array is called only rounding just when no mismatch is real, and the printed bounds then do
   pass it, with the horizon that it had. A change to or from an invalid value is never rounding.
10. The count of real mismatches, and the first, are exactly a plain loop's.
11. `--trace` only adds lines: no verdict or exit code changes.
12. Before the horizon, a pair is a mismatch just when it would be without one.

## Other rules that a user would notice
- An array that only one run has, or whose shape changed, is a change. So is a change between float
  and integer, or between uint64 and a signed type. Their values aren't compared.
- Other pairs of types are compared in one that holds both. For float32 against float64, `ulps`
  counts float64 values, so such a pair needs `abs` or `rel`.
- A float32 file holds the `missing` marker rounded. A float64 file may hold it exactly, or rounded
  to float32. Both are the same missing value, and a report shows the marker. But a zero is only
  missing if the marker is 0, so one as tiny as 1e-60 marks nothing in a float32 file.
- An integer above 2^53 is missing if it rounds to the marker as a float64. It still only matches
  itself.
- Complex, float16, text and record arrays aren't compared, and nor is a file that's longer or
  shorter than its header says. The other arrays still are, and the exit code is 2.
- To compare what's behind a link that isn't followed, name the link itself on the command line.
- A `--skip` pattern is case-sensitive, its `*` also matches slashes, and it needn't match anything.
  It doesn't apply to a folder, so `input` skips nothing in that folder and `input/*` does.
- The lines for links come first, and then those for files in another format: the old run's first,
  and each run's in order of path. A link that can't be followed is reported only as that. One that
  leads to a file in its run counts as a file under its own name.
- Two folders with no arrays at all are an error. Their links and unread files still get a line.
- Two single files are read as `.npy` files, whatever they're named.
- A bool is compared as the integer 0 or 1, and any byte but 0 is 1.
- -0 and +0 are the same. A zero that changed has an infinite relative error.
- The largest errors leave out pairs with a NaN, an infinity or a missing value.
- Of a repeated `--abs`, `--rel`, `--ulps`, `--missing`, `--time` or `--horizon`, the last holds.
- `--missing` also applies to an array whose line has no `missing`. The bounds in options don't.
- A line of the tolerances that applies to no array of the two folders gets a warning. Two
  single files get one if no line applies to them.
- In the folders that two single files have in common, a `.` or a doubled slash is passed over, and
  nothing from a `..` back counts.
- Damage that holds NaNs can be explained completely, since undoing it restores those cells. They're
  still reported as invalid, and the array as changed. No factor or offset explains them.
- A partial explanation is shown only if it halves the mismatches, or makes the largest absolute
  error a thousand times smaller, even if it then leaves more of them. Explanations aren't combined.
- A box is called local damage only if at least a tenth of its cells are mismatches. Its cells after
  the horizon count for that, but not towards its quarter of the cells before the horizon.
- Whether integers all moved by one amount goes by the pairs in which neither is missing. It's
  enough if those before a horizon did. If even one of those moved by another amount, the cause is
  guessed in float64, where a factor may come first and an offset may lose digits.
- A folder's results are printed in the order of their names, in batches of about 8 GB of one run.
- `time` is written in digits, with or without a sign, so `1.0` is refused. A number of any size is
  taken, and just names no axis. A scalar has no axis, so not even `0` or `-1` names one.
- `time=none` in a line overrides `--time`. A line with only `time` has the default bounds.
- Damage that fits both a box and a boundary is called a boundary if it could cover half of a face.
  The first and last steps aren't faces. A shift along the time axis is still an explanation.
- Step 0 has no earlier step, so it jumps whenever its error is above its noise.
- The `abs` that passes an array covers its mismatches, and not the pairs that pass already.
- A file that's written to, or can't be read, while it's traced is NOT COMPARED, as at any other
  time. An array that's NOT COMPARED is in neither count of the CHANGED.
- `horizon` is written in digits, like `time`, so `700.0` and `1e3` are refused. A number of any
  size is taken. `horizon=none` in a line overrides `--horizon`.
- A line with only `horizon` has the default bounds.
- When a partial explanation is judged by its largest error, drift after the horizon counts.
- After the horizon, an explanation leaves a mismatch where the shifted or rescaled old value
  differs from the new one, and either is invalid. That includes a number that's rescaled to an
  infinity or to the marker, but not an integer that's taken out of range.
- `growth` is the same with a horizon as without, so a jump may be at a step that's free to drift.
