# Reviews

## 2027-01-09, at 98d96f6
Two small bugs. Neither gives exit code 0, and no count, position or explanation was found wrong.

### What was tried, on the built program
- About 140,000 random pairs of files, and 470 of up to 800,000 values, against a plain version
  written for this review. They mixed types, byte orders, storage orders, bounds, markers, time
  axes and horizons, with NaNs, infinities, zeros and extreme values. Counts, firsts, boxes, the
  largest `abs` and `ulps`, and the lines of `--trace` all agreed. Each printed explanation was
  applied, and each printed bound was tried.
- Known factors, offsets, shifts and boundaries on nine kinds of field, in both float types.
- 14 shapes of 134 million values, in the same order and in mixed ones (10 s at worst, with
  `--trace`), an array of 5.4 billion values, empty arrays, 64 axes, and 50,000 arrays in a folder.
- A file cut at every length, 5,800 damaged headers, and files touched, cut or replaced while in
  use. Links, pipes, one run inside the other, names that aren't UTF-8, and odd tolerance files.

### Bugs
1. **A link named `.npy` that can't be followed is CHANGED if only one run has it.**
   - Input: `old` and `new` hold the same `t.npy`. Run `ln -s nowhere new/y.npy`, and then
     `rundiff old new`. A link to a file outside the run does the same.
   - Right: NOT COMPARED, and exit code 2. NOTES.md says that such a link "is NOT COMPARED whatever
     it's named", and README.md that it gives 2. That's what happens if it's named `y.txt`.
   - Got: `y: CHANGED, it's only in the new run`, and exit code 1. The report doesn't mention a
     link, and tells of an array that doesn't exist.
2. **Mixed storage orders can take several times the memory that README.md allows.**
   - Input: two uint8 arrays of zeros with the shape (2048, 32768, 2), the old in C order and the
     new in Fortran order, on four cores.
   - Right: at most about 46 MB. Two files in the same order took no more than 14 MB, there's no
     mismatch, and README.md says "up to 8 MB more on each core".
   - Got: a peak of 195 MB, or 99 MB as float32. The report itself is right.

### For the owner to decide
These follow README.md and NOTES.md, or aren't covered by them. Each was seen, and could hurt a user.
1. **A link to a folder in the same run is skipped.** Both runs hold the same `a/u.npy` and
   `b/u.npy`, which differ from each other. `old/latest` leads to `a` and `new/latest` to `b`. So
   `latest/u.npy` changed, but the exit code is 0, as it is if only one run has the link. NOTES.md
   allows that, though its rule 6 says that a link that wasn't followed never gives 0.
2. **A `#` in a name starts a comment.** With the lines `t#2 abs=0` and `* abs=1`, an array `t#2`
   that went from 1 to 1.5 passes. If there's also an array `t`, there's no warning.
3. **Two single files can get a looser line than their folders do.** With the lines `air/t abs=0`
   and `* abs=1`, 1 -> 1.5 is CHANGED for `old new`. From inside `old/air`, the same two files pass
   with no warning.
4. **`--time 0 --horizon 2` also frees arrays that have no time,** such as terrain height by
   latitude and longitude. One whose last row went from 1 to 900 passes.
5. **Results under other names aren't read.** A changed Zarr store or `U.NPY`, and a
   `wrfout_d01_2026` that only one run has, give exit code 0 beside one unchanged array.
6. **After the horizon, missing -> NaN and NaN -> 5 pass.** This is an open question in NOTES.md.
7. **One large value can make `--trace` call a real change rounding.** Float32 [100000, 0.5] ->
   [100000.01, -0.4] gets `real none, passes with abs=1 ulps=4`. A fill value with no `missing`
   does it too: float64 [1e20, 10, 20] -> float32 [1e20, 35, -7], with `--rel 1e-6`, gets `abs=100`.
8. **An early horizon makes unrelated runs look like local damage.** Two random (1000, 3) arrays
   with `--time 0 --horizon 200` get `completely: local damage in [0:200, :]`. They're still CHANGED.
9. **A file that's replaced by a rename while it's compared isn't noticed.** The report is about the
   file that was opened, so it said `identical` when the file by that name no longer was.
10. **A link that leads out of a run prints the runtime's advice** on standard error, which is to
    edit package.stet or use `Path.any_links`. A user of the command can do neither.

## 2027-01-09, a second review, at 19e6a07
Three more bugs: a false explanation, a false exit code 2, and a slow case. None gives exit code 0.
The code hasn't changed since the review above, so its findings still stand.

### What was tried, on the built program
- Whether an explanation names the true cause, and not just whether its numbers hold: scattered
  noise, unrelated fields, small plumes, masks, timestamps, and float64 against float32.
- 600 random arrays in 15 folders, with `--trace`, markers and horizons. The reports were the same
  with 1 to 256 cores, as single files, and under valgrind, which hides AVX-512.
- Ten shapes of 38 to 80 million values, each with six changes, such as a shift, a factor or noise.
  The new file's storage order never changed the report, and nothing took over 2.2 s.
- Unreadable files and folders, few file descriptors, a full output device, and a run that was
  suspended for two minutes. None gave a false exit code 0.
- Paths with `.`, `..` and links in them, absolute links, 7,679 odd file names, each way to write an
  option, and tolerances from a pipe, with a byte-order mark, or with 200,000 lines.

### Bugs
1. **Noise that's spread evenly over a 3-D array is called a damaged boundary.**
   - Input: float64 (64, 64, 64) of ones. In the new file, every 19th value in C order, from the
     first, is 1.00000000000001. Run `rundiff old.npy new.npy`.
   - Right: `explained no`. The mismatches are 5.26% of the cells in the outer 8 layers, and 5.26%
     of those inside, so nothing happened at the boundary. SPEC.md's purpose is to tell harmless
     rounding from locally broken results, and this sends the user to look for a halo bug.
   - Got: `explained   partly: a damaged boundary, 8 cells deep`. With `--trace`, the same report
     also says `real none`. It meets NOTES.md's rule of halving the mismatches, but those layers
     hold 58% of all the cells.
   - It's no rare case. Random relative noise of 1e-13 with `--rel 2e-13` was called a boundary in
     20 of 20 tries each on (64, 64, 64), on (32, 32, 32), and on (100, 32, 32) with `--time 0`.
     It was also seen on (20, 100, 100), (10, 20, 30, 40) and (16, 16).
2. **A link that stays in its run can be taken for one that leads out.**
   - Input: `real/old` and `real/new` hold the same `air/u.npy`, and `scratch` is a link to `real`,
     as a cluster's scratch folder often is. After `cd scratch`, run
     `ln -s $PWD/old/air/u.npy old/last.npy`, the same for `new`, and then `rundiff old new`.
   - Right: `last: identical`, and exit code 0. NOTES.md says that a link "that stays in its run
     counts as a file under its own name". `rundiff $PWD/old $PWD/new` does give that.
   - Got: `last: NOT COMPARED, "old/last.npy": access is denied`, and exit code 2. `--skip` can't
     leave it out, since it ends in `.npy`. Such a link to the folder `old/air` is called "a link
     that leads out of its run or nowhere". `ln -s ../old/air/u.npy old/last.npy` is denied too.
3. **A line with a wildcard for each step's folder takes minutes.**
   - Input: two identical runs, with the folders `step_00000` to `step_19999`, and ten arrays of 100
     values in each. The tolerances have a line for each folder, such as `step_00007/* abs=7e-12`.
   - Right: a few seconds. The same bounds, written out as 200,000 lines of plain names, take 2.3 s.
   - Got: the right report, after 121 s. Half as many folders and lines take 37 s, against 0.9 s.

### For the owner to decide
These follow README.md and NOTES.md, or aren't covered by them. Each was seen, and could hurt a user.
In the first three, `t` goes from [1, 2] to [1, 2.5], and the exit code is 0 with no warning.
1. **A second `-t` replaces the first.** With `t abs=0` in `strict` and `* abs=1` in `site`,
   `-t strict -t site` passes `t`. The first file's lines aren't used.
2. **A bound in the options can have no effect at all.** `-t site --abs 0` passes `t` too, since
   every array has a line. Someone who tightens one run that way believes that it matched exactly.
3. **A wildcard can match the name of the runs' own folder.** With the lines `o* abs=1` and
   `t abs=0`, `A/output B/output` is CHANGED, but `A/output/t.npy B/output/t.npy` passes.
4. **The same rescaling is a factor in one array, and local damage in a slightly larger one.** A
   float64 field is zero but for varied values in [0, 10:30, 90:110], and is multiplied by 1000. With
   the shape (63, 256, 256) that's `a constant factor`, and with (64, 256, 256) it's
   `completely: local damage`. A shift of that patch is called damage too, on (100, 256, 256).
   README.md only warns that `explained no` may miss a cause.
5. **An exact offset of large integers is missed, or given wrongly.** For 1,000 int64 timestamps in
   nanoseconds, near 1.7e18, adding 1 gets `explained no`. Adding 123456789 gets
   `partly: a constant offset, new = old + 123456800`, with every mismatch left over.
6. **One unreadable folder in a run, such as `lost+found`, stops the whole comparison.** The exit
   code is 2, no array is reported, and `--skip` can't get past it.
