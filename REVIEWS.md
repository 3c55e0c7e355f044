# Reviews

## 2027-01-09, at 98d96f6
Two small bugs. Neither gives exit code 0, and no count, position or explanation was found wrong.

### What was tried, on the built program
- About 140,000 random pairs of files, and 470 of up to 800,000 values, against a plain version
  written for this review. They mixed types, byte orders, storage orders, bounds, markers, time
  axes and horizons, with NaNs, infinities, zeros and extreme values. Counts, firsts, boxes, the
  largest `abs` and `ulps`, and the lines of `--trace` all agreed. Each printed explanation was
  applied, and each printed bound was tried.
- Known factors, offsets, shifts and boundaries on nine kinds of field, in both float types.
- 14 shapes of 134 million values, in the same order and in mixed ones (10 s at worst, with
  `--trace`), an array of 5.4 billion values, empty arrays, 64 axes, and 50,000 arrays in a folder.
- A file cut at every length, 5,800 damaged headers, and files touched, cut or replaced while in
  use. Links, pipes, one run inside the other, names that aren't UTF-8, and odd tolerance files.

### Bugs
1. **A link named `.npy` that can't be followed is CHANGED if only one run has it.**
   - Input: `old` and `new` hold the same `t.npy`. Run `ln -s nowhere new/y.npy`, and then
     `rundiff old new`. A link to a file outside the run does the same.
   - Right: NOT COMPARED, and exit code 2. NOTES.md says that such a link "is NOT COMPARED whatever
     it's named", and README.md that it gives 2. That's what happens if it's named `y.txt`.
   - Got: `y: CHANGED, it's only in the new run`, and exit code 1. The report doesn't mention a
     link, and tells of an array that doesn't exist.
2. **Mixed storage orders can take several times the memory that README.md allows.**
   - Input: two uint8 arrays of zeros with the shape (2048, 32768, 2), the old in C order and the
     new in Fortran order, on four cores.
   - Right: at most about 46 MB. Two files in the same order took no more than 14 MB, there's no
     mismatch, and README.md says "up to 8 MB more on each core".
   - Got: a peak of 195 MB, or 99 MB as float32. The report itself is right.

### For the owner to decide
These follow README.md and NOTES.md, or aren't covered by them. Each was seen, and could hurt a user.
1. **A link to a folder in the same run is skipped.** Both runs hold the same `a/u.npy` and
   `b/u.npy`, which differ from each other. `old/latest` leads to `a` and `new/latest` to `b`. So
   `latest/u.npy` changed, but the exit code is 0, as it is if only one run has the link. NOTES.md
   allows that, though its rule 6 says that a link that wasn't followed never gives 0.
2. **A `#` in a name starts a comment.** With the lines `t#2 abs=0` and `* abs=1`, an array `t#2`
   that went from 1 to 1.5 passes. If there's also an array `t`, there's no warning.
3. **Two single files can get a looser line than their folders do.** With the lines `air/t abs=0`
   and `* abs=1`, 1 -> 1.5 is CHANGED for `old new`. From inside `old/air`, the same two files pass
   with no warning.
4. **`--time 0 --horizon 2` also frees arrays that have no time,** such as terrain height by
   latitude and longitude. One whose last row went from 1 to 900 passes.
5. **Results under other names aren't read.** A changed Zarr store or `U.NPY`, and a
   `wrfout_d01_2026` that only one run has, give exit code 0 beside one unchanged array.
6. **After the horizon, missing -> NaN and NaN -> 5 pass.** This is an open question in NOTES.md.
7. **One large value can make `--trace` call a real change rounding.** Float32 [100000, 0.5] ->
   [100000.01, -0.4] gets `real none, passes with abs=1 ulps=4`. A fill value with no `missing`
   does it too: float64 [1e20, 10, 20] -> float32 [1e20, 35, -7], with `--rel 1e-6`, gets `abs=100`.
8. **An early horizon makes unrelated runs look like local damage.** Two random (1000, 3) arrays
   with `--time 0 --horizon 200` get `completely: local damage in [0:200, :]`. They're still CHANGED.
9. **A file that's replaced by a rename while it's compared isn't noticed.** The report is about the
   file that was opened, so it said `identical` when the file by that name no longer was.
10. **A link that leads out of a run prints the runtime's advice** on standard error, which is to
    edit package.stet or use `Path.any_links`. A user of the command can do neither.
