# Notes

## Open questions
- The spec names no file format. A run is taken to be a folder of NumPy `.npy` files, since every
  simulation language can write them and NetCDF and HDF5 convert to them. Is that what users have?
- The spec gives no default tolerance. An array without one gets 4 steps between floats, and no
  slack between integers. Should a missing tolerance be an error instead?
- "Shifted" may mean a constant added to the values, or values moved along an axis. Both are tested.
- Should links out of a run's folder be followed? The program may only look at what its command line
  names, so it can't tell a linked input file from a linked folder of results, and exits with 2 for
  both. Following them would mean widening its limits in package.stet.
- Should a skipped file that may hold arrays, such as `fields.npz` or `out.nc`, make the exit code
  2? Today it's 0 if the `.npy` files pass, even if that file changed. The last line counts it.
- Are runs compared while a simulation still writes them through a memory map, as `numpy.memmap`
  does? Such a write may change neither size nor time, so an array can pass on the values that it
  had a moment before. Reading everything twice would catch more of these, at twice the time.
- Should a partial explanation be hidden if it leaves more mismatches than there were? Today it's
  shown if it makes the largest error a thousand times smaller, as a true factor under noise can.

## Rules that must always hold
1. The count of mismatches, and the position of the first, are exactly what a plain loop over the
   values gives.
2. A number that became NaN, infinite or missing is never passed, however wide my tolerance is.
3. An explanation is called complete only if applying it brings every value within tolerance.
4. I'm never told that my results are the same when an array is absent, unreadable or cut short,
   or when a change has merely been explained.
5. My files are only read.

## Other rules that a user would notice
- An array that only one run has, or whose shape changed, is a change. So is a change between float
  and integer, or between uint64 and a signed type. Their values aren't compared.
- Other pairs of types are compared in one that holds both. For float32 against float64, `ulps`
  counts float64 values, so such a pair needs `abs` or `rel`.
- A float32 file holds the `missing` marker rounded. A float64 file may hold it exactly, or rounded
  to float32 unless that makes it 0. Both are the same missing value, and a report shows the marker.
- An integer above 2^53 is missing if it rounds to the marker as a float64. It still only matches
  itself.
- Complex, float16, text and record arrays aren't compared, and nor is a file that's longer or
  shorter than its header says. The other arrays still are, and the exit code is 2.
- A link that leads out of its run's folder, or nowhere, is NOT COMPARED whatever it's named, and
  the exit code is 2. To compare what's behind it, name the link itself on the command line.
- Any other file that isn't named `.npy` is skipped and counted in the last line, and doesn't affect
  the exit code. Two folders with no arrays at all are an error.
- A bool is compared as the integer 0 or 1, and any byte but 0 is 1.
- -0 and +0 are the same. A zero that changed has an infinite relative error.
- The largest errors leave out pairs with a NaN, an infinity or a missing value.
- `--missing` also applies to an array whose line has no `missing`. The bounds in options don't.
- A line of the tolerances that applies to no array of the two folders gets a warning. Two
  single files get one if no line applies to them.
- Damage that holds NaNs can be explained completely, since undoing it restores those cells. They're
  still reported as invalid, and the array as changed. No factor or offset explains them.
- A partial explanation is shown only if it halves the mismatches, or makes the largest absolute
  error a thousand times smaller. Explanations aren't combined.
- A box is called local damage only if at least a tenth of its cells are mismatches.
- A folder's results are printed in the order of their names, in batches of about 8 GB of one run.
