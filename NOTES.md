# Notes

## Open questions
- The spec names no file format. A run is taken to be a folder of NumPy `.npy` files, since every
  simulation language can write them and NetCDF and HDF5 convert to them. Is that what users have?
- The spec gives no default tolerance. An array without one gets 4 steps between floats, and no
  slack between integers. Should a missing tolerance be an error instead?
- "Shifted" may mean a constant added to the values, or values moved along an axis. Both are tested.

## Rules that must always hold
1. The count of mismatches, and the position of the first, are exactly what a plain loop over the
   values gives.
2. A number that became NaN, infinite or missing is never passed, however wide my tolerance is.
3. An explanation is called complete only if applying it brings every value within tolerance.
4. I'm never told that my results are the same when an array is absent, unreadable or cut short,
   or when a change has merely been explained.
5. My files are only read.
