#!/usr/bin/env python3
"""Checks that an array gets its own tolerance, whether it has one core or is shared among them."""
import os

import npy
import rundiff

# The last value goes from 1 to 1.5, which is 2^51 representable values away. Each case has the
# lines, the options, and what's then said of the array.
PASSED, INVALID = "t: within tolerance", "1 became NaN, infinite or missing"
CASES = [
    ("t abs=1", "", PASSED),
    ("t rel=0.5", "", PASSED),
    (f"t ulps={2**51}", "", PASSED),
    ("t abs=0.25\n* abs=1", "--abs 1", "1 beyond abs=0.25\n"),
    ("a abs=0.25\n* abs=1", "", PASSED),
    ("t abs=1 missing=1.5", "", INVALID),
    ("t abs=1 missing=7", "--missing 1.5", PASSED),
    ("t abs=1", "--missing 1.5", INVALID),
    ("a abs=0.25", "--abs 1", PASSED),
    ("a abs=0.25", "--rel 0.5", PASSED),
    ("a abs=0.25", f"--ulps {2**51}", PASSED),
    ("a abs=1", "--abs 0.25 --rel 0.125 --ulps 9", "1 beyond abs=0.25 rel=0.125 ulps=9\n"),
    ("a abs=1", "--abs 1 --missing 1.5", INVALID),
    ("a abs=1", "", "1 beyond ulps=4\n"),
    ("t time=0 horizon=1", "", PASSED),
    ("t abs=0.25", "--time 0 --horizon 1", PASSED),
    ("t horizon=none", "--time 0 --horizon 1", "1 beyond ulps=4\n"),
    ("a abs=1", "--time 0 --horizon 1 --missing 1.5", INVALID),
]

for folder in ["old", "new"]:
    os.mkdir(folder)
    npy.save(f"{folder}/a.npy", "<f8", (1,), [1])

for size in [2, 1_000_000]:
    npy.save("old/t.npy", "<f8", (size,), [1] * size)
    npy.save("new/t.npy", "<f8", (size,), [1] * (size - 1) + [1.5])
    for lines, options, expected in CASES:
        with open("lines", "w") as file:
            file.write(lines)
        for runs in ["old new", "old/t.npy new/t.npy"]:
            for cores in [1, 4]:
                result = rundiff.run(*f"{runs} -t lines {options}".split(), cores=cores)
                exit_code = 0 if expected == PASSED else 1
                assert result.returncode == exit_code and expected in result.stdout, (size, cores, lines, result)
