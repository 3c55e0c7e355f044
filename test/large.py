#!/usr/bin/env python3
"""Runs the built program on arrays of 33 million values, with one fault near the very end."""
import math
import os
import random

import npy
import rundiff

SHAPE = (256, 256, 512)
rng = random.Random(1)
plane = [rng.gauss(0, 9) for _ in range(SHAPE[1] * SHAPE[2])]


def save(path, values, last_value=None, shape=SHAPE, descr="<f8"):
    encoded = npy.encode(descr, values)
    with open(path, "wb") as file:
        file.write(npy.header(descr, shape))
        for _ in range(SHAPE[0]):
            file.write(encoded)
        if last_value is not None:
            file.seek(-8, os.SEEK_END)
            file.write(npy.encode(descr, [last_value]))


def expect(exit_code, *lines, options=""):
    run = rundiff.run("was.npy", "now.npy", *options.split())
    assert run.returncode == exit_code and all(line in run.stdout for line in lines), run


save("was.npy", plane)
rounded = [math.nextafter(value, 0) for value in plane]
save("now.npy", rounded)
expect(0, "within tolerance", "33,554,432 of 33,554,432")

save("now.npy", rounded, last_value=math.nan)
expect(1, "mismatches  1 beyond", "1 became NaN, infinite or missing, first at [255, 255, 511]")

scaled = [value * 1000 for value in plane]
save("now.npy", scaled)
expect(1, "mismatches  33,554,432 beyond", "completely: a constant factor, new = old * 1000\n")
expect(1, "mismatches  65,536 beyond", "completely: a constant factor", options="--time -1 --horizon 1")

save("now.npy", scaled, last_value=5)
expect(1, "partly: a constant factor", "left over   1 beyond tolerance, all within [255, 255, 511]")

save("now.npy", plane[512:] + plane[:512])
expect(1, "completely: shifted by -1 along axis 1")

# Integers that all moved by one amount, where only the last shows that they weren't all equal.
for path, start in [("was.npy", 1_700_000_000_000_000_001), ("now.npy", 1_800_000_000_000_000_004)]:
    save(path, [start] * len(plane), last_value=start + 1, descr="<i8")
expect(1, "completely: a constant offset, new = old + 100000000000000003\n")

# Tracing, with few steps, and with nearly as many as there are values.
for shape, times in [(SHAPE, [0, -1]), ((2**25,), [0]), ((2, 2**24), [1])]:
    save("was.npy", plane, shape=shape)
    save("now.npy", rounded, last_value=500, shape=shape)
    last = [length - 1 for length in shape]
    for time in times:
        lines = "mismatches  33,554,432 beyond", f"1 beyond rounding, all within {last}", f"a jump at step {last[time]}\n"
        expect(1, *lines, options=f"--ulps 0 --trace --time {time}")
        expect(0, f"drift is allowed from step {last[time]}\n", options=f"--time {time} --horizon {last[time]}")
        expect(1, "real        none", options=f"--ulps 0 --trace --time {time} --horizon {last[time]}")

os.remove("now.npy")
os.mkfifo("now.npy")
expect(2, "NOT COMPARED")
