#!/usr/bin/env python3
"""Checks that a folder's report is its arrays' own reports in order, however the cores share them."""
import os
import random

import npy
import rundiff

rng = random.Random(1)
ROWS = {"a": 9, "huge": 9000, "large": 2500} | {f"m{i:02}": rng.randrange(2, 600) for i in range(40)}
block = [rng.gauss(0, 9) for _ in range(7 * 500)]
CHANGES = [block, [x * 1000 for x in block], block[-500:] + block[:-500], [x + rng.random() for x in block]]

os.mkdir("was")
os.mkdir("now")
for number, (name, rows) in enumerate(ROWS.items()):
    for folder, values in [("was", block), ("now", CHANGES[number % 4])]:
        npy.save(f"{folder}/{name}.npy", "<f4", (rows, 500), (values * rows)[: rows * 500])

expected = "".join(rundiff.run(f"was/{name}.npy", f"now/{name}.npy", cores=1).stdout for name in sorted(ROWS))
expected += "\n43 arrays: 11 identical, 32 CHANGED\n"
for cores in [1, 2, 4]:
    result = rundiff.run("was", "now", cores=cores)
    assert (result.returncode, result.stdout) == (1, expected), (cores, result)
