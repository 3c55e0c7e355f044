#!/usr/bin/env python3
"""Checks --skip against real links, and under the limits that the built program runs with."""
import os

import npy
import rundiff


def array_lines(result):
    return [line for line in result.stdout.splitlines() if line.startswith(("t:", "far:", "near:"))]


os.mkdir("scratch")
npy.save("scratch/far.npy", "<f8", (1,), [1])
for folder in ["old", "new"]:
    os.mkdir(folder)
    npy.save(f"{folder}/t.npy", "<f8", (1,), [1])
    os.symlink("../scratch/far.npy", f"{folder}/LANDUSE.TBL")

result = rundiff.run("old", "new", "--skip", "*.TBL")
assert (result.returncode, result.stderr) == (0, ""), result

# A link to a folder isn't followed, even in its own run.
os.symlink(".", "new/latest")
result = rundiff.run("old", "new", "--skip", "*.TBL")
assert result.returncode == 2 and "new/latest: NOT COMPARED, a link to a folder\n" in result.stdout, result
assert rundiff.run("old", "new", "--skip", "*.TBL", "--skip", "latest").returncode == 0

# No pattern changes an array's report, even one that spells a path to where its link leads.
for folder in ["old", "new"]:
    npy.save(f"{folder}/kept.bin", "<f8", (1,), [1])
    os.symlink("kept.bin", f"{folder}/near.npy")
    os.symlink("../scratch/far.npy", f"{folder}/far.npy")

expected = array_lines(rundiff.run("old", "new"))
assert [line.split(",")[0] for line in expected] == ["far: NOT COMPARED", "near: identical", "t: identical"]
for pattern in ["", "*", "*.npy", "*.bin", "t", ".", "..", "/", os.getcwd(), "scratch", "old/far.npy"]:
    result = rundiff.run("old", "new", "--skip", pattern)
    assert (result.returncode, array_lines(result)) == (2, expected), (pattern, result)
