#!/usr/bin/env python3
"""Writes two small runs of a made-up weather model, and their tolerances, into a folder."""
import itertools
import math
import pathlib
import sys

sys.path.insert(0, str(pathlib.Path(__file__).resolve().parent.parent / "test"))
import npy

SHAPE = (6, 90, 180)  # time, latitude, longitude
folder = pathlib.Path(sys.argv[1])


def wave(t, y, x):
    return math.sin(y / 13 + t / 5) * math.cos((x % 180) * math.tau / 180 + t / 3) + y / 200


def write(name, descr, old, new):
    for run, field in [("old", old), ("new", new)]:
        (folder / run).mkdir(parents=True, exist_ok=True)
        values = [field(*index) for index in itertools.product(*map(range, SHAPE))]
        npy.save(folder / run / f"{name}.npy", descr, SHAPE, values)


def pressure(t, y, x):
    return 1013 + 20 * wave(t, y, x)


def ocean(t, y, x):
    return 1e20 if x < 40 else 35 + wave(t, y, x)


write("humidity", "<f8", lambda *i: (2 + wave(*i)) / 10, lambda *i: (2 + wave(*i)) * 0.1)
write("pressure", "<f4", pressure, lambda *i: pressure(*i) * 100)
write("salinity", "<f4", ocean, lambda t, y, x: math.nan if (y, x) == (89, 179) and t > 2 else ocean(t, y, x))
write("wind_u", "<f8", wave, lambda t, y, x: wave(t, y, x - 1) if x > 0 else 0)
(folder / "tolerances.txt").write_text("salinity  abs=1e-4 missing=1e20\nwind_*    abs=1e-12 rel=1e-9\n")
