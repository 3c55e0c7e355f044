#!/usr/bin/env python3
"""Checks the built program, with its real vector instructions and threads, against a plain loop."""
import math
import random
import re
import struct

import npy
import rundiff

SHAPE = (7, 113, 131)  # Several chunks, and a last one that ends inside a block.
SPECIAL = [0.0, -0.0, math.nan, math.inf, -math.inf, -9999.0, 1e-45, 3.4028234663852886e38]


def rank(descr, value):
    code, width = ("<f", 32) if descr[1:] == "f4" else ("<d", 64)
    bits = int.from_bytes(struct.pack(code, value), "little")
    sign = 1 << (width - 1)
    return sign - bits if bits >= sign else bits


def is_valid(value):
    return math.isfinite(value) and value != -9999


def passes(descr, was, now, absolute, relative, ulps):
    if was == now or (math.isnan(was) and math.isnan(now)):
        return True
    if not (is_valid(was) and is_valid(now)):
        return False
    error = abs(now - was)
    if error <= absolute or (was != 0 and error / abs(was) <= relative):
        return True
    return descr[1] == "f" and abs(rank(descr, was) - rank(descr, now)) <= ulps


def index_of(position):
    return f"[{position // (SHAPE[1] * SHAPE[2])}, {position // SHAPE[2] % SHAPE[1]}, {position % SHAPE[2]}]"


def make_values(descr, rng, share):
    size = math.prod(SHAPE)
    if descr[1] == "i":
        was = [rng.randrange(-10_010, 100) for _ in range(size)]
        return was, [x + rng.randrange(-3, 4) if rng.random() < share else x for x in was]

    def stored(value):
        return struct.unpack("f", struct.pack("f", value))[0] if descr[1:] == "f4" else value

    def changed(value):
        if rng.random() < 0.1 or abs(value) > 1e38:
            return stored(rng.choice(SPECIAL))
        return stored(value * (1 + rng.uniform(-1, 1) * 10 ** rng.randrange(-16, 0)))

    was = [stored(rng.choice(SPECIAL) if rng.random() < 0.05 else rng.gauss(0, 9)) for _ in range(size)]
    return was, [changed(x) if rng.random() < share else x for x in was]


def in_fortran_order(values):
    return [values[(i * SHAPE[1] + j) * SHAPE[2] + k] for k in range(SHAPE[2]) for j in range(SHAPE[1]) for i in range(SHAPE[0])]


def check(options, bad, invalid, context):
    run = rundiff.run("was.npy", "now.npy", *options)
    context = (context, run)
    assert rundiff.run("was.npy", "fortran.npy", *options).stdout == run.stdout, context
    assert run.returncode == (1 if bad else 0), context
    assert re.findall(r"mismatches +(\S+) beyond.*\n +first +at (\[.*?\])", run.stdout) == [
        (f"{len(bad):,}", index_of(at)) for at in bad[:1]
    ], context
    assert re.findall(r"invalid +(\S+) became.*?(\[.*?\])", run.stdout) == [
        (f"{len(invalid):,}", index_of(at)) for at in invalid[:1]
    ], context


rng, horizons = random.Random(1), random.Random(2)
for descr in ["<f8", "<f4", ">f8", "<i8", "<i4"]:
    for share in [1, 0.001]:
        was, now = make_values(descr, rng, share)
        npy.save("was.npy", descr, SHAPE, was)
        npy.save("now.npy", descr, SHAPE, now)
        npy.save("fortran.npy", descr, SHAPE, in_fortran_order(now), fortran_order=True)
        for bounds in [(0, 0, 4), (1, 0, 0), (0, 1e-4, 1), (1e308, 1e308, 2**64 - 1)]:
            options = "--abs {} --rel {} --ulps {} --missing -9999".format(*bounds).split()
            bad = [at for at in range(len(was)) if not passes(descr, was[at], now[at], *bounds)]
            invalid = [at for at in bad if is_valid(was[at]) and not is_valid(now[at])]
            check(options, bad, invalid, (descr, share))
            for time, length in enumerate(SHAPE):
                horizon, stride = horizons.randint(1, length), math.prod(SHAPE[time + 1 :])
                left = [at for at in bad if at // stride % length < horizon or not (is_valid(was[at]) and is_valid(now[at]))]
                check(options + f"--time {time} --horizon {horizon}".split(), left, invalid, (descr, share))
