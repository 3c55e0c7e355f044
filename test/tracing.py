#!/usr/bin/env python3
"""Checks --trace on the built program, with its real vectors, threads and windows, against a plain loop."""
import collections
import itertools
import math
import random
import re
import struct

import npy
import rundiff

MISSING = -9999


def plain_lines(shape, time, was, now, bound, precision):
    """The added lines, but for the values of the first real mismatch. The tolerance is abs=bound."""
    errors, sizes = collections.defaultdict(float), collections.defaultdict(float)
    mismatches = []
    for index, a, b in zip(itertools.product(*map(range, shape)), was, now):
        if a == b:
            continue
        step = 0 if time is None else index[time]
        if not math.isfinite(b) or b == MISSING:
            mismatches.append((step, index, None))
            continue
        errors[step], sizes[step] = max(errors[step], abs(b - a)), max(sizes[step], abs(a))
        if abs(b - a) > bound:
            mismatches.append((step, index, abs(b - a)))

    real = [(step, index) for step, index, error in mismatches if error is None or error > sizes[step] * precision]
    if not real:
        power = min(n for n in range(-30, 30) if all(error <= float(f"1e{n}") for *_, error in mismatches))
        return [float(f"1e{power}")]

    spans = [(min(along), max(along) + 1) for along in zip(*(index for _, index in real))]
    box = [str(a) if b - a == 1 else ":" if b - a == n else f"{a}:{b}" for (a, b), n in zip(spans, shape)]
    lines = [f"{len(real):,} beyond rounding, all within [{', '.join(box)}]", f"at {list(min(real)[1])}"]
    if time is None:
        return lines

    invalid, earlier = {step for step, _, error in mismatches if error is None}, 0
    for step in range(shape[time]):
        if step in invalid or errors[step] > max(sizes[step] * precision, 100 * earlier):
            return lines + [f"a jump at step {step}"]
        earlier = max(earlier, errors[step])
    return lines + [f"gradual, from rounding at step {min(step for step in errors if errors[step])}"]


def traced_lines(now_file, time, bound, cores):
    arguments = f"was.npy {now_file} --abs {bound} --missing {MISSING} --time {str(time).lower()}".split()
    without, run = (rundiff.run(*arguments, *more, cores=cores) for more in [[], ["--trace"]])
    assert without.returncode == run.returncode == 1 and run.stdout.startswith(without.stdout), (without, run)
    lines = [re.sub(": .*", "", line[14:]) for line in run.stdout[len(without.stdout) :].splitlines()]
    return [float(line.split("=")[1]) if line.startswith("none") else line for line in lines]


def single(value):
    return struct.unpack("f", struct.pack("f", value))[0]


rng = random.Random(1)
outcomes = set()
for shape, axis in [((7, 53, 131), 1), ((20_011, 2), 0), ((2, 17_003, 2), 1), ((3, 17_003), -1)]:
    indexes = list(itertools.product(*map(range, shape)))
    by_columns = sorted(range(len(indexes)), key=lambda at: indexes[at][::-1])
    for descr, precision, stored in [("<f8", 1e-12, float), (">f4", 1e-5, single)]:
        was = [stored(rng.uniform(1, 9)) for _ in indexes]
        for growth, faults in [(0, []), (4, []), (0, [50, 50]), (4, [math.nan, MISSING])]:
            scales = (precision / 10 * 10 ** (growth * index[axis] / shape[axis]) for index in indexes)
            now = [stored(x * (1 + scale * rng.uniform(0.5, 1))) for x, scale in zip(was, scales)]
            for fault in faults:
                now[rng.randrange(len(now))] = fault
            npy.save("was.npy", descr, shape, was)
            npy.save("now.npy", descr, shape, now)
            npy.save("fortran.npy", descr, shape, [now[at] for at in by_columns], fortran_order=True)
            for time in [axis, rng.choice([None, 0, -1])]:
                expected = plain_lines(shape, time, was, now, precision / 5, precision)
                outcomes.add(expected[2].split(" at ")[0] if len(expected) == 3 else len(expected))
                for now_file, cores in [("now.npy", rng.choice([1, 4])), ("fortran.npy", rng.choice([1, 3]))]:
                    lines = traced_lines(now_file, time, precision / 5, cores)
                    assert lines == expected, (shape, descr, growth, faults, time, now_file, cores, lines, expected)

assert outcomes == {1, 2, "a jump", "gradual, from rounding"}, outcomes
