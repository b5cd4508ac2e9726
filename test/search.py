#!/usr/bin/env python3
# Runs the largest searches that are allowed, in clocks of ten arbors. Each has ten seconds of CPU.
import math
import os
import resource
import subprocess


def search(gears, beats):
    """`gears` has the first wheel, and then each later arbor's pinion and wheel. Returns the sets."""
    lines = [f"arbor a0: wheel {gears[0]}", "drive a0 clockwise 1 turn per hour"]
    for i in range(1, 10):
        lines.append(f"arbor a{i}: pinion {gears[2 * i - 1]}, wheel {gears[2 * i]}")
        lines += [f"mesh a{i - 1}.wheel a{i}.pinion", f"hand h{i} on a{i}"]
    lines += ["escape a9.wheel", f"want {beats} beats per hour"]

    before = resource.getrusage(resource.RUSAGE_CHILDREN).ru_utime
    run = subprocess.run(
        [os.environ["PROGRAM"]], input="\n".join(lines), capture_output=True, text=True, check=True
    )
    seconds = resource.getrusage(resource.RUSAGE_CHILDREN).ru_utime - before
    print(f"{seconds:.1f} s")
    assert seconds < 10

    count, table, figures, _hands = run.stdout.split("\n\n")
    rows = table.splitlines()[1:]
    assert count == f"{len(rows)} sets of counts fit."
    assert figures == f"Beats per hour: {beats}"
    return rows


def counts(row):
    return [int(cell) for cell in row.split()]


# Few fit: two wheels have to make 3600.
rows = search(["1..1000", 1, "1..1000"] + [1] * 16, 2 * 3600)
assert [counts(row) for row in rows] == [[n, 3600 // n] for n in range(4, 901) if 3600 % n == 0]

# All fit: a ? follows one long range.
rows = search(["?", "1..1000000"] + [60, 8] * 8 + [30], 2 * 30 * 60**8)
assert len(rows) == 1_000_000
assert all(counts(row) == [n * 8**8, n] for n, row in enumerate(rows, 1))

# All fit, every gear is lost, and the ? comes first, so that the sets are found out of order.
pinions = ["6..10"] * 6 + ["7..8"] * 3
wheels = ["60..61"] * 3 + ["64..64"] * 6
gears = ["?"] + [gear for pair in zip(pinions, wheels) for gear in pair]
beats = 2 * (60 * 61) ** 3 * 64**6
rows = search(gears, beats)
assert len(rows) == 1_000_000
sample = [counts(row) for row in rows[::97]]
assert all(one < other for one, other in zip(sample, sample[1:]))
assert all(2 * math.prod(row[::2]) == beats * math.prod(row[1::2]) for row in sample)
