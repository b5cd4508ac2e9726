#!/usr/bin/env python3
# Runs trains far larger than any clock, and compares the results with Python's exact fractions.
import os
import subprocess
import sys
from fractions import Fraction

if hasattr(sys, "set_int_max_str_digits"):
    sys.set_int_max_str_digits(0)


def check_chain(length, pinion, wheel):
    """Loses the first wheel of a chain of like arbors, and expects to get its count back."""
    speed = Fraction(wheel, pinion) ** length
    beats = 2 * wheel * speed
    lines = ["arbor a0: wheel ?", "drive a0 clockwise 1 turn per hour"]
    for i in range(1, length + 1):
        lines += [f"arbor a{i}: pinion {pinion}, wheel {wheel}", f"mesh a{i - 1}.wheel a{i}.pinion"]
    lines += [f"escape a{length}.wheel", f"hand last on a{length}", f"want {beats} beats per hour"]

    run = subprocess.run(
        [os.environ["PROGRAM"]], input="\n".join(lines), capture_output=True, text=True, check=True
    )
    output = run.stdout.splitlines()
    assert output[0] == f"Solved: a0.wheel needs {wheel} teeth."
    assert output[2].split()[3] == str(beats)
    direction = "anticlockwise" if length % 2 else "clockwise"
    assert output[5].split()[:3] == ["last", direction, str(speed)]


check_chain(100_000, 12, 12)  # many arbors
check_chain(3_001, 7, 61)  # nothing cancels, so the rates have thousands of digits
check_chain(3, 7**6_000, 10**6_000 + 1)  # huge counts
