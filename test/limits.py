#!/usr/bin/env python3
# Checks the limits in very long refusals against Python's exact fractions. The rates wanted are
# written as mixed numbers.
import os
import subprocess
import sys
from fractions import Fraction

if hasattr(sys, "set_int_max_str_digits"):
    sys.set_int_max_str_digits(0)


def check_chain(length, pinion, wheel, step):
    """Loses every gear of a chain, and wants each `step`th arbor to turn a little too fast."""
    lines = ["arbor a0: wheel 1..100", "escape a0.wheel", "drive a0 clockwise 1 turn per hour"]
    endings = []
    for i in range(1, length + 1):
        lines.append(f"arbor a{i}: pinion {pinion}..{pinion}, wheel {wheel}..{wheel}")
        lines.append(f"mesh a{i - 1}.wheel a{i}.pinion")
        if i % step == 0:
            most = Fraction(100, wheel) * Fraction(wheel, pinion) ** i
            lines += [f"hand h{i} on a{i}", f"want h{i} hand {most // 1 + 1} 1/{wheel} turns per hour"]
            endings.append(f"the h{i} hand's rate, but the ranges allow no more than {most}")

    run = subprocess.run([os.environ["PROGRAM"]], input="\n".join(lines), capture_output=True, text=True)
    assert (run.returncode, run.stdout) == (1, "")
    assert [clause.split(" for ")[1] for clause in run.stderr.rstrip("\n").split("; ")] == endings


check_chain(500, 7, 61, 1)  # many clauses
check_chain(3_000, 7, 61, 1_000)  # thousands of gears in a clause
check_chain(3, 7**6_000, 10**6_000 + 1, 1)  # huge counts
