#!/usr/bin/env python3
# Checks very many daily rates, and very long ones, against Python's exact fractions.
import os
import re
import subprocess
import sys
from fractions import Fraction

if hasattr(sys, "set_int_max_str_digits"):
    sys.set_int_max_str_digits(0)


def check_hands(speed, all_wanted):
    """Puts a hand on one arbor for each rate wanted. None of them may be its speed."""
    lines = ["arbor a: wheel 30", "escape a.wheel", f"drive a clockwise {speed} turns per hour"]
    for i, wanted in enumerate(all_wanted):
        lines += [f"hand h{i} on a", f"want h{i} hand {wanted} turns per hour"]

    run = subprocess.run(
        [os.environ["PROGRAM"]], input="\n".join(lines), capture_output=True, text=True, check=True
    )
    output = run.stdout.split("\n\n")[0].splitlines()
    assert len(output) == 2 * len(all_wanted)
    for i, wanted in enumerate(all_wanted):
        gain = 86400 * (speed / wanted - 1)
        verb = "gains" if gain > 0 else "loses"
        noun = "second" if abs(gain) == 1 else "seconds"
        line = re.fullmatch(r"The (\w+) hand (\w+) (.+) (\w+) a day\.", output[2 * i + 1])
        assert line.group(1, 2, 4) == (f"h{i}", verb, noun)
        check_number(line[3], abs(gain))


def check_number(text, number):
    top, bottom = number.numerator, number.denominator
    if pow(10, bottom.bit_length(), bottom) == 0:
        assert re.fullmatch(r"(0|[1-9]\d*)(\.\d*[1-9])?", text) and Fraction(text) == number
    elif top < bottom:
        assert text == str(number)
    else:
        assert text == f"{number} ({top // bottom} {top % bottom}/{bottom})"


check_hands(Fraction(100_001, 2), range(1, 100_001))  # many hands
check_hands(Fraction(61, 7) ** 6_000, [1, 7**6_000])  # fractions with thousands of digits
check_hands(Fraction(1), [2**30_000, 5**30_000, 3 * 10**30_000, 7 * 10**30_000])  # long decimals
