#!/usr/bin/env python3
"""Reads what the built program prints, and checks every line of it with Python's own fractions."""
import os
import random
import re
import subprocess
import sys
from fractions import Fraction
from math import prod

if hasattr(sys, "set_int_max_str_digits"):
    sys.set_int_max_str_digits(0)

ENTRY = re.compile(
    r"(?P<rank>\d+)\. [\w, ]+: (?P<length>[\d,]+) terms?, largest denominator "
    r"(?P<largest>\d+|of [\d,]+ digits)(?: \[(?P<labels>.*)\])?\n"
    r" +(?P<target>\S+) = (?P<sum>.*)"
    r"(?:\n += \((?P<parts>.*)\)/(?P<common>\d+)\n += (?P<total>\d+)/(?P=common))?"
)


def exists(rest, length, least, most):
    """Whether `rest` is a sum of `length` distinct unit fractions, by trying them all."""
    p, q = rest.numerator, rest.denominator
    if length == 1:
        return p == 1 and least <= q <= most
    candidates = range(max(least, q // p + 1), min(most, length * q // p) + 1)
    return any(exists(rest - Fraction(1, d), length - 1, d + 1, most) for d in candidates)


def audit_entry(text, target, checks_labels):
    """Returns the entry's length and largest denominator."""
    entry = ENTRY.fullmatch(text)
    denominators = [int(term.removeprefix("1/")) for term in entry["sum"].split(" + ")]
    length, largest = len(denominators), max(denominators)

    assert sum(Fraction(1, d) for d in denominators) == target == Fraction(entry["target"])
    assert len(set(denominators)) == length
    assert entry["length"] == f"{length:,}"
    assert entry["largest"] in (str(largest), f"of {len(str(largest)):,} digits")

    if length > 1:
        common = int(entry["common"])
        parts = [int(part) for part in entry["parts"].split(" + ")]
        assert [Fraction(part, common) for part in parts] == [Fraction(1, d) for d in denominators]
        assert int(entry["total"]) == sum(parts)

    labels = entry["labels"] or ""
    if checks_labels and "shortest" in labels:
        assert not any(exists(target, n, 1, float("inf")) for n in range(1, length))
    if checks_labels and (gentlest := re.search(r"gentlest of up to (\d+)", labels)):
        assert not any(exists(target, n, 1, largest - 1) for n in range(1, int(gentlest[1]) + 1))
    return length, largest


def audit(fraction, *options, checks_labels=False):
    """Returns the output."""
    print(fraction[:60], *options)
    command = [os.environ["PROGRAM"], fraction, *options]
    run = subprocess.run(command, capture_output=True, text=True, timeout=120)
    entries = [text for text in run.stdout.split("\n\n") if text[0].isdigit()]
    assert run.returncode == (0 if entries else 1), run.stderr

    keys = [audit_entry(text, Fraction(fraction), checks_labels) for text in entries]
    if "denominator" in options:
        keys = [key[::-1] for key in keys]
    assert keys == sorted(keys)
    return run.stdout


rng = random.Random(1)

for q in range(2, 24):
    for p in range(1, q + 3):
        order = rng.choice(["length", "denominator"])
        output = audit(f"{p}/{q}", "--rank", order, "--extra-terms", "1", checks_labels=True)
        assert "shortest" in output and "stopped by its budget" not in output
        audit(f"{p}/{q}", "--budget", str(rng.randrange(3000)), checks_labels=True)

for digits in range(3, 40):
    q = rng.randrange(10 ** (digits - 1), 10**digits)
    audit(f"{rng.randrange(1, q)}/{q}", "--budget", "3000000", "--max-terms", "200")

# These are the first fractions that need 7 and 8 terms (OEIS A097048 and A097049).
assert "1 to 6 terms: ruled out\n  7 terms: found" in audit("732/733")
assert "1 to 7 terms: ruled out\n  8 terms: found" in audit("27538/27539", "--extra-terms", "0")

# One argument can have about 130,000 bytes on Linux.
assert "[shortest]" in audit("1/" + "7" * 130_000, "--max-digits", "0")
assert "while factoring" in audit(f"{rng.getrandbits(200_000)}/{rng.getrandbits(200_001)}")
assert "stopped by its budget" in audit("9" * 130_000, "--budget", "3000000")

# This denominator's square has 3^46 divisors.
primorial = prod(n for n in range(2, 200) if all(n % d for d in range(2, n)))
assert "stopped by its budget" in audit(f"{10**40 + 1}/{primorial}")
