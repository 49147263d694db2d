#!/usr/bin/env python3
"""Reads what the built program prints, and checks every line of it with Python's own fractions."""
import random
import re
import sys
from collections import namedtuple
from fractions import Fraction
from itertools import product
from math import inf, lcm, prod

sys.dont_write_bytecode = True
import program
import textbook

if hasattr(sys, "set_int_max_str_digits"):
    sys.set_int_max_str_digits(0)

ENTRY = re.compile(
    r"(?P<rank>\d+)\. (?P<sources>[\w, ]+): (?P<length>[\d,]+) terms?, largest denominator "
    r"(?P<largest>\d+|of [\d,]+ digits)(?: \[(?P<labels>.*)\])?\n"
    r" +(?P<target>\S+) = (?P<sum>.*)"
    r"(?:\n += \((?P<parts>.*)\)/(?P<common>\d+)\n += (?P<total>\d+)/(?P=common)"
    r"(?:\n += (?P<ending>\S+))?)?"
)
ROW = re.compile(r"  (?:(?P<first>[\d,]+) to )?(?P<last>[\d,]+) terms?: (?P<verdict>.*)")
STOP = r"stopped by its budget \(--budget\)"
FOUND = re.compile(rf"found one with largest denominator (?P<largest>.*?)(?P<stop>, then {STOP})?")
STOPPED = re.compile(rf"{STOP}( while factoring the denominator)?, so not ruled out")

Entry = namedtuple("Entry", "rank sources denominators length largest labels")


def brief(number):
    digits = str(number)
    return digits if len(digits) <= 15 else f"of {len(digits):,} digits"


def exists(rest, length, least, most):
    """Whether `rest` is a sum of `length` distinct unit fractions, by trying them all."""
    p, q = rest.numerator, rest.denominator
    if length == 1:
        return p == 1 and least <= q <= most
    candidates = range(max(least, q // p + 1), min(most, length * q // p) + 1)
    return any(exists(rest - Fraction(1, d), length - 1, d + 1, most) for d in candidates)


def audit_entry(text, target, checks_labels):
    """Returns the Entry that the text describes."""
    entry = ENTRY.fullmatch(text)
    denominators = [int(term.removeprefix("1/")) for term in entry["sum"].split(" + ")]
    length, largest = len(denominators), max(denominators)

    assert sum(Fraction(1, d) for d in denominators) == target == Fraction(entry["target"])
    assert len(set(denominators)) == length
    assert entry["length"] == f"{length:,}"
    assert entry["largest"] == brief(largest)

    if length > 1:
        common = int(entry["common"])
        parts = [int(part) for part in entry["parts"].split(" + ")]
        assert [Fraction(part, common) for part in parts] == [Fraction(1, d) for d in denominators]
        assert int(entry["total"]) == sum(parts)
        assert common == lcm(*denominators)
        is_finished = f"{entry['total']}/{entry['common']}" == entry["target"]
        assert entry["ending"] == (None if is_finished else entry["target"])
        assert len({line.index("=") for line in text.splitlines()[1:]}) == 1

    labels = entry["labels"] or ""
    if checks_labels and "shortest" in labels:
        assert not any(exists(target, n, 1, inf) for n in range(1, length))
    if checks_labels and (gentlest := re.search(r"gentlest of up to (\d+)", labels)):
        assert not any(exists(target, n, 1, largest - 1) for n in range(1, int(gentlest[1]) + 1))
    sources = entry["sources"].split(", ")
    return Entry(int(entry["rank"]), sources, tuple(denominators), length, largest, labels)


def audit_summary(lines, entries, target, checks_labels):
    """Checks the summary against the listed expansions, and their labels against the summary."""
    finds = {entry.length: entry.largest for entry in entries if "search" in entry.sources}
    tried = finished = ruled_out = 0
    gentlest = inf
    for line in lines:
        row = ROW.fullmatch(line)
        first, last = (int(n.replace(",", "")) for n in (row["first"] or row["last"], row["last"]))
        assert tried + 1 == first <= last
        tried = last

        if found := FOUND.fullmatch(row["verdict"]):
            assert first == last and finds[last] < gentlest
            gentlest = finds.pop(last)
            assert found["largest"] == brief(gentlest)
            if found["stop"]:
                continue
        elif STOPPED.fullmatch(row["verdict"]):
            continue
        else:
            assert row["verdict"] == ("ruled out" if gentlest == inf else "nothing gentler")

        # These lengths were finished, so they have nothing gentler than the finds so far.
        assert not any(first <= e.length <= last and e.largest < gentlest for e in entries)
        if checks_labels:
            assert not any(exists(target, n, 1, gentlest - 1) for n in range(first, last + 1))
        if first == finished + 1:
            finished = last
        if first == ruled_out + 1 and row["verdict"] == "ruled out":
            ruled_out = last

    assert not finds
    for entry in entries:
        labels = ["shortest"] if entry.length <= ruled_out + 1 else []
        most = min([finished] + [e.length - 1 for e in entries if e.largest < entry.largest])
        if most >= max(entry.length, 2):
            labels.append(f"gentlest of up to {most:,} terms")
        assert entry.labels == ", ".join(labels)


def audit(fraction, *options, checks_labels=False):
    """Returns the output."""
    run = program.run(fraction, *options)
    listing, summary = run.stdout.split("\n\nSearch:\n")
    target = Fraction(fraction)
    texts = [text for text in listing.split("\n\n") if text[0].isdigit()]
    entries = [audit_entry(text, target, checks_labels) for text in texts]
    assert run.returncode == (0 if entries else 1), run.stderr

    keys = [(entry.length, entry.largest) for entry in entries]
    if "denominator" in options:
        keys = [key[::-1] for key in keys]
    assert keys == sorted(keys)
    assert [entry.rank for entry in entries] == list(range(1, len(entries) + 1))
    assert len({entry.denominators for entry in entries}) == len(entries)

    # Each printed name has the expansion that it stands for, just when that's within the limits.
    named = [name for entry in entries for name in entry.sources if name != "search"]
    refused = re.findall(r"^  (.*?): ", listing.partition("No expansion from:")[2], re.M)
    given = {name: entry.denominators for entry in entries for name in entry.sources}
    values = dict(zip(options[::2], options[1::2]))
    limits = int(values.get("--max-terms", 100)), int(values.get("--max-digits", 10_000))
    for name in named + refused:
        assert given.get(name) == textbook.expand(name, target, *limits), name

    # Each method either gives an expansion or says why it didn't.
    suffix = " on the rest" if target >= 1 else ""
    methods = ["greedy", "odd greedy"] + [name + suffix for name in ("Engel", "binary", "Golomb")]
    assert sorted(named + refused) == sorted(methods)

    audit_summary(summary.splitlines(), entries, target, checks_labels)
    return run.stdout


rng = random.Random(1)

for q in range(2, 24):
    for p in range(1, q + 3):
        order = rng.choice(["length", "denominator"])
        output = audit(f"{p}/{q}", "--rank", order, "--extra-terms", "1", checks_labels=True)
        assert "shortest" in output and "stopped by its budget" not in output
        audit(f"{p}/{q}", "--budget", str(rng.randrange(3000)), checks_labels=True)

# These budgets stop the search at each of its stages, and the plain search can still follow it.
for _ in range(300):
    q = rng.randrange(24, 100)
    budget = rng.randrange(2 ** rng.randrange(4, 14))
    fraction = f"{rng.randrange(q // 8, q)}/{q}"
    audit(fraction, "--budget", str(budget), "--extra-terms", "1", checks_labels=True)

for digits in range(3, 40):
    q = rng.randrange(10 ** (digits - 1), 10**digits)
    audit(f"{rng.randrange(1, q)}/{q}", "--budget", "3000000", "--max-terms", "200")

# These limits stop each direct method about as often as not.
for _ in range(300):
    q = rng.randrange(1, 2 ** rng.randrange(1, 20))
    limits = "--max-terms", str(rng.randrange(16)), "--max-digits", str(rng.randrange(60))
    audit(f"{rng.randrange(1, 2 * q)}/{q}", "--budget", "0", *limits)

# These are at and around 1/1 + ... + 1/n, where one more leading term starts to fit, and likewise
# for odd terms. The second run stops the methods among those terms.
for step, n in product((1, 2), range(1, 13)):
    leading = sum(Fraction(1, 1 + step * at) for at in range(n))
    for gap in Fraction(1, rng.randrange(2, 1000)), Fraction(1, 2**64), Fraction(1, 10**40):
        for value in leading - gap, leading, leading + gap:
            scale = rng.randrange(1, 10)
            fraction = f"{value.numerator * scale}/{value.denominator * scale}"
            audit(fraction, "--budget", "0")
            audit(fraction, "--budget", "0", "--max-terms", str(rng.randrange(n)))

# These are the first fractions that need 7 and 8 terms (OEIS A097048 and A097049).
assert "1 to 6 terms: ruled out\n  7 terms: found" in audit("732/733")
assert "1 to 7 terms: ruled out\n  8 terms: found" in audit("27538/27539", "--extra-terms", "0")

# One argument can have about 130,000 bytes on Linux.
assert "[shortest]" in audit("1/" + "7" * 130_000, "--max-digits", "0")
assert "while factoring" in audit(f"{rng.getrandbits(200_000)}/{rng.getrandbits(200_001)}")
assert "stopped by its budget" in audit("9" * 130_000, "--budget", "3000000")

# This denominator's square has 3^46 divisors.
primorial = prod(n for n in range(2, 200) if all(n % d for d in range(2, n)))
assert "stopped by its budget" in audit(f"{10**40 + 1}/{primorial}")

# With 78 primes, even the solver's blocks of divisors are too many to count in a word.
primorial = prod(n for n in range(2, 400) if all(n % d for d in range(2, n)))
assert "stopped by its budget" in audit(f"3001/{primorial}", "--budget", "30000000")
