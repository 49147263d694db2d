#!/usr/bin/env python3
"""Runs the built program with its limits raised. Each run gets several times what it needs."""
import os
import random
import re
import resource
import subprocess
import sys
from fractions import Fraction

if hasattr(sys, "set_int_max_str_digits"):
    sys.set_int_max_str_digits(0)


def run(arguments, seconds):
    """Returns the page. The limit is on processor time, so a busy machine doesn't matter."""
    print(arguments[:100], flush=True)
    result = subprocess.run(
        [os.environ["PROGRAM"], *arguments.split(), "--no-working"],
        capture_output=True,
        text=True,
        preexec_fn=lambda: resource.setrlimit(resource.RLIMIT_CPU, (seconds, seconds)),
    )
    assert result.returncode >= 0, f"it was killed, with a limit of {seconds} s"
    assert result.returncode == (0 if "\n1. " in result.stdout else 1), result.stderr
    return result.stdout


def terms_of(name, page):
    """Returns the length of the sum that has this name, after adding it up."""
    target, terms = re.search(rf"^\d\. {name}: .*\n +(\S+) = (.*)", page, re.M).groups()
    denominators = [int(term[2:]) for term in terms.split(" + ")]
    assert denominators == sorted(set(denominators))
    assert sum(Fraction(1, d) for d in denominators) == Fraction(target)
    return len(denominators)


def limits_reached(page):
    return re.findall(r"\(--max-(\w+)\)", page)


rng = random.Random(1)

page = run("1 --all 30 --parts 720 --show 3 --rank denominator --budget 1000000000000", seconds=30)
assert re.findall(r"^  \d.*: (.*)", page, re.M) == (
    "1 none 1 5 31 203 994 3,782 11,448 27,609 53,600 84,873 110,599 119,163 106,190 77,895 46,472"
    " 22,174 8,262 2,402 525 89 10 none"
).split()
assert page.endswith("  24 to 30 terms: none\n  Total: 676,328 (3 shown)\n")

page = run("8 --max-terms 20000 --max-digits 10000000", seconds=50)
assert terms_of("Golomb on the rest", page) == 18_280

# A few megabytes of sums should take a few seconds, whether the terms are many or long. Golomb's
# sum has as many terms as every second quotient of the continued fraction adds up to.
for count, size in (4, 50_000), (40, 2000), (400, 100):
    quotients = [rng.randint(size // 2, size) for _ in range(count)]
    value = Fraction(0)
    for quotient in reversed(quotients):
        value = 1 / (quotient + value)
    page = run(f"{value} --max-terms 100000 --max-digits 12000000 --budget 0", seconds=40)
    assert terms_of("Golomb", page) == sum(quotients[1::2])

page = run("20 --max-terms 200000 --max-digits 10000000 --budget 0", seconds=5)
assert page == """\
Expansions of 20/1, ranked by length

No expansion from:
  greedy: stopped after 200,000 terms (--max-terms)
  odd greedy: stopped after 200,000 terms (--max-terms)
  Engel on the rest: stopped after 200,000 terms (--max-terms)
  binary on the rest: stopped after 200,000 terms (--max-terms)
  Golomb on the rest: stopped after 200,000 terms (--max-terms)

Search:
  1 term: ruled out
  2 terms: stopped by its budget (--budget) while factoring the denominator, so not ruled out
"""

page = run("9 --max-terms 1000000 --max-digits 10000000", seconds=50)
assert limits_reached(page) == ["digits", "terms", "digits", "digits", "digits"]
assert "  odd greedy: stopped after 1,000,000 terms (--max-terms)\n" in page

# The time is in proportion to the limits for any value, whether its leading terms 1/1, 1/2 and so
# on end before a limit or run into it. Here 150,000 terms have 788,895 digits, or 844,445 if odd.
# The leading terms of a value below 12.4 are fewer than that, and long terms follow them.
for low, high in (11, 12), (12, 12.3), (13, 30), (10**50, 10**60):
    value = Fraction(rng.randrange(int(low * 1001), int(high * 1001)), 1001)
    for digits, odd, plain in (
        (788_894, "digits", "digits"),
        (844_444, "digits", "terms"),
        (844_445, "terms", "terms"),
    ):
        page = run(f"{value} --max-terms 150000 --max-digits {digits} --budget 0", seconds=20)
        plain = plain if low >= 13 else "digits"
        assert limits_reached(page) == [plain, odd, plain, plain, plain]
