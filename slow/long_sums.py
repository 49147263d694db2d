#!/usr/bin/env python3
"""Times pages of ten million digits. That takes two minutes on the gate's slower build, so the gate
doesn't run it. Run it as `PROGRAM=./unitsum slow/long_sums.py`."""
import random
import re
import sys
from fractions import Fraction
from pathlib import Path

sys.dont_write_bytecode = True
sys.path.append(str(Path(__file__).resolve().parent.parent / "test"))
from program import limits_reached, sums_page


def terms_of(name, page):
    """Returns the length of the sum that has this name, after adding it up."""
    target, terms = re.search(rf"^\d\. {name}: .*\n +(\S+) = (.*)", page, re.M).groups()
    denominators = [int(term[2:]) for term in terms.split(" + ")]
    assert denominators == sorted(set(denominators))
    assert sum(Fraction(1, d) for d in denominators) == Fraction(target)
    return len(denominators)


rng = random.Random(1)

page = sums_page("8 --max-terms 20000 --max-digits 10000000", seconds=50)
assert terms_of("Golomb on the rest", page) == 18_280
page = sums_page("15/2 --max-terms 20000 --max-digits 10000000", seconds=30)
assert terms_of("Golomb on the rest", page) == 8253

# A few megabytes of sums should take a few seconds, whether the terms are many or long. Golomb's
# sum has as many terms as every second quotient of the continued fraction adds up to.
for count, size in (4, 50_000), (40, 2000), (400, 100):
    quotients = [rng.randint(size // 2, size) for _ in range(count)]
    value = Fraction(0)
    for quotient in reversed(quotients):
        value = 1 / (quotient + value)
    page = sums_page(f"{value} --max-terms 100000 --max-digits 12000000 --budget 0", seconds=40)
    assert terms_of("Golomb", page) == sum(quotients[1::2])

page = sums_page("9 --max-terms 1000000 --max-digits 10000000", seconds=50)
assert limits_reached(page) == ["digits", "terms", "digits", "digits", "digits"]
assert "  odd greedy: stopped after 1,000,000 terms (--max-terms)\n" in page
