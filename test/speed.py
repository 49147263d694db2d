#!/usr/bin/env python3
"""Runs the built program with its limits raised. Each run gets several times what it needs."""
import random
import re
import sys
from fractions import Fraction

sys.dont_write_bytecode = True
from program import limits_reached, sums_page

rng = random.Random(1)

bar = "1 --all 30 --parts 720 --show 3 --rank denominator"
page = sums_page(f"{bar} --budget 1000000000000", seconds=60)
assert re.findall(r"^  \d.*: (.*)", page, re.M) == (
    "1 none 1 5 31 203 994 3,782 11,448 27,609 53,600 84,873 110,599 119,163 106,190 77,895 46,472"
    " 22,174 8,262 2,402 525 89 10 none"
).split()
assert page.endswith("  24 to 30 terms: none\n  Total: 676,328 (3 shown)\n")

page = sums_page("20 --max-terms 200000 --max-digits 10000000 --budget 0", seconds=5)
assert page == """\
Expansions of 20/1, ranked by length

No expansion from:
  greedy: stopped after 200,000 terms (--max-terms)
  odd greedy: stopped after 200,000 terms (--max-terms)
  Engel on the rest: stopped after 200,000 terms (--max-terms)
  binary on the rest: stopped after 200,000 terms (--max-terms)
  Golomb on the rest: stopped after 200,000 terms (--max-terms)

Search:
  1 term: ruled out
  2 terms: stopped by its budget (--budget) while factoring the denominator, so not ruled out
"""

# The time is in proportion to the limits for any value, whether its leading terms 1/1, 1/2 and so
# on end before a limit or run into it. Here 150,000 terms have 788,895 digits, or 844,445 if odd.
# The leading terms of a value below 12.4 are fewer than that, and long terms follow them.
for low, high in (11, 12), (12, 12.3), (13, 30), (10**50, 10**60):
    value = Fraction(rng.randrange(int(low * 1001), int(high * 1001)), 1001)
    for digits, odd, plain in (
        (788_894, "digits", "digits"),
        (844_444, "digits", "terms"),
        (844_445, "terms", "terms"),
    ):
        page = sums_page(f"{value} --max-terms 150000 --max-digits {digits} --budget 0", seconds=20)
        plain = plain if low >= 13 else "digits"
        assert limits_reached(page) == [plain, odd, plain, plain, plain]
