#!/usr/bin/env python3
"""Compares the built program's answer keys with pages that are made here, by plain searches."""
import random
import re
import sys
from collections import Counter, defaultdict
from fractions import Fraction
from math import lcm, prod

sys.dont_write_bytecode = True
import program

if hasattr(sys, "set_int_max_str_digits"):
    sys.set_int_max_str_digits(0)

BILLION = 10**9
STOP = "stopped by its budget (--budget) after finding"
NO_LABEL = (
    "unitsum: no answer is labelled shortest, as the search for a shorter sum was stopped by its"
    " budget (--budget)\n"
)
FORBIDDEN = "unitsum: no answer is labelled shortest, as your restrictions forbid a shorter sum: "


def sums_in_order(rest, max_terms, least=1):
    """Yields each sum of up to `max_terms` distinct unit fractions that makes `rest`."""
    if rest.numerator == 1 and rest.denominator >= least:
        yield (rest.denominator,)
    if max_terms > 1:
        for d in range(max(least, 1 // rest + 1), max_terms // rest + 1):
            for others in sums_in_order(rest - Fraction(1, d), max_terms - 1, d + 1):
                yield (d, *others)


def sums_among(target, allowed):
    """Returns each subset of the denominators that makes the target, by joining two halves."""
    common = lcm(target.denominator, *allowed)

    def subsets(denominators):
        found = [(0, ())]
        for d in denominators:
            found += [(total + common // d, (*chosen, d)) for total, chosen in found]
        return found

    by_total = defaultdict(list)
    for total, chosen in subsets(allowed[len(allowed) // 2 :]):
        by_total[total].append(chosen)
    goal = int(target * common)
    firsts = subsets(allowed[: len(allowed) // 2])
    return [first + second for total, first in firsts for second in by_total[goal - total]]


def answers(fraction, all, max_denominator=None, parts=None, **_):
    if not max_denominator and not parts:
        return list(sums_in_order(Fraction(fraction), all))
    allowed = [d for d in range(1, (max_denominator or parts) + 1) if (parts or d) % d == 0]
    return [found for found in sums_among(Fraction(fraction), allowed) if len(found) <= all]


def terms(first, last):
    start = "" if first == last else f"{first:,} to "
    return f"{start}{last:,} term{'s' * (last > 1)}"


def entry(number, written, found, shortest):
    text = f"{number}. {terms(len(found), len(found))}, largest denominator {found[-1]}"
    text += " [shortest]\n" if len(found) == shortest else "\n"
    steps = [" + ".join(f"1/{d}" for d in found)]
    if len(found) > 1:
        common = lcm(*found)
        steps.append(f"({' + '.join(str(common // d) for d in found)})/{common}")
        steps.append(f"{sum(common // d for d in found)}/{common}")
        if steps[-1] != written:
            steps.append(written)
    return f"{text}   {written} = " + f"\n   {' ' * len(written)} = ".join(steps)


def page(sums, finished, shortest, fraction, all, max_denominator=None, parts=None,
         rank="length", show=100):
    """The page for these sums, if the lengths above `finished` were stopped."""
    lowest = "{}/{}".format(*Fraction(fraction).as_integer_ratio())
    title = f"Answer key for {fraction}{f' = {lowest}' * (lowest != fraction)}"
    title += f": up to {terms(all, all)}"
    title += f", denominators up to {max_denominator}" if max_denominator else ""
    title += f", denominators dividing {parts}" if parts else ""
    title += ", ranked by " + ("length" if rank == "length" else "largest denominator")

    by_length = sorted(sums, key=lambda found: (len(found), found[-1], found))
    shown = (by_length if rank == "length" else sorted(by_length, key=max))[:show]
    entries = [entry(at + 1, fraction, found, shortest) for at, found in enumerate(shown)]

    counts = Counter(map(len, sums))
    ends = sorted({0, finished, all, *counts, *(length - 1 for length in counts)})
    rows = "Count:\n"
    for before, last in zip(ends, ends[1:]):
        count = f"{counts[last]:,}"
        verdict = f"{STOP} {count}" if last > finished else count if counts[last] else "none"
        rows += f"  {terms(before + 1, last)}: {verdict}\n"
    rows += f"  Total: {'at least ' * (finished < all)}{len(sums):,}"
    rows += f" ({len(shown):,} shown)\n" if len(shown) < len(sums) else "\n"
    return "\n\n".join([title, *entries, rows])


def run(fraction, **options):
    words = [f"--{name.replace('_', '-')}={value}" for name, value in options.items()]
    return program.run(fraction, *words)


def labelled(sums, fraction, budget, max_denominator=None, parts=None, **_):
    """Returns the length that gets the label, if any, and what standard error should say."""
    if not sums:
        return None, "unitsum: no expansion within the limits\n"
    fewest = min(map(len, sums))
    if not max_denominator and not parts:
        return fewest, ""

    # A plain search can't rule out many terms, so ask the comparison, which audit.py checks.
    summary = run(fraction, budget=budget, extra_terms=0, max_terms=0).stdout.split("Search:")[1]
    rows = re.findall(r"^  (\d+).*?: (.*)", summary, re.M)
    shorter = [verdict for first, verdict in rows if int(first) < fewest]
    is_beaten = any(verdict.startswith("found") for verdict in shorter)
    if not is_beaten and set(shorter) - {"ruled out"}:
        return None, NO_LABEL
    if 2 <= fewest <= 4:
        assert is_beaten == any(sums_in_order(Fraction(fraction), fewest - 1))
    return (None, FORBIDDEN) if is_beaten else (fewest, "")


def audit_message(stderr, message, sums, fraction):
    """Any true sum may follow FORBIDDEN, if it's shorter than all of the key's."""
    if message == FORBIDDEN:
        named = sorted({int(d) for d in re.findall(r"[=+] 1/(\d+)", stderr)})
        assert sum(Fraction(1, d) for d in named) == Fraction(fraction), stderr
        assert len(named) < min(map(len, sums))
        message += f"{fraction} = {' + '.join(f'1/{d}' for d in named)}\n"
    assert stderr == message


def audit(fraction, budget=300_000_000, **options):
    """The key and its search for a shorter sum have to finish, and give the right page."""
    sums, result = answers(fraction, **options), run(fraction, budget=budget, **options)
    shortest, message = labelled(sums, fraction, budget, **options)
    assert result.stdout == page(sums, options["all"], shortest, fraction, **options)
    assert message != NO_LABEL
    audit_message(result.stderr, message, sums, fraction)
    assert result.returncode == (0 if sums else 1), result.stderr


def audit_stop(fraction, budget, **options):
    """Wherever the key says that it stopped, the rest has to be true. Returns whether it did."""
    output = run(fraction, budget=budget, **{**options, "show": BILLION}).stdout
    lines = re.findall(r"^   \d\S* = (.*)", output, re.M)
    found = {tuple(int(term[2:]) for term in line.split(" + ")) for line in lines}
    stop = re.search(r"^  (\d+).*: stopped", output, re.M)
    finished = int(stop[1]) - 1 if stop else options["all"]

    right = set(answers(fraction, **options))
    assert found <= right and all(len(missed) > finished for missed in right - found)
    result = run(fraction, budget=budget, **options)
    shortest, message = labelled(found, fraction, budget, **options)
    assert result.stdout == page(found, finished, shortest, fraction, **options)
    audit_message(result.stderr, message, found, fraction)
    assert result.returncode == (0 if found else 1), result.stderr
    return bool(stop)


def written(value, scale=1):
    return f"{value.numerator * scale}/{value.denominator * scale}"


def planted(allowed):
    return sum(Fraction(1, d) for d in rng.sample(allowed, rng.randint(1, len(allowed))))


def any_view():
    return {"rank": rng.choice(["length", "denominator"]), "show": rng.choice([0, 1, 7, BILLION])}


rng = random.Random(1)

for q in range(1, 13):
    for p in range(1, 2 * q + 2):
        audit(f"{p}/{q}", all=rng.randint(1, 4 if q < 5 else 3), **any_view())
audit("1/1", all=5)
audit("1/55440", all=2, show=1000)

# The shorter sum on standard error mustn't be cut short, as a log would cut it.
audit(written(Fraction(11, 20), 10**5000), all=6, max_denominator=12)

# These have to finish on the default budget, so they're given a small part of it.
for squares in range(1, 362):
    audit(f"{squares}/120", 10_000_000, all=BILLION, parts=120, **any_view())
for _ in range(200):
    simple = Fraction(rng.randint(1, 4 * 360), 360)
    for value in planted(range(1, 25)), simple:
        audit(written(value), 10_000_000, all=BILLION, max_denominator=24, **any_view())

stops = 0
for _ in range(400):
    most, parts = rng.randint(1, 40), rng.choice([36, 49, 210, 360, 1001, 2520, BILLION])
    value = planted([d for d in range(1, most + 1) if parts % d == 0])
    options = {"all": rng.randint(1, 14), "max_denominator": most, "parts": parts, **any_view()}
    budget = rng.randrange(2 ** rng.randint(4, 18))
    stops += audit_stop(written(value, rng.randint(1, 3)), budget, **options)
assert 100 < stops < 300
for budget in range(0, 6000, 250):
    assert audit_stop("1/1", budget, all=5, **any_view())

# Some of these budgets stop the key, some its search for a shorter sum, and some both.
for budget in range(0, 6000, 200):
    audit_stop("16/17", budget, all=6, parts=204, **any_view())
    audit_stop("29/10", budget, all=12, parts=120, **any_view())

# One argument can have about 130,000 bytes on Linux.
primorial = prod(n for n in range(2, 400) if all(n % d for d in range(2, n)))
for huge in "9" * 130_000, "2/" + "7" * 130_000, f"{3**130_000 + 1}/{3**130_000}", f"1/{primorial}":
    for restriction in {"max_denominator": 24}, {"parts": 120}:
        output = run(huge, all=BILLION, **restriction).stdout
        assert output.endswith("Count:\n  1 to 1,000,000,000 terms: none\n  Total: 0\n")
    assert "\n  Total: " in run(huge, all=BILLION).stdout

# These would never end, each in a different part of the search.
for endless in "1", "5", "100000000", f"1/{2**61 - 1}":
    assert "\n  Total: at least " in run(endless, all=BILLION, budget=30_000_000).stdout
