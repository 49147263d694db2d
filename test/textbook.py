"""The direct methods as textbooks define them. Each yields the denominators for a Fraction."""
from fractions import Fraction
from math import ceil


def greedy(rest, step=1):
    """Takes the largest unused unit fraction that fits, among 1/1, 1/(1 + step) and so on."""
    least = 1
    while rest:
        d = max(least, ceil(1 / rest))
        d += (1 - d) % step
        yield d
        rest, least = rest - Fraction(1, d), d + step


def engel(rest):
    d = 1
    while rest:
        factor = ceil(1 / rest)
        d, rest = d * factor, rest * factor - 1
        yield d


def binary(rest):
    p, q = rest.as_integer_ratio()
    power = 1
    while power < q:
        power *= 2
    for number, below in zip(divmod(p * power, q), (power, q * power)):
        yield from (below >> bit for bit in range(number.bit_length()) if number >> bit & 1)


def golomb(rest):
    """This is Golomb's own form, by modular inverses, where the program descends a tree."""
    while rest:
        p, q = rest.as_integer_ratio()
        d = q * pow(p, -1, q)
        yield d
        rest -= Fraction(1, d)


def for_any_size(method):
    """From a fraction of 1 or more, first takes 1/1, 1/2 and so on while they fit."""

    def extended(rest):
        d = 1
        while rest >= Fraction(1, d):
            yield d
            rest, d = rest - Fraction(1, d), d + 1
        yield from method(rest)

    return extended


METHODS = {
    "greedy": greedy,
    "odd greedy": lambda rest: greedy(rest, step=2),
    "Engel": for_any_size(engel),
    "binary": for_any_size(binary),
    "Golomb": for_any_size(golomb),
}


def expand(name, target, max_terms, max_digits):
    """Returns the denominators in rising order, or None if the method has none within the limits."""
    if name == "odd greedy" and target.denominator % 2 == 0:
        return None
    denominators, digits = [], 0
    for d in METHODS[name](target):
        denominators.append(d)
        digits += len(str(d))
        if len(denominators) > max_terms or digits > max_digits:
            return None
    return tuple(sorted(denominators))
