"""The direct methods as textbooks define them. Each yields the denominators for a Fraction."""
from fractions import Fraction
from math import ceil


def greedy(rest, step=1):
    """Takes the largest unused unit fraction that fits, among 1/1, 1/(1 + step) and so on."""
    least = 1
    while rest:
        d = max(least, ceil(1 / rest))
        d += (1 - d) % step
        yield d
        rest, least = rest - Fraction(1, d), d + step


def engel(rest):
    d = 1
    while rest:
        factor = ceil(1 / rest)
        d, rest = d * factor, rest * factor - 1
        yield d


def binary(rest):
    assert rest < 1, "only a fraction under 1 has a binary expansion"
    p, q = rest.as_integer_ratio()
    power = 1
    while power < q:
        power *= 2
    for number, below in zip(divmod(p * power, q), (power, q * power)):
        yield from (below >> bit for bit in range(number.bit_length()) if number >> bit & 1)


def golomb(rest):
    """This is Golomb's own form, by modular inverses, where the program descends a tree."""
    assert rest < 1, "only a fraction under 1 has a Golomb expansion"
    while rest:
        p, q = rest.as_integer_ratio()
        d = q * pow(p, -1, q)
        yield d
        rest -= Fraction(1, d)


def on_the_rest(method):
    """Takes 1/1, 1/2 and so on for as long as they fit, and applies the method to what's left."""

    def extended(rest):
        d = 1
        while rest >= Fraction(1, d):
            yield d
            rest, d = rest - Fraction(1, d), d + 1
        yield from method(rest)

    return extended


# What each name that can be printed means to a reader.
METHODS = {
    "greedy": greedy,
    "odd greedy": lambda rest: greedy(rest, step=2),
    "Engel": engel,
    "binary": binary,
    "Golomb": golomb,
    "Engel on the rest": on_the_rest(engel),
    "binary on the rest": on_the_rest(binary),
    "Golomb on the rest": on_the_rest(golomb),
}


def expand(name, target, max_terms, max_digits):
    """Returns the denominators in rising order, or None if the method has none within the limits."""
    if name == "odd greedy" and target.denominator % 2 == 0:
        return None
    denominators, digits = [], 0
    for d in METHODS[name](target):
        denominators.append(d)
        digits += len(str(d))
        if len(denominators) > max_terms or digits > max_digits:
            return None
    return tuple(sorted(denominators))
