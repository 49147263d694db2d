# Notes

## Rules that must always hold

1. Every expansion that's printed, on standard error too, adds up exactly to the fraction that I
   typed.
2. No denominator appears twice in an expansion.
3. The working is right: each term is rewritten exactly over the common denominator.
4. An expansion is called shortest only if every shorter length was ruled out, and gentlest only if
   nothing gentler exists among the lengths that the label names.
5. A search or a method that was stopped by its limit says so, and what it skipped is never reported
   as ruled out.
6. The expansions are listed in the order that I asked for.
7. A sum that's listed under a method's plain name is that method's textbook expansion of the whole
   fraction that I typed.
8. A sum that's listed as a method "on the rest" is 1/1, 1/2 and so on for as long as they fit,
   followed by that method's textbook expansion of whatever is left.
9. Every sum in a key adds up exactly to my fraction, repeats no denominator, meets my restrictions,
   and appears once.
10. A length in a key that doesn't say it was stopped has its true count, with no answer missed. If
    any length was stopped, the total says "at least".
11. Unless the budget stopped it, the key shows exactly the first K of all the right answers, in the
    order that I asked for.
12. The label "shortest" changes nothing else in a key: not its sums, order, counts or exit code, and
    the budget still bounds its time.
13. `--rank`, `--show` and `--no-working` never change whether an answer in a key has the label.

## Other rules

- The fraction is `p/q` or a whole number, in decimal digits. Zero, signs, decimals and mixed numbers
  are refused.
- A fraction of 1 or more is accepted, and 1/1 counts as a unit fraction.
- "Gentler" means a smaller largest denominator.
- The default limits needn't always leave an expansion. They bind every direct method alike, and the
  output names the limit to raise.
- The comparison's search doesn't split a unit fraction, since no split is shorter or gentler. A key
  does.
- The sums show the fraction unreduced, with a whole number as n/1, but every method works on its
  lowest terms.
- The working is over the least common denominator of the terms, and is left out for a single term.
  It always ends with the fraction as it's written on the sum's left.
- An expansion that several methods give is listed once, under all their names.
- Greedy and odd greedy take the largest unit fraction that fits and isn't used yet, so greedy gives
  2 = 1/1 + 1/2 + 1/3 + 1/6.
- Odd greedy applies only if the denominator is odd in lowest terms.
- The search lists one expansion for a length, and only if it's gentler than its shorter finds.
- The budget counts steps and not time, so the same command always prints the same thing.
- Factoring the denominator may use the whole budget. In the comparison, one length may use only a
  third, and after a stopped length the search goes on to longer ones, while any budget is left.
- A key's lengths share the whole budget, shortest first, so once one is stopped, so is every longer
  one. A single term needs no budget.
- `--show`, `--rank` and `--no-working` never change a key's counts, even when it's stopped.
- A key labels each answer that has the fewest terms of all that it counts, shown or not, unless
  rule 4 forbids it. "Shortest" means the same as in the comparison: no sum at all is shorter.
- A stopped key can have the label too, even in the length that was stopped.
- A key with restrictions runs the comparison's search on the lengths below its fewest terms. That
  has a `--budget` of its own, so it can't change the counts. If it's stopped without finding a
  shorter sum, there's no label, and a line on standard error says why.
- If that search finds a shorter sum, even if it's then stopped, the key has no label of any kind,
  and one line on standard error gives that sum, with no working.
- A key's title writes D and P without commas, like every other denominator.
- A heading or the search's summary gives just the size of a denominator of over 15 digits. The sums
  always have every digit.
