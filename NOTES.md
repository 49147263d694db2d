# Notes

## Open questions

- **May the fraction be 1 or more?** The spec speaks of shares, but sets no limit. Any fraction above
  zero is accepted, and 1/1 counts as a unit fraction, so the shortest expansion of 3/2 is 1/1 + 1/2.
- **What is "gentler"?** It's taken to mean a smaller largest denominator, since that is the spec's
  other ranking.
- **Should Engel, binary and Golomb apply to a fraction of 1 or more?** They first take 1/1, 1/2 and
  so on while those fit, and the result still has their name. So 17/10 = 1/1 + 1/2 + 1/5 is listed
  as Engel, though a textbook's Engel expansion is 1/1 + 1/2 + 1/6 + 1/30. They could refuse such
  fractions instead, or be given another name there.
- **Must the default limits always leave an expansion?** They leave none for 5, or for most
  fractions of over 30 digits, and the command says which limit to raise. The binary method grows
  slowly, so it could be let off the limits for a fraction under 1.
- **Should a unit fraction be split?** 1/2 = 1/3 + 1/6 is a common exercise, but it's neither
  shorter nor gentler than 1/2, so the search doesn't look for it.

## Rules that must always hold

1. Every expansion adds up exactly to the fraction that I typed.
2. No denominator appears twice in an expansion.
3. The working is right: each term is rewritten exactly over the common denominator.
4. An expansion is called shortest only if every shorter length was ruled out, and gentlest only if
   nothing gentler exists among the lengths that the label names.
5. A search or a method that was stopped by its limit says so, and what it skipped is never reported
   as ruled out.
6. The expansions are listed in the order that I asked for.

## Other rules

- The fraction is `p/q` or a whole number, in decimal digits. Zero, signs, decimals and mixed numbers
  are refused.
- The sums show the fraction unreduced, with a whole number as n/1, but every method works on its
  lowest terms.
- The working is over the least common denominator of the terms, and is left out for a single term.
- An expansion that several methods give is listed once, under all their names.
- Odd greedy applies only if the denominator is odd in lowest terms.
- The search lists one expansion for a length, and only if it's gentler than its shorter finds.
- The budget counts steps and not time, so the same command always prints the same thing.
- Factoring the denominator may use the whole budget, but one length may use only a third. After a
  stopped length the search goes on to longer ones, while any budget is left.
- A heading or the search's summary gives just the size of a denominator of over 15 digits. The sums
  always have every digit.
