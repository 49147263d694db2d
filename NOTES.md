# Notes

## Open questions

- **May the fraction be 1 or more?** The spec speaks of shares, but sets no limit. Any fraction above
  zero is accepted, and 1/1 counts as a unit fraction, so the shortest expansion of 3/2 is 1/1 + 1/2.
- **What is "gentler"?** It's taken to mean a smaller largest denominator, since that is the spec's
  other ranking.

## Rules that must always hold

1. Every expansion adds up exactly to the fraction that I typed.
2. No denominator appears twice in an expansion.
3. The working is right: each term is rewritten exactly over the common denominator.
4. An expansion is called shortest only if every shorter length was ruled out, and gentlest only if
   nothing gentler exists among the lengths that the label names.
5. A search or a method that was stopped by its limit says so, and what it skipped is never reported
   as ruled out.
6. The expansions are listed in the order that I asked for.
