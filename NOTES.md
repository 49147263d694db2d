# Notes

## Rules that must always hold

1. Every sum that's printed or counted, on standard error too, adds up exactly to the fraction that
   I typed, and repeats no denominator. In a key, it also meets my restrictions and appears once.
2. The working is right: each term is rewritten exactly over the common denominator.
3. A sum is called shortest only if every shorter length was ruled out, and gentlest only if nothing
   gentler exists among the lengths that the label names.
4. Whatever a limit stopped says so, and what it skipped is never reported as ruled out. So a length
   in a key has its true count unless it says that it was stopped, and then the total says "at
   least".
5. The sums are listed in the order that I asked for. Unless the budget stopped it, a key shows
   exactly the first K of all the right answers.
6. A sum that's listed under a method's plain name is that method's textbook expansion of the whole
   fraction. Under a name that ends in "on the rest", it's 1/1, 1/2 and so on for as long as they
   fit, followed by the textbook expansion of whatever is left.
7. `--rank`, `--show` and `--no-working` never change a key's counts, or whether an answer has the
   label, even in a stopped key.
8. The budget bounds a key's time, including the search that decides its label.

## Other rules

- The fraction is `p/q` or a whole number, in decimal digits. Zero, signs, decimals and mixed
  numbers are refused.
- The sums show the fraction unreduced, with a whole number as n/1, but every method works on its
  lowest terms.
- The working is over the least common denominator of the terms, and is left out for a single term.
  It always ends with the fraction as it's written on the sum's left.
- Greedy and odd greedy take the largest unit fraction that fits and isn't used yet, so greedy gives
  2 = 1/1 + 1/2 + 1/3 + 1/6.
- Odd greedy applies only if the denominator is odd in lowest terms.
- `--max-terms` and `--max-digits` bind every direct method alike, and the output names the limit to
  raise.
- The comparison's search doesn't split a unit fraction, since no split is shorter or gentler.
- That search lists one expansion for a length, and only if it's gentler than its shorter finds.
- The budget counts steps and not time, so the same command always prints the same thing.
- Factoring the denominator may use the whole budget. In the comparison, one length may use only a
  third, and after a stopped length the search goes on to longer ones, while any budget is left.
- In a key, a single term needs no budget, and a length that was stopped can still have the label.
- If a key's search for a shorter sum finds one and is then stopped, standard error still gives that
  sum. It never has any working.
- A key's title writes D and P without commas, like every other denominator.
- A heading or the search's summary gives just the size of a denominator of over 15 digits. The sums
  always have every digit.
