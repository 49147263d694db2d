# Reviews

## 2027-01-08, at 90a97eb

I found no wrong sum, count, order or label, and no panic. There are two bugs of speed. Both need
`--max-terms` and `--max-digits` raised, as README.md and the output advise for a value of 5 or more.

### What I tried

- 20,000 random comparisons and keys, against fresh Python versions of the five methods and a plain
  search. That covered sums, working, names, limits, order, counts, labels and exit codes, with
  small budgets too.
- 60,000 sums of denominators up to 24, as keys with `--max-denominator 24`. Each finished and
  settled its label, in at most half a second.
- Odd text, the ends of the options' ranges, a billion lengths, a million printed sums and a full
  disk. Numbers of 100,000 digits, and denominators that are near 2^64, powers, factorials, large
  primes or strong pseudoprimes. With the default limits, none took over 5 seconds.

### Bugs

1. **A sum of 18,280 terms takes three minutes.**
   - Input: `unitsum 8 --max-terms 20000 --max-digits 10000000 --no-working`. (With a tenth of those
     digits, 8 has no expansion.)
   - Right: the same page in about 10 seconds. With `--max-terms 10000` it takes 8 seconds, and the
     only sum that it then lacks is Golomb's. Python's `fractions` reads that sum and checks it
     exactly in under a second. README.md gives "about two seconds for 100,000 terms".
   - Seen: the right page after 198 seconds, with nothing printed until then. `15/2` with the same
     options took 49 seconds.
2. **It takes a quarter of an hour to say that odd greedy reached a high `--max-terms`.**
   - Input: `unitsum 9 --max-terms 1000000 --max-digits 10000000 --no-working`, or the same for 8.
   - Right: for 9, "no expansion within the limits" in seconds. With `--max-terms 100000` that takes
     12 seconds, and odd greedy is the only method that's stopped by its terms. The first million
     odd unit fractions add up to just 7.89, so it has no sum to print or check here either.
   - Seen: 9 had printed nothing when I ended it after 9 minutes. 8 took 19 minutes, against the 3
     of bug 1, and gave the same sums, with "odd greedy: stopped after 1,000,000 terms".

### For the owner to decide

README.md or NOTES.md names each of these, but each could still catch a writer out.

- **A restricted key can lose its label without a word.** `11/20 --all 6 --max-denominator 12` has
  one answer of 3 terms and one of 4. Neither is labelled, because of 1/2 + 1/20, and nothing that's
  printed says why. That keeps SPEC.md's rule but departs from the ticket, and is the open question
  in NOTES.md. It isn't rare: of the 100 proper fractions with a denominator up to 24 that have an
  answer under `--all 6 --max-denominator 24`, 8 have no label, among them 2/7, 3/7 and 6/7.
- **A stopped key's list can have holes, and only its last lines warn of it.**
  `3/7 --all 10 --rank denominator` lists 100 answers and reaches a largest denominator of 72. But
  at least 100 right answers stay within 40, as adding `--max-denominator 120` shows. The counts say
  "stopped" and "at least", though not that the list may be the wrong hundred.
- **No limit bounds the working, and it's on by default.** `7 --max-terms 10000 --max-digits 1000000`
  printed 868 MB, in 79 seconds and 1.7 GB of memory. Its sums alone are 1.7 MB.

## 2027-01-08, a second review, at 6e6c3e7

I found no wrong sum, count or label, and no panic. There is one more bug of speed, which needs
`--budget` raised, as a stopped key advises. The code hasn't changed, so the two above are still open.

### What I tried

- 4,000 restricted keys, against a subset-sum table in Python: counts, sums and exit codes, and that
  no longer answer had the label. They had up to 28 allowed denominators and `--parts` up to a
  billion, and 210 were stopped.
- 18,784 fractions up to 5 with `--max-denominator 24`, nine in ten of them with no answer. Each
  finished on a tenth of the default budget. 400 keys built from known sums, with limits of 30 to
  100, all settled their labels on the default.
- The two-term counts for 2,085 products and powers of primes near the end of trial division.
- Budgets up to 10^12. `1 --all 8` finishes with 151,430,544 answers, in 5 minutes and under 2 MB.
  Also 1,000 comparisons at seven budgets each: more budget never lost "shortest" or a shorter length.
- README.md's rough sizes for where the defaults run out, on 3,870 fractions of 3 to 28 digits. They
  are fair.
- About 50 odd command lines. A slow non-blocking pipe, an output file cut short, closed standard
  output, and a full, closed or broken standard error under the label's warning. Lost output always
  gave 101, and a lost warning changed neither the key nor its exit code.

### Bug

1. **A key with only 30 allowed denominators takes four minutes to finish.**
   - Input: `unitsum 1 --all 30 --parts 720 --no-working --budget 1000000000000`. (The default budget
     stops at 13 terms, with "at least 218,789", and names `--budget`.)
   - Right: the same page in seconds. A plain recursion in Python lists all 676,328 answers and ranks
     the first 100 in 1.1 seconds.
   - Seen: the right total after 241 seconds. `1 --all 36 --parts 1440`, for the minutes of a day, had
     printed nothing on that budget when I ended it after 9 minutes. Python lists its 21,049,559
     answers in 35 seconds.
   - It shows at the default budget too, on the degrees of a circle. `1 --all 24 --parts 360` stops at
     22 terms with "at least 22,209". That is the exact total, which Python reaches in 0.04 seconds.

### For the owner to decide

Neither breaks a rule, and the output says "stopped" in both.

- **A plainly impossible key blames the budget.** All of 1/1 to 1/100 add up to just 5.19, yet
  `6 --all 100 --max-denominator 100` ends with "74 to 100 terms: stopped by its budget" and
  "at least 0". A hundred times the budget took over four minutes, and only moved the 74 to 79.
- **More budget can make the comparison's gentlest sum harsher.** For `469098/1614815`, the least
  largest denominator on the page is 93013344 with `--budget 30000000`, and 360103745 with the
  default, which is ten times that. It happened to 3 of 300 random fractions of five to eight
  digits. README.md doesn't warn a writer to keep the earlier page.
