# unitsum

Writes a fraction as a sum of distinct unit fractions, such as 11/12 = 1/2 + 1/3 + 1/12. It compares
five direct methods (greedy, odd greedy, Engel, binary and Golomb) with a search for the shortest
expansion and for gentler ones, which have a smaller largest denominator.

Build it with `stet build -o unitsum`.

    $ ./unitsum 5/121
    Expansions of 5/121, ranked by length

    1. search: 3 terms, largest denominator 363 [shortest, gentlest of up to 5 terms]
       5/121 = 1/33 + 1/121 + 1/363
             = (11 + 3 + 1)/363
             = 15/363

    ...

    5. greedy, odd greedy: 5 terms, largest denominator of 25 digits
       5/121 = 1/25 + 1/757 + 1/763309 + 1/873960180913 + 1/1527612795642093418846225
       ...

    Search:
      1 to 2 terms: ruled out
      3 terms: found one with largest denominator 363
      4 to 5 terms: nothing gentler

| Option | Default | Meaning |
|-|-|-|
| `--rank length`, `--rank denominator` | length | The order of the list. Each breaks its ties by the other. |
| `--no-working` | | Print only the sums. |
| `--extra-terms N` | 2 | How many terms beyond its first find the search may use to be gentler. |
| `--budget N` | 300000000 | The search's steps. The default lasts about two seconds. |
| `--max-terms N` | 100 | Stop a direct method that needs more terms. |
| `--max-digits N` | 10000 | Stop a direct method whose denominators total more digits. |

It exits with 0 if it printed an expansion, 1 if the limits left it with none, and 2 for a mistake in
the command line.

A denominator of up to three digits usually takes a few milliseconds. From about five digits the
budget starts to stop the search for gentler expansions, and from about eight the search for the
shortest. Past about 30 digits, raise `--max-terms` and `--max-digits` to get any expansion.

## How sure it is

**Checked on every run, by a check that's proved right.** Before an expansion can be printed, it has
to add up exactly to the fraction, repeat no denominator, and have exact working. A wrong one would
end the program. That the methods and the search always pass this check is only tested.

**Proved.**
- An expansion counts as shortest exactly when the search's record shows every shorter length
  finished with no find. It counts as gentlest of up to n terms only when the record shows all
  those lengths finished with no gentler find.
- Adding an expansion to the ranking keeps it in order.
- The search's addition, subtraction, multiplication, division and comparison are exact at any size.

**Only tested.**
- That the search misses nothing in a length that it finishes, and records each stop. The labels
  rest on this. It's compared with plain exhaustive searches on small fractions, at many budgets,
  and with the published first fractions that need 2 to 8 terms.
- Factoring, which uses no probabilistic prime test, and solving the last two terms from divisors.
- Reading the fraction, and turning the results into text. test/audit.py checks the printed sums,
  working, order and labels with Python's fractions.

## The code

src/methods.stet has the direct methods. src/search.stet tries each length with src/walk.stet, which
leaves the last two terms to src/pairs.stet. src/expansion.stet has the check, and src/findings.stet
decides the labels.
