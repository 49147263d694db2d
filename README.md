# unitsum

Writes a fraction as a sum of distinct unit fractions, such as 11/12 = 1/2 + 1/3 + 1/12. It compares
five direct methods (greedy, odd greedy, Engel, binary and Golomb) with a search for the shortest
expansion and for gentler ones, which have a smaller largest denominator. With `--all`, it prints an
answer key instead, which has every expansion that meets your restrictions.

Build it with `stet build -o unitsum`.

    $ ./unitsum 5/121
    Expansions of 5/121, ranked by length

    1. search: 3 terms, largest denominator 363 [shortest, gentlest of up to 5 terms]
       5/121 = 1/33 + 1/121 + 1/363
             = (11 + 3 + 1)/363
             = 15/363
             = 5/121

    ...

    5. greedy, odd greedy: 5 terms, largest denominator of 25 digits
       5/121 = 1/25 + 1/757 + 1/763309 + 1/873960180913 + 1/1527612795642093418846225
       ...

    Search:
      1 to 2 terms: ruled out
      3 terms: found one with largest denominator 363
      4 to 5 terms: nothing gentler

| Option | Default | Meaning |
|-|-|-|
| `--rank length`, `--rank denominator` | length | The order of the list. Each breaks its ties by the other. |
| `--no-working` | | Print only the sums. |
| `--extra-terms N` | 2 | How many terms beyond its first find the search may use to be gentler. |
| `--budget N` | 300000000 | The search's steps. The default lasts about two seconds. |
| `--max-terms N` | 100 | Stop a direct method that needs more terms. |
| `--max-digits N` | 10000 | Stop a direct method whose denominators total more digits. |
| `--all N` | | Print an answer key, with every expansion of 1 to N terms. |
| `--max-denominator D` | | In a key, allow only denominators up to and including D. |
| `--parts P` | | In a key, allow only denominators that divide P, as for a bar of P squares. |
| `--show K` | 100 | In a key, print only the first K, but count them all. |

It exits with 0 if it found an expansion, 1 if the limits left it with none, and 2 for a mistake in
the command line. If its output can't be written, it exits with 101 in place of 0, or with 141 for a
closed pipe.

For a fraction of 1 or more, three methods are called `Engel on the rest`, `binary on the rest` and
`Golomb on the rest`. Such a sum begins with 1/1, 1/2 and so on for as long as they fit, and only
what's left is expanded by the named method. For 17/10, taking 1/1 and 1/2 leaves 1/5, so:

    $ ./unitsum 17/10 --no-working
    ...
    2. binary on the rest: 5 terms, largest denominator 40
       17/10 = 1/1 + 1/2 + 1/8 + 1/20 + 1/40

Likewise Engel on the rest gives 1/1 + 1/2 + 1/5, which isn't the Engel expansion of 17/10. That is
1/1 + 1/2 + 1/6 + 1/30. The fraction's value alone decides the names, so they're also used where
nothing is left, as for 3/2, and for a method that a limit stopped.

A denominator of up to three digits usually takes a few milliseconds. From about five digits the
budget starts to stop the search for gentler expansions, and from about eight the search for the
shortest. From about 30 digits, or a value of about 5, raise `--max-terms` and `--max-digits` to get
any expansion. `8 --max-terms 20000 --max-digits 10000000 --no-working` takes about seven seconds,
and has a sum of 18,280 terms. The working grows with the square of a sum's length, and no limit
bounds it, so leave it out of a sum of thousands of terms.

With `--max-terms 1000000 --max-digits 10000000`, the methods take under a second to reach their
limits for a value of 20, about five for 9, and about fifteen for 14, which has 675,213 leading
terms to add up.

## Answer keys

To split 3/4 into up to three different pieces, with none under a twelfth:

    $ ./unitsum 3/4 --all 3 --max-denominator 12 --no-working
    Answer key for 3/4: up to 3 terms, denominators up to 12, ranked by length

    1. 2 terms, largest denominator 4 [shortest]
       3/4 = 1/2 + 1/4

    2. 3 terms, largest denominator 6
       3/4 = 1/3 + 1/4 + 1/6

    3. 3 terms, largest denominator 12
       3/4 = 1/2 + 1/6 + 1/12

    Count:
      1 term: none
      2 terms: 1
      3 terms: 2
      Total: 3

A key splits unit fractions too. Where length and largest denominator both tie, the smaller first
denominator comes first, then the smaller second, and so on. If `--show` leaves some out, the total
reads like `Total: 2,400 (100 shown)`, and those that are left out take no memory.

N, D and P run from 1 to 1,000,000,000, and K from 0. `--max-denominator`, `--parts` and `--show`
need `--all`, and `--extra-terms`, `--max-terms` and `--max-digits` can't be used with it.

The lengths share the whole of `--budget`, shortest first. If it runs out, what was found is still
ranked, shown and counted:

    $ ./unitsum 1 --all 8 --budget 3000
    ...
      4 terms: 6
      5 terms: stopped by its budget (--budget) after finding 27
      6 to 8 terms: stopped by its budget (--budget) after finding 0
      Total: at least 35

The default budget lasts a few seconds at most, and printing a million sums takes about five more.
It finishes every length of any fraction with `--max-denominator 24` or `--parts 360`, and the
248,165 answers to `1 --all 7`. With `--budget 1000000000000`, the 676,328 answers to
`1 --all 30 --parts 720` take about four seconds, and the 21,049,559 to `1 --all 36 --parts 1440`
about two minutes.

If even the n largest allowed pieces add up to less than the fraction, the default budget gives
"none" for n terms, so `6 --all 200` ends at once with "Total: 0". With `--parts`, that holds for
any n. Otherwise it holds for up to 1,000 pieces, and a longer length may be stopped though it's
impossible, as in `8 --all 1500`.

### The shortest answers

Each answer that has the fewest terms is labelled `[shortest]`, wherever it ranks, and even in a
stopped key:

    $ ./unitsum 2/7 --all 3 --rank denominator --show 2 --no-working
    ...
    1. 3 terms, largest denominator 21
       2/7 = 1/6 + 1/14 + 1/21

    2. 2 terms, largest denominator 28 [shortest]
       2/7 = 1/4 + 1/28
    ...

That goes by all the answers that are counted, so with `--show 1` this key prints no label. A key
never has the label "gentlest".

As in the comparison, the label means that no sum at all is shorter. So **if your restrictions forbid
a sum that's shorter than every answer, no answer is labelled.** With `--max-denominator 21`, the
key above loses 1/4 + 1/28, but its 3 terms still aren't the shortest way to write 2/7. A line on
standard error gives the shorter sum, whatever the key shows, and the exit code is still 0:

    unitsum: no answer is labelled shortest, as your restrictions forbid a shorter sum: 2/7 = 1/4 + 1/28

To find that out, a key with `--max-denominator` or `--parts` runs the comparison's search on the
lengths below its fewest terms. That gets a `--budget` of its own, so it never changes the counts.
It usually takes milliseconds, and about two seconds if it uses all of the default. If it's stopped
with the question still open, there's no label, and a line on standard error says so.

## How sure it is

Two gaps apply to every proof below:
- The proofs are about the answers that the program works out. Reading the options and writing the
  answers on the page are only tested, apart from the two warnings that the budget ran out.
- They don't say that the program finishes, or how far it gets on a budget. A search that gave up
  early and said so would satisfy them.

**Checked on every run, by a check that's proved right.** Before an expansion can be printed, it has
to add up exactly to the fraction and repeat no denominator. A wrong one would end the program. That
the methods and the search always pass this check is only tested.

**Proved, given two published theorems about prime tests.** These hold for every fraction and budget.
"No sum" means no sum of distinct unit fractions that makes your fraction, however large its
denominators.
- No sum is shorter than one that's labelled shortest. That holds in the comparison and in a key,
  even a restricted or stopped one.
- No sum of up to n terms is gentler than one that's labelled "gentlest of up to n terms".
- No sum has a length that's "ruled out".
- Where a length has "nothing gentler", no sum of that length is gentler than the best that the
  search found with fewer terms.
- Each sum that a key counts, shown or not, adds up to the fraction, repeats no denominator, meets
  the restrictions, and is counted once. That holds for a stopped key too.
- If a shorter sum costs a key its label, your restrictions do forbid it.
- A key's count for a length that isn't stopped is the true one.
- A key shows its sums in the order that you asked for. Unless it was stopped, they are the first K
  of all the right answers. A stopped key may miss answers that would rank above those shown.

The two theorems are needed for prime factors above 2^20. One is that a number below 2^64 is prime
if it passes the strong test to the first twelve prime bases (Sorenson and Webster), and the other
is Lucas's test, for longer numbers. The code is proved to carry out both tests. The theorems
themselves are assumed, as `theorems_hold` in src/proofs/primality.stet states them, so a mistake in
that statement would void the list above.

**Proved outright.** The working rewrites each term exactly over a common denominator. Its total is
the sum of those numerators, and equals the fraction.

In a key:
- It's made for your fraction, `--all`, `--max-denominator`, `--parts`, `--rank` and `--show`.
- Each length from 1 to N is in just one row of the count.
- If the budget runs out while it's counting, its last line says "at least".
- The label "shortest" goes to the fewest terms of all the sums that it counts, shown or not.
- If it has an answer and no restrictions, some length always gets that label. With restrictions,
  the label is withheld only if the search for a shorter sum was stopped, or found one that makes
  your fraction with fewer terms than every counted answer. Either way, a line goes to standard
  error.

In the comparison:
- It lists only expansions of your fraction, in the order that you asked for, and none twice.
- It lists each of the search's finds, and each method's sum under that method's name. No sum has
  the name of a method that didn't give it. A method that gave none is listed with its reason.
- If the search runs out of budget anywhere, the output says "stopped by its budget". No label
  relies on a length that was stopped.
- Each length that the search tried is in just one row of its summary.
- A sum gets every label that the finished lengths justify. "Gentlest of up to n terms" has the
  greatest such n, and is left out if that's 1.
- A method's name ends in "on the rest" just when it's Engel, binary or Golomb and the fraction is 1
  or more.
- A sum that's listed as plain "Engel" meets Engel's definition: each denominator is a multiple of
  the one before, by a factor that never falls.

**Only tested.**
- That the program ends without crashing, and how far the search gets on a budget. The search is
  compared with plain exhaustive searches, on small fractions and on ones that outgrow a machine
  word, and with the published first fractions that need 2 to 8 terms.
- That greedy, odd greedy, binary, Golomb and the three methods "on the rest" give the expansions
  that their names stand for, and that each method stops just at its limits. Every printed name is
  compared with its definition in test/textbook.py.
- The times given above for raised limits, to within a wide margin, by test/speed.py and the scripts
  in slow/, which `stet test` doesn't run. The time for 14 was only measured by hand.
- That each of the search's finds is gentler than the one before, and that `--budget` and
  `--extra-terms` set how far it goes.
- That the common denominator is the least one, and that memory stays in proportion to the output
  when a sum has thousands of terms.
- That the budget bounds a key's time, that the default finishes the keys named above, and that
  memory doesn't grow with the sums that aren't shown. `--parts 120` is tried on every fraction that
  has an answer, and `--max-denominator 24` on a sample of 400, with a thirtieth of the budget,
  which settles their labels too. slow/bars.py tries `--parts 360` on every fraction that has an
  answer. The larger of those may lack a label, because the search for a shorter sum is stopped.
- That `--rank`, `--show` and `--no-working` don't change a key's labels, and what the line about a
  missing label says, including how it writes the shorter sum.
- Writing out a key's title, entries, labels and counts, and the working's last line.
  test/audit_key.py makes whole pages from its own plain searches, and compares them with the built
  program's. Whether a restricted key of over 4 terms has a shorter sum, and whether a budget stops
  the search for one, it takes from the comparison.
- Reading the options, which command lines are refused, and the exit codes.
- Writing out the sums, the working and the methods' reasons, and putting each name and label beside
  its expansion or reason, and each verdict beside its lengths. test/audit.py reads the built
  program's output, and checks its sums, working, order, names, labels and summary with Python's
  fractions, at many budgets.

## The code

src/methods.stet has the direct methods. src/search.stet tries each length with src/walk.stet, which
leaves the last two terms to src/pairs.stet. src/expansion.stet has the check, which like the walk
takes terms off with src/rest.stet. src/findings.stet decides the labels and the summary,
src/comparison.stet gathers the results, and src/comparison_page.stet words them.

For a key, src/key.stet gives the same walk src/restrictions.stet to obey and src/tally.stet to
count its finds and keep the first. src/harmonic.stet says which lengths are too short to try, and
with `--parts`, src/stock.stet tells the walk when the pieces that are left can't make the rest.
src/shortest.stet decides the label, and src/key_page.stet prints the result.

To read the proofs, start at `labels_are_true` in src/comparison.stet, at `counts_are_true` and
`shows_the_first_answers` in src/key.stet, or at `decide` in src/shortest.stet. src/proofs/ has the
mathematics, which isn't compiled, and proofs/found/ has the prover's saved searches.
