# unitsum

unitsum is for textbook writers who set exercises in which a share is split into different pieces,
such as 11/12 = 1/2 + 1/3 + 1/12. Such a sum of distinct unit fractions is called an *expansion*.
The program can compare several expansions of your fraction, so that you can choose a good one, and
it can print an answer key with every expansion that meets your restrictions.

To build it, run this in the project's folder:

    stet build -o unitsum

In the examples below, a line of `...` stands for output that's left out.

## Comparing expansions

Give it a fraction. It tries five direct methods, which are greedy, odd greedy, Engel, binary and
Golomb. It also searches for the shortest expansion, and then for *gentler* ones, which have a
smaller largest denominator.

    $ ./unitsum 5/121
    Expansions of 5/121, ranked by length

    1. search: 3 terms, largest denominator 363 [shortest, gentlest of up to 5 terms]
       5/121 = 1/33 + 1/121 + 1/363
             = (11 + 3 + 1)/363
             = 15/363
             = 5/121
    ...
    5. greedy, odd greedy: 5 terms, largest denominator of 25 digits
       5/121 = 1/25 + 1/757 + 1/763309 + 1/873960180913 + 1/1527612795642093418846225
    ...
    Search:
      1 to 2 terms: ruled out
      3 terms: found one with largest denominator 363
      4 to 5 terms: nothing gentler

Each expansion is listed once, under the names of all the methods that gave it, with its working
over a common denominator. The last lines say what the search established for each length.

| Option | Default | Meaning |
|-|-|-|
| `--rank length`, `--rank denominator` | length | Order the list by this, and break ties by the other. |
| `--no-working` | | Print only the sums. |
| `--budget N` | 300000000 | Stop the search after this many steps. |
| `--extra-terms N` | 2 | Let the search use this many terms beyond its first find, to be gentler. |
| `--max-terms N` | 100 | Stop a direct method that needs more terms. |
| `--max-digits N` | 10000 | Stop a direct method whose denominators total more digits. |

The fraction may be 1 or more, and 1/1 counts as a unit fraction. Three methods are then called
`Engel on the rest`, `binary on the rest` and `Golomb on the rest`. Their sums begin with 1/1, 1/2
and so on for as long as those fit, and the named method expands only what's left. For 17/10, that
is 1/5:

    $ ./unitsum 17/10 --no-working
    ...
    2. binary on the rest: 5 terms, largest denominator 40
       17/10 = 1/1 + 1/2 + 1/8 + 1/20 + 1/40
    ...

So Engel on the rest gives 1/1 + 1/2 + 1/5, though the Engel expansion of 17/10 is
1/1 + 1/2 + 1/6 + 1/30. These names are used even if nothing is left, as for 3/2, or if a limit
stopped the method.

## Printing an answer key

Add `--all` to list every expansion, even of a unit fraction. This splits 3/4 into up to three
different pieces, with none under a twelfth:

    $ ./unitsum 3/4 --all 3 --max-denominator 12 --no-working
    Answer key for 3/4: up to 3 terms, denominators up to 12, ranked by length

    1. 2 terms, largest denominator 4 [shortest]
       3/4 = 1/2 + 1/4

    2. 3 terms, largest denominator 6
       3/4 = 1/3 + 1/4 + 1/6

    3. 3 terms, largest denominator 12
       3/4 = 1/2 + 1/6 + 1/12

    Count:
      1 term: none
      2 terms: 1
      3 terms: 2
      Total: 3

| Option | Default | Meaning |
|-|-|-|
| `--all N` | | List every expansion of 1 to N terms. |
| `--max-denominator D` | | Allow only denominators up to and including D. |
| `--parts P` | | Allow only denominators that divide P, as for a bar of P squares. |
| `--show K` | 100 | Print only the first K, but count them all, as in `Total: 2,400 (100 shown)`. |

The last three of these need `--all`. A key also takes `--rank`, `--no-working` and `--budget`, but
refuses the comparison's other options. Where length and largest denominator both tie, the smaller
first denominator comes first, then the smaller second, and so on.

The lengths share the whole budget, shortest first, so once one is stopped, so is every longer one.
What was found is still ranked, shown and counted:

    $ ./unitsum 1 --all 8 --budget 3000
    ...
      4 terms: 6
      5 terms: stopped by its budget (--budget) after finding 27
      6 to 8 terms: stopped by its budget (--budget) after finding 0
      Total: at least 35

A key's only label is `[shortest]`. It goes on each answer that has the fewest terms of all that are
counted, shown or not, even in a stopped key. As in the comparison, it means that no sum at all is
shorter. So if your restrictions forbid a shorter sum, no answer is labelled, and a line on standard
error gives that sum:

    $ ./unitsum 2/7 --all 3 --max-denominator 21 --no-working
    ...
    1. 3 terms, largest denominator 21
       2/7 = 1/6 + 1/14 + 1/21
    ...
    unitsum: no answer is labelled shortest, as your restrictions forbid a shorter sum: 2/7 = 1/4 + 1/28

To find that out, a restricted key runs the comparison's search on the shorter lengths. That gets a
`--budget` of its own, so it never changes the counts. If it's stopped with the question still open,
there's no label, and standard error says so.

## Exit codes

The program exits with 0 if it found an expansion, labelled or not, with 1 if the limits left it
with none, and with 2 for a mistake in the command line. If its output can't be written, it exits
with 101 in place of 0, or with 141 for a closed pipe.

## Times and limits

Three things can catch a writer out:

- **A stopped key may miss answers that rank above those shown,** as in
  `3/7 --all 10 --rank denominator`. If the total says "at least", don't take the list for the best.
- **No limit bounds the working,** which grows with the square of a sum's length. So a sum of
  thousands of terms needs `--no-working`.
- **More budget can make a stopped comparison's gentlest sum harsher.** For `469098/1614815`, its
  largest denominator is 93013344 with `--budget 30000000`, and 360103745 with the default. So keep
  the earlier page when you raise the budget.

In a comparison, a denominator of up to three digits usually takes a few milliseconds, and the
default budget lasts about two seconds. From about five digits it starts to stop the search for
gentler expansions, and from about eight the search for the shortest. From about 30 digits, or a
value of about 5, you have to raise `--max-terms` and `--max-digits` to get any expansion.

In a key, N, D and P run from 1 to 1,000,000,000, and K from 0. The default budget lasts a few
seconds at most, and finishes any fraction with `--max-denominator 24` or `--parts 360`, as well as
the 248,165 answers to `1 --all 7`. The search for a shorter sum usually takes milliseconds, but can
add two seconds. Printing a million sums adds about five, and those that aren't shown take no
memory.

If even the n largest allowed pieces add up to less than the fraction, the default budget gives
"none" for n terms, so `6 --all 200` ends at once. That holds for up to 1,000 pieces, or for any
number with `--parts`. Beyond that, an impossible length may be stopped, as in `8 --all 1500`.

These runs have raised limits, and `--no-working`:

| Command | Result | Rough time |
|-|-|-|
| `8 --max-terms 20000 --max-digits 10000000` | A sum of 18,280 terms | 7 seconds |
| `20 --max-terms 1000000 --max-digits 10000000` | Every method is stopped | 2 seconds |
| The same for `9` | Every method is stopped | 6 seconds |
| The same for `14` | Every method is stopped | 16 seconds |
| `1 --all 30 --parts 720 --budget 1000000000000` | 676,328 answers | 4 seconds |
| `1 --all 36 --parts 1440 --budget 1000000000000` | 21,049,559 answers | 2 minutes |

## What is proved, and what is only tested

The proofs are about the answers that the program works out, for every fraction and budget. They
don't say that it finishes or how far it gets, so a search that gave up early and said so would
satisfy them.

**This is checked on every run,** by a check that's proved right: each printed expansion adds up
exactly to your fraction, and repeats no denominator. A wrong one would end the program.

**These are proved outright:**

- The working rewrites each term exactly over a common denominator, and adds up to the fraction.
- A comparison lists each method's sum under its name, or else its reason for having none, and each
  of the search's finds. They're in the order that you asked for, with none twice, and with every
  label that the finished lengths justify. "On the rest" is added to just the names given above, and
  a sum that's listed as plain "Engel" meets Engel's definition.
- A key is made for the fraction, lengths, restrictions and order that you asked for. Its label goes
  to the fewest terms that it counted, and is withheld only under restrictions, with a message.
- Each length is in just one row of a summary or a count. If the budget stops a comparison, it says
  so, and no label relies on a stopped length. If it stops a key's count, the total says "at least".

**These are proved, given two published theorems about prime tests:**

- No sum of distinct unit fractions, however large its denominators, beats the label "shortest" or
  "gentlest", or contradicts "ruled out" or "nothing gentler".
- Each sum that a key counts is a right answer, and is counted once. The count for a length that
  isn't stopped is the true one.
- A key shows its sums in order. Unless it was stopped, they're the first K of all the answers.
- If a shorter sum costs a key its label, your restrictions do forbid it.

The theorems are needed for prime factors above 2^20. They are Sorenson and Webster's, that a number
below 2^64 is prime if it passes the strong test to the first twelve prime bases, and Lucas's test
for longer numbers. The code is proved to carry out both tests, but the theorems are assumed, as
`theorems_hold` in src/proofs/primality.stet states them. A mistake there would void that list.

**Everything else is only tested,** mostly against plain searches and Python's own fractions. That
includes:

- Reading the options, wording the pages and messages, and the exit codes.
- That the program ends without crashing, and that its sums always pass the check.
- That each method other than plain Engel gives the sum that its name stands for, and that each
  stops just at its limits.
- That each of the search's finds is gentler than the last, that `--budget` and `--extra-terms` set
  how far it goes, and that the common denominator is the least one.
- That `--rank`, `--show` and `--no-working` don't change a key's counts or labels.
- The memory that's used, and what the default budget finishes. `--parts 360` is tried on every
  fraction that has an answer, though the larger ones may lack a label, and `--max-denominator 24`
  only on a sample.

The times above were measured by hand, and scripts check most of those in the table to within a wide
margin. To learn whether a restricted key of over 4 terms has a shorter sum, test/audit_key.py asks
the program's own comparison.

## Working on the code

Run `stet prove --thorough` and then `stet test --thorough --scripts`. The scripts in slow/ take
minutes, so run them by hand, as in `PROGRAM=./unitsum slow/bars.py`. NOTES.md has the rules that
must always hold.

| Job | Modules in src/ |
|-|-|
| Read the command line | main, fraction |
| Compare expansions | comparison ranks what methods and search give, and findings decides the labels |
| Make a key | key uses restrictions and tally, and shortest decides the label |
| Try one length | gentlest_walk for the search, and counting_walk with stock for a key. Both take their steps from walk |
| Solve the last two terms | pairs, residue_table, primes |
| Check a sum and make its working | expansion |
| Word the pages | comparison_page and key_page, which share rows and wording |
| Do arithmetic | whole, rest, arithmetic, euclid, harmonic |

Each module's tests are beside it. The tests of whole commands are in src/main.tests and
src/*_command.tests, and the scripts in test/ audit the built program.

To read the proofs, start at `labels_are_true` in src/comparison.stet, at `counts_are_true` and
`shows_the_first_answers` in src/key.stet, or at `decide` in src/shortest.stet. src/proofs/ has the
mathematics, which isn't compiled, and proofs/found/ has the prover's saved searches.
