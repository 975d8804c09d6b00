# Bought Together Counter

Finds groceries that are often bought together, by the Park-Chen-Yu method. The first pass adds the
pairs into hashed counters, and keeps one bit for each. The second counts just the pairs whose
counter was busy enough. If those don't fit in the memory allowance, it takes more passes.

## Running it
The input is a UTF-8 file with a basket on each line. It's read several times, so it can't be a pipe.

    stet build -o tmp/bought-together
    printf '%s\n' çay,simit,poşet simit,çay,çay,poşet ekmek,poşet > tmp/baskets
    tmp/bought-together tmp/baskets --min-count 2

That prints these columns, with tabs between them:

    product  companion  together  lift
    simit    çay        2         1.50
    çay      simit      2         1.50

`together` is how many baskets have both. `lift` is that count over what their popularity predicts,
and a companion is suggested only if it's above 1, which the bag (`poşet`) isn't. Each product's
companions are printed with the highest lift first.

| Option | Meaning | Default |
|-|-|-|
| `-c`, `--min-count N` | How many baskets a pair has to be in | 10 |
| `-m`, `--memory SIZE` | How much memory the pairs may take | 512M |
| `-s`, `--separator NAME` | `comma`, `semicolon`, `tab` or `space` | `comma` |
| `--all` | Print every pair that reaches the minimum count, whatever its lift | |
| `--stats` | Say what each pass found, on standard error | |

It exits with 1 for a bad line, 2 for a bad option or a file that's unreadable or has changed, and 3
if the output can't be written. NOTES.md has the finer rules.

## Speed
These are from four cores with AVX-512, on made-up baskets of about 12 products out of 50,000, with
the output sent to a file. With only AVX2 it takes about a fifth longer. bench/time.sh says how to
repeat them. If there are many passes, raise the allowance or the minimum count.

| Baskets | Options | Passes | Lines printed | Time | Peak memory |
|-|-|-|-|-|-|
| 5 million (1 GB) | | 2 | 8.3 million | 1.8 s | 199M |
| 5 million | `-c 100` | 2 | 0.8 million | 1.2 s | 164M |
| 5 million | `-m 128M` | 2 | 8.3 million | 1.9 s | 168M |
| 5 million | `-c 100 -m 16M` | 2 | 0.8 million | 1.7 s | 41M |
| 5 million | `-c 100 -m 8M` | 4 | 0.8 million | 4.5 s | 44M |
| 20 million (4 GB) | `-c 40` | 2 | 7.8 million | 6.5 s | 583M |

The list of products, the buffers and the allocator's slack come on top of the allowance. With
50,000 products that's 25M to 70M.

## How it works
A small sample of the file first numbers the products by popularity. That only shapes the hash, and
can't change the answer. Each pair then goes to one of three kinds of bucket, and its survivors to
the matching kind of exact count.

| The pair has | Its bucket | If it survives |
|-|-|-|
| one of the 64 best sellers | is in a *strip* of 64, which are added to at once (best_sellers) | the same, with exact counts |
| two popular products | is its own, in a *row* (layout, buckets) | a count with no key (row_counts) |
| anything else | is shared with others (layout, buckets) | a hash table (pair_table) |

Survivors that don't get the first two kinds go to the table as well, and a full table leaves some
products for another pass (exact_pass). Whatever the allowance has to spare keeps parsed baskets, so
that the second pass needn't read them again (kept, budget).

## What's proved, and what's only tested
**Proved:**
- Given its counts, a companion passes the test for a suggestion exactly when it beats its
  popularity, with no rounding. A product that's in every basket never passes.
- Adding to a bucket's counter never wraps it or changes the one that shares its byte, and a counter
  that was added to at least the minimum number of times passes the test for being busy.
- The most counters that the first pass may be given fit the allowance with their bits. Beside what
  the rest of a later pass has taken, the sizes that are planned for its tables fit too, or else the
  tables get no more than about 32 bytes for each frequent product. They always have room for one
  product's companions.

**Only tested:** that no frequent pair is missed, that every count is exact, that a repeated product
counts once, and that neither the allowance nor the sample changes the answer. That includes finding
each pair's counter and its bit, and that the exact counts and the kept baskets stay in their room.
The whole command is compared with a plain model on generated baskets at many allowances, with a
plain count in awk on 97,000 products, and with known answers on two million baskets. Reading the
file, noticing that it has changed, and the output's order and rounding are tested too. The memory
that's really used was only measured by hand.

**Checked at run time:** the indexes and arithmetic that aren't proved, where a slip stops the
program.
