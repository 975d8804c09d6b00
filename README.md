# Bought Together Counter

Finds groceries that are often bought together, by the Park-Chen-Yu method. The first pass adds the
pairs into hashed counters, and keeps one bit for each. The second counts just the pairs whose
counter was busy enough. If those don't fit in the memory allowance, it takes more passes.

## Running it
The input is a UTF-8 file with a basket on each line. It's read several times, so it can't be a pipe.

    stet build -o tmp/bought-together
    printf '%s\n' çay,simit,poşet simit,çay,çay,poşet ekmek,poşet > tmp/baskets
    tmp/bought-together tmp/baskets --min-count 2

That prints these columns, with tabs between them:

    product  companion  together  lift
    simit    çay        2         1.50
    çay      simit      2         1.50

`together` is how many baskets have both. `lift` is that count over what their popularity predicts,
and a companion is suggested only if it's above 1, which the bag (`poşet`) isn't. Each product's
companions are printed with the highest lift first.

| Option | Meaning | Default |
|-|-|-|
| `-c`, `--min-count N` | How many baskets a pair has to be in | 10 |
| `-m`, `--memory SIZE` | How much memory the pairs may take | 512M |
| `-s`, `--separator NAME` | `comma`, `semicolon`, `tab` or `space` | `comma` |
| `--top N` | Print at most N companions for each product | no limit |
| `--lift-above X` | Suggest a companion only if its exact lift is above X, which is from 1 to 1000000, with at most two decimals | 1 |
| `--margin Z` | For that comparison alone, lower `together` by Z times its square root. Z is a whole number from 0 to 10 | 0 |
| `--products LIST` | Suggest only the products that the file LIST names | |
| `--per-category K` | Print at most K companions of any one category for each product. It needs `--products` | no limit |
| `--offer NAME` | Keep this product on the shortlist of every product that it's suggested for in the full list | |
| `--all` | Print every pair that reaches the minimum count, whatever its lift. It can't be used with the six options above | |
| `--stats` | Say what each pass found, on standard error | |

It exits with 1 for a bad line, 2 for a bad option or a file that's unreadable or has changed, and 3
if the output can't be written. NOTES.md has the finer rules.

## A shortlist for the app

    tmp/bought-together tmp/baskets --top 5 --lift-above 2 --margin 3 --products stock --per-category 2

This goes down each product's companions in the usual order. It skips any that fails the lift, isn't
in LIST or whose category is full, and stops once N are printed. So A may be suggested for B without
B being suggested for A. The margin allows for luck in small counts: with a margin of 3, a count of
100 is taken as 70, and one of 9 or less never passes. The printed counts and lifts stay the same.

LIST has a product on each line, optionally followed by its category, as in `simit,fırın`. It has
the baskets' separator and their rules for names. A line is refused if it has more than two names,
or gives a product another category than an earlier line did (having none counts as another).
Companions with no category aren't limited by K. A product that isn't in LIST still counts in the
baskets, and still gets companions of its own.

`--offer NAME` names this week's offer, byte for byte. As a companion it's free of `--lift-above`,
`--margin`, `--top` and `--per-category`. It uses no place, among the N or in its category, so a
product may have N + 1 lines. It still needs the minimum count and a lift above 1, and with
`--products` it has to be in LIST. Its line comes at its usual point in the order, unmarked. Its own
companions are chosen as usual, and a name that nobody bought changes nothing.

## Speed
These are from four cores with AVX-512, on made-up baskets of about 12 products out of 50,000, with
the output sent to a file. With only AVX2 it takes about a fifth longer. bench/time.sh says how to
repeat them. If there are many passes, raise the allowance or the minimum count.

| Baskets | Options | Passes | Lines printed | Time | Peak memory |
|-|-|-|-|-|-|
| 5 million (1 GB) | | 2 | 8.3 million | 1.9 s | 195M |
| 5 million | `-c 100` | 2 | 0.8 million | 1.4 s | 163M |
| 5 million | `-m 128M` | 2 | 8.3 million | 1.9 s | 162M |
| 5 million | `-c 100 -m 16M` | 2 | 0.8 million | 1.8 s | 44M |
| 5 million | `-c 100 -m 8M` | 4 | 0.8 million | 4.0 s | 43M |
| 20 million (4 GB) | `-c 40` | 2 | 7.8 million | 6.3 s | 585M |

The list of products, the buffers and the allocator's slack come on top of the allowance. With
50,000 products that's 25M to 70M, and with 1,000 it's 20M to 35M. Each core has buffers of its
own. Each distinct name takes about 90 bytes, so cut out any column of order numbers first.

A shortlist takes about as long as the full list, and as many passes, since every frequent pair is
still counted. LIST comes on top of the allowance too: about 7M for 45,000 products.

## How it works
A small sample of the file first numbers the products by popularity. That only shapes the hash, and
can't change the answer. Each pair then goes to one of three kinds of bucket, and its survivors to
the matching kind of exact count.

| The pair has | Its bucket | If it survives |
|-|-|-|
| one of the 64 best sellers | is in a *strip* of 64, which are added to at once (best_sellers) | the same, with exact counts |
| two popular products | is its own, in a *row* (layout, buckets) | a count with no key (row_counts) |
| anything else | is shared with others (layout, buckets) | a hash table (pair_table) |

Survivors that don't get the first two kinds go to the table as well, and a full table leaves some
products for another pass (survivors, range_table). Whatever the allowance has to spare keeps parsed
baskets, so that the second pass needn't parse them again (kept, budget).

## What's proved, and what's only tested
The proofs cover the counting, from lines whose names have been looked up to the counts that a pass
holds. Reading the text before that, and reading the counts out after it, are only tested. So the
spec's rules are proved of the passes, and tested of the whole command.

**Proved, for calls that return:**
- **A repeated product counts once.** A block's baskets have a product or a pair once for each line
  that names it (`Baskets.of`).
- **No frequent pair is filtered out.** If a pair is in at least the minimum number of the baskets
  that the first pass counted, its bit is set, and that's the bit that the later passes test. The
  counts of baskets and of each product are exact (`FirstPass.finish`).
- **Every survivor's count is exact.** If a pair's bit is set, both its products are frequent and
  one is in a pass's range, its count is the number of that pass's baskets that have it. The count
  is in just one strip, row or table, however the tables are divided, grow or give up products, and
  however far it carries (`every_survivor_has_its_exact_count`).
- **Each pass counts as many blocks as the file has** (main, batches). A kept batch's size is
  checked each time that one is used.
- **Just the companions whose lift is above X, after the margin, are ranked,** of those that were
  read out, with no rounding. By default that's those that beat their popularity, and only `--all`
  adds any others. A product that's in every basket never passes, and nor does a count that the
  margin takes to zero or below. The rule is stated with both sides squared. That's proved to be
  the same wherever the square root is whole, and tested for other counts. The offer is the one
  exception: it's ranked just where it beats its popularity, whatever X and Z are (report, lift).
- **Companions are ranked by their exact lift,** with none lost or repeated, and that's the order that
  a shortlist is picked in. A lift is rounded to the nearest hundredth, with a half going up
  (ranking, report, lift).
- **A shortlist is exactly the first of the ranked companions that are allowed,** by LIST as it was
  read. It has none that LIST lacks and, besides the offer, at most N and at most K of a category.
  Only better companions that are shown can use up a place. It keeps their order, is all of them if
  there's no N or LIST, and is what the writer of lines is given (shortlist, report).
- **Once it's ranked, the offer is shown unless LIST lacks it, and costs no companion its line.**
  The others are picked as if it weren't in the ranking, and all that the same ranking would show
  without `--offer` is still shown (shortlist).
- **Each pass's share of the allowance fits it.** In the first, that's the counters, their bits and
  the kept baskets. In a later one, it's the bits, the rows and strips, the kept baskets and the
  sizes that are planned for the tables and the waiting lines. If the bits leave too little for one
  product's companions, the last two get about 32 bytes for each frequent product, and the rest get
  nothing. A table starts with its planned limit, and never outgrows its limit (budget, kept,
  exact_pass, pair_table). These are the sizes of lists, and an estimate for baskets. They leave out
  the carries of counts that outgrow their place.

**Only tested:**
- Reading the file, splitting its lines and looking up names.
- Reading the options and LIST, and that the allowance never changes a shortlist or the offer's lines.
- That adding the offer to a ranking leaves the others in the same order.
- That every pass gets the same baskets, that a changed file is noticed, and that the passes' ranges
  cover all the frequent products.
- Reading each product's counts back out of the strips, rows and tables.
- The order of products, the order of companions whose lifts tie, and the text of a line.
- The memory that's really used, which test/memory.sh measures on inputs that strain each use of
  it. That includes the estimate for baskets, and the sizes of the buffers.

For these, the whole command is compared with a plain model on generated baskets at many allowances,
with a plain count in awk on 97,000 products, and with known answers on two million baskets.

**Checked at run time:** a later pass reads every block, even one whose baskets were kept, and it has
to match its checksum from the first pass. The indexes, arithmetic and `require` lines that aren't
proved stop the program if they fail. Nothing proves that they never do, or that a run ends.
