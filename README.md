# Bought Together Counter

Finds groceries that are often bought together, by the Park-Chen-Yu method. The first pass adds the
pairs into hashed counters, and keeps one bit for each. The second counts just the pairs whose
counter was busy enough. If those don't fit in the memory allowance, it takes more passes.

## Running it
The input is a UTF-8 file with a basket on each line. It's read several times, so it can't be a pipe.

    stet build -o tmp/bought-together
    printf '%s\n' çay,simit,poşet simit,çay,çay,poşet ekmek,poşet > tmp/baskets
    tmp/bought-together tmp/baskets --min-count 2

That prints these columns, with tabs between them:

    product  companion  together  lift
    simit    çay        2         1.50
    çay      simit      2         1.50

`together` is how many baskets have both. `lift` is that count over what their popularity predicts,
and a companion is suggested only if it's above 1, which the bag (`poşet`) isn't. Each product's
companions are printed with the highest lift first.

| Option | Meaning | Default |
|-|-|-|
| `-c`, `--min-count N` | How many baskets a pair has to be in | 10 |
| `-m`, `--memory SIZE` | How much memory the pairs may take | 512M |
| `-s`, `--separator NAME` | `comma`, `semicolon`, `tab` or `space` | `comma` |
| `--top N` | Print at most N companions for each product | no limit |
| `--lift-above X` | Suggest a companion only if its exact lift is above X, which is from 1 to 1000000, with at most two decimals | 1 |
| `--margin Z` | For that comparison alone, lower `together` by Z times its square root. Z is a whole number from 0 to 10 | 0 |
| `--products LIST` | Suggest only the products that the file LIST names | |
| `--per-category K` | Print at most K companions of any one category for each product. It needs `--products` | no limit |
| `--offer NAME` | Keep this product on the shortlist of every product that it's suggested for in the full list | |
| `--all` | Print every pair that reaches the minimum count, whatever its lift. It can't be used with the six options above | |
| `--stats` | Say what each pass found, on standard error | |

It exits with 1 for input that's refused, 2 for a bad option or a file that's unreadable or has
changed, and 3 if the output can't be written. NOTES.md has the finer rules.

These are refused, with nothing on standard output. If there are several, the first here is reported.
1. A LIST that has a bad line, or no names.
2. A bad line in the baskets, such as one with a carriage return between two names.
3. A file in which no basket has two different products, even with `--all`. That usually means the
   wrong `--separator`.
4. A LIST none of whose products is in any basket, for the same reason. One purchase is enough,
   whatever the minimum count, and categories aren't products.

Any other run that finds nothing prints just the header, and exits with 0.

**Some mistakes in the input still go unnoticed,** since names are taken byte for byte:
- Stray separators. A comma in `süt 1,5 L` makes two products. And one such line is enough to get a
  file with semicolons accepted.
- Names that only look the same, as with a no-break space, another case, or `ç` written as `c` and a
  combining cedilla. Each is a product of its own.
- Brackets, as in `{çay,simit}` or `['çay', 'simit']`, which become part of the names.
- Exports that were joined in mid-line, because the first lacked its last line feed. Two baskets
  become one, and two names may too.

## A shortlist for the app

    tmp/bought-together tmp/baskets --top 5 --lift-above 2 --margin 3 --products stock --per-category 2

This goes down each product's companions in the usual order. It skips any that fails the lift, isn't
in LIST or whose category is full, and stops once N are printed. So A may be suggested for B without
B being suggested for A. The margin allows for luck in small counts: with a margin of 3, a count of
100 is taken as 70, and one of 9 or less never passes. The printed counts and lifts stay the same.

LIST has a product on each line, optionally followed by its category, as in `simit,fırın`. It has
the baskets' separator and their rules for names. A line is refused if it has more than two names,
or gives a product another category than an earlier line did (having none counts as another).
Companions with no category aren't limited by K. A product that isn't in LIST still counts in the
baskets, and still gets companions of its own.

`--offer NAME` names this week's offer, byte for byte. As a companion it's free of `--lift-above`,
`--margin`, `--top` and `--per-category`. It uses no place, among the N or in its category, so a
product may have N + 1 lines. It still needs the minimum count and a lift above 1, and with
`--products` it has to be in LIST. Its line comes at its usual point in the order, unmarked. Its own
companions are chosen as usual, and a name that nobody bought changes nothing.

## Speed
These are from four cores with AVX-512, on made-up baskets of about 12 products out of 50,000, with
the output sent to a file. With only AVX2 it takes about a fifth longer. bench/time.sh says how to
repeat them. If there are many passes, raise the allowance or the minimum count.

| Baskets | Options | Passes | Lines printed | Time | Peak memory |
|-|-|-|-|-|-|
| 5 million (1 GB) | | 2 | 8.3 million | 1.9 s | 195M |
| 5 million | `-c 100` | 2 | 0.8 million | 1.4 s | 163M |
| 5 million | `-m 128M` | 2 | 8.3 million | 1.9 s | 162M |
| 5 million | `-c 100 -m 16M` | 2 | 0.8 million | 1.8 s | 44M |
| 5 million | `-c 100 -m 8M` | 4 | 0.8 million | 4.0 s | 43M |
| 20 million (4 GB) | `-c 40` | 2 | 7.8 million | 6.3 s | 585M |

The list of products, the buffers and the allocator's slack come on top of the allowance. With
50,000 products, at any minimum count, that's **at most 150M plus a tenth of the allowance.** So with
the default 512M, at most 201M comes on top, and a container needs 713M. Only a run whose exact
tables fill up comes near that, as with `-c 1` or `-c 2`.

That figure is measured, on four cores and with names of up to 30 bytes. Each core has buffers of
its own. Each distinct name takes about 90 bytes, so cut out any column of order numbers first.

Large baskets take time for each of their pairs, and may cost one more pass if they come late in the
file. 200,000 baskets of 10 products take 0.1 s. With a stocktake of all 50,000 they take 3.7 s if
it's first, and 4.4 s if it's last.

A shortlist takes about as long as the full list, and as many passes, since every frequent pair is
still counted. LIST comes on top of the allowance too: about 7M for 45,000 products.

## How it works
A small sample of the file first numbers the products by popularity. That only shapes the hash, and
can't change the answer. Each pair then goes to one of three kinds of bucket, and its survivors to
the matching kind of exact count.

| The pair has | Its bucket | If it survives |
|-|-|-|
| one of the 64 best sellers | is in a *strip* of 64, which are added to at once (best_sellers) | the same, with exact counts |
| two popular products | is its own, in a *row* (layout, buckets) | a count with no key (row_counts) |
| anything else | is shared with others (layout, buckets) | a hash table (pair_table) |

The sample also says how many buckets to have. It may miss a few large baskets that have most of the
pairs, such as a stocktake. So the first pass counts the pairs that it really meets, and is made
once more with more buckets if that saves time (budget).

Survivors that don't get the first two kinds go to the table as well, and a full table leaves some
products for another pass (survivors, range_table). Whatever the allowance has to spare keeps parsed
baskets, so that the second pass needn't parse them again (kept, budget).

## What's proved, and what's only tested
The proofs cover counting the pairs, and choosing and ordering a product's companions. Reading the
file, getting the counts from the one job to the other, and printing are only tested. So each rule
below is proved of its own step, if that step finishes, and tested of the whole command. The names
in brackets say where the claims are.

**Proved of the counting:**
- **A product that's repeated in a basket counts once,** and so does each of its pairs (`Baskets.of`).
- **The first pass never filters out a pair that reaches the minimum count.** It counts the baskets
  and each product exactly (`FirstPass.finish`).
- **The later passes' counts are exact,** however large they get and however little memory there is.
  That's for every pair that got through the filter, if both its products reach the minimum count
  and the pass deals with one of them (`every_survivor_has_its_exact_count`).
- **Each pass counts as many blocks as the file has.** A block is a piece of about 128K (main,
  batches).
- **The memory that's planned for each pass fits the allowance,** and the hash tables never outgrow
  their share. If the allowance is too small for even one product's companions, the plan goes over
  by at most about 32 bytes for each product that reaches the minimum count (budget, kept,
  exact_pass, pair_table).

**Proved of a product's companions, given their counts:**
- **A companion passes if and only if its lift is above X, after the margin,** with no rounding. So
  it has to be bought with the product more often than its popularity predicts, which one that's in
  every basket never is. The offer needs only that, whatever X and Z are, and `--all` skips the
  test. The margin's formula is used with both sides squared, which is proved to be the same where
  the count's square root is whole, and tested elsewhere (report, lift).
- **Companions are ranked by their exact lift,** with none lost or repeated. For printing, a lift is
  rounded to the nearest hundredth, with a half going up (ranking, report, lift).
- **A shortlist is exactly the first companions in the ranking that are allowed,** in that order. It
  has none that LIST lacks and, besides the offer, at most N, and at most K of a category. A skipped
  companion uses no place. With no N or LIST, it's the whole ranking (shortlist, report).
- **If the offer passes, it's on the shortlist unless LIST lacks it, and costs no companion its
  line.** The others are picked as if it weren't in the ranking (shortlist).

**Proved of the refusals:**
- **A run that's refused for one of the four reasons above has printed nothing** on standard output
  (main). For a line of over 4 GB, that's only tested.
- **A LIST that's accepted has at least one product** (`ProductList.read`).

**Only tested:**
- Reading the options, LIST and the file, and matching each product with its name.
- Finding a bad line, a file with no pair or a LIST of which nothing was bought, and which of those
  is reported.
- That the baskets' order never changes the output, and that large baskets cost few extra passes
  wherever they stand (test/large_baskets.sh).
- That every pass gets the same baskets, and that a changed file is noticed.
- Reading the counts back out of a pass, and leaving out the pairs that are below the minimum count.
- That nothing is lost between the steps: some pass deals with each product, every companion that
  passes is handed on to be ranked, and every product's shortlist is printed.
- That the allowance never changes the output, and that adding the offer to a ranking leaves the
  others in the same order.
- The order of products, the order of companions whose lifts tie, and the text of a line.
- The memory that's really used, which test/memory.sh and slow/memory.sh measure. The plan only
  estimates the size of kept baskets, and leaves out what NOTES.md says comes on top of the
  allowance.

For these, the whole command is compared with a plain model on generated baskets at many allowances,
with a plain count in awk on 97,000 products, and with known answers on two million baskets.

**Checked at run time:** each later pass reads the whole file again, and every block has to match its
checksum from the first pass. Baskets that were kept in memory have to stand for the right number of
blocks. The indexes, arithmetic and `require` lines that aren't proved stop the program if they fail.
Nothing proves that they never do, that a run ends, or how many passes it takes.
