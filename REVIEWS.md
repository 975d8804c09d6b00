# Reviews

## 2027-01-08, of fbbcfee
One bug, which costs time. No wrong count, wrong line or panic was found.

### Bug: a few large baskets at the end of the file turn seconds into minutes
The input is 200,000 ordinary baskets (14 MB), and either 100 wholesale orders of about 3,000
products, or one stocktake that has all 50,000. Joining two exports gives such a file.

    awk 'BEGIN { srand(1); for (i = 0; i < 200000; i++) {
      for (k = 0; k < 10; k++) printf "p%d,", rand() * 50000; print "" } }' > shop
    awk 'BEGIN { srand(2); for (i = 0; i < 100; i++) {
      for (k = 0; k < 3000; k++) printf "p%d,", rand() * 50000; print "" } }' > wholesale
    seq -f p%.0f 0 49999 | paste -sd, > stocktake
    cat shop stocktake > baskets && time tmp/main baskets --stats

| The file, with the default options on four cores | Time | Passes |
|-|-|-|
| `cat wholesale shop` | 1.5 s | 2 |
| `cat shop wholesale` | **58 s** | 24 |
| `cat stocktake shop` | 2.4 s | 2 |
| `cat shop stocktake` | **197 s** | 84 |
| `cat shop stocktake`, with `-m 8G` | **165 s** | 6 |

**Right:** seconds, in either order. The baskets are the same, and the fast runs show that they fit
the allowance. SPEC.md has the first pass keep hopeless pairs out of the exact table. No pair here is
frequent, yet 124,000 survive with the stocktake first, and with it last, 33 million survive in just
the first of 83 exact passes.

**What it did:** it printed the right answer, 40 to 80 times slower. README.md's advice for many
passes is to raise the allowance, but 16 times as much barely helps. It's the same in a larger shop
with best sellers and 6.7 million lines of output: 3 million baskets take 0.9 s alone, 5 s with a
stocktake before them, and 243 s with it after them.

### For the owner to decide
NOTES.md or README.md names each of these. All were tried, and all exit with 0 and no warning.
- **The offer isn't shown where its lift is 1 or less.** With the baskets `çay,limon` twice, `çay`
  once and `limon` twice, `-c 2 --offer limon` prints no line. That follows SPEC.md, but the ticket
  lists only the minimum count and LIST as what the offer still needs. Should it show?
- **A mistyped offer looks like a successful run.** `--offer Limon` or `--offer 'limon '` gives
  shortlists without the offer. The ticket allows that. Should standard error say that nobody bought it?
- **The wrong separator gives just the header,** so the app would lose every suggestion. That goes
  for baskets with semicolons, and also for a LIST such as `simit;fırın` beside baskets with commas.
  Should a run warn if no basket has two products, or if nothing in LIST was bought?
- **A decimal comma invents products.** `çay,süt 1,5 L` twice and `un` once, with `-c 2`, suggests
  `5 L` for `çay` and for `süt 1`. Is it enough to tell users to choose another separator?
- **Old Mac line endings can invent pairs.** `çay,simit,\rçay,simit,\run,\r` is one basket, so
  `-c 1 --all` pairs `un` with `çay`, and counts `çay` and `simit` once. Should it be refused?
- **Names aren't covered by the allowance.** With an order number on each of 3 million lines,
  `-m 64M` takes 336M. Should there be a limit or a warning?

### What was tried
- About 1,700 runs on 436 generated files, compared byte for byte with a new model in whole numbers.
  They mixed all the options, 1 to 70,000 products, allowances from 1K to 256T and 1 to 4 cores, with
  counts around 16, 256 and 65,536, ties, long and odd names, padding, and lines longer than a block.
  Five runs with 50K or less were stopped after a minute on a busy machine. The rest all matched.
- 150 files with bad names at random lines, and the edges of each option. A count of 70 million.
- Links, pipes, devices, an empty file, a full disk, and the output appended to the input.
- A file that's cut short, added to, overwritten, replaced or removed during a run, also with its
  size and time kept. Each gave exit code 2 after only right lines, or one version's whole answer.
- 3 million baskets: sorted, doubled, with order numbers, with a changing range, and with no best sellers.

## 2027-01-08, a second review, of 5d6433c
The code is the same as above, so this looked where that review didn't. One small new bug, about
memory. No wrong count, wrong line or panic was found.

### The bug above is still there, and the large baskets needn't be at the end
With that review's `shop` and `stocktake`, put the stocktake after line 2,000 of the 200,000:

    { head -2000 shop; cat stocktake; tail -n +2001 shop; } > baskets && time tmp/main baskets --stats

**Right:** seconds. With the stocktake after line 1,000, it takes 3.4 s and 2 passes.

**What it did:** it took **171 s** and 78 passes, for the same output. So try a fix on this order too.

### Bug, small: it goes further over the allowance than README.md says
The input is 5 million baskets of 50,000 products, from the project's own generator.

    stet build bench/make_baskets.stet -o tmp/make_baskets
    tmp/make_baskets 5000000 1000 > baskets && /usr/bin/time -f %MK tmp/main baskets -c 2 | cksum

| Baskets | Options, on four cores | Peak, in three runs | Over the allowance |
|-|-|-|-|
| `make_baskets 5000000 1000` | `-c 2` | 608M to 630M | 96M to 118M |
| `make_baskets 5000000`, as in README.md | `-c 2 -m 256M` | 343M to 361M | 87M to 105M |

**Right:** at most 582M and 326M. README.md says that with 50,000 products, 25M to 70M comes on top
of the allowance, and that's the figure that someone would size a container by.

**What it did:** it printed the right answer, but took up to 48M more than that. `--top 1` doesn't
help. The most seen with 50,000 products was 135M over, when all sold equally well.

### More for the owner to decide
All were tried, and all exit with 0 and no warning. The first three use the baskets `çay,simit`
twice and `un` once, with `-c 2`.
- **An empty LIST takes away every suggestion.** LIST may be a pipe, so a failed stock export, as in
  `--products <(cat missing)`, gives just the header. Should an empty LIST be refused?
- **A second `--products` or `--offer` drops the first.** With `çay` in one LIST and `simit` in a
  second, `çay` is never suggested. Should a repeat be refused?
- **Names that look the same split a count.** If one `çay` ends in a no-break or zero-width space, or
  has its `ç` as `c` and a combining cedilla, the pair is lost. Likewise `fırın` and `Fırın` are two
  categories, each with K places. Should such names be joined, or warned of?
- **Joining exports invents a product if the first lacks its last line feed.**
  `çay,simit<BOM>çay,simit` is one basket, and `-c 1` suggests `simit<BOM>çay`. A file that was cut
  short before the run is accepted too. Should a byte order mark inside a name be refused?
- **A database's way of writing a list becomes part of the names.** `{çay,simit}` and `{simit,çay}`
  are four products, so their pair is missed, as it is in `['çay', 'simit']`. A `NULL` that pads short
  rows is suggested as a companion. Only a leading `"` is refused. Should there be a warning?

### What was tried
- About 110 runs on files of 300,000 to 5 million baskets and up to 2 million products, compared by
  checksum with a new model in whole numbers. They had departments, a range for each store, long
  tails, up to 384 passes and up to 8 GB of output. Some used 3 to 256 cores, a low `STET_MEMORY` or
  a build with `--no-avx512`. One, with 2 million products and `-m 32M`, was stopped after 40 s and
  43 passes. The rest all matched.
- All of a shortlist's options together on 5 million baskets, with four offers, against a filter of
  the model's list. Without `--offer`, it's as fast as 8598fbb, within this machine's noise.
- Known answers on 4.3 billion baskets (17 GB), with a count, a minimum count and a lift above 2^32,
  and on a line of exactly the greatest length.
- Output to a stalled, non-blocking pipe, socket and terminal, closed streams, a limit on the file's
  size, and signals. LIST from a late or slow pipe. UTF-16, Windows-1254 and gzip files, and file
  names that aren't UTF-8.
- Time and memory alone, on up to 25 million baskets. A single basket of 200,000 products (1.5 MB)
  takes 32 s, although no product is frequent. That isn't counted as a bug, since SPEC.md has the
  first pass hash the pairs.
