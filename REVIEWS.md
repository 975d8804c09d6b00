# Reviews

## 2027-01-08, of fbbcfee
One bug, which costs time. No wrong count, wrong line or panic was found.

### Bug: a few large baskets at the end of the file turn seconds into minutes
The input is 200,000 ordinary baskets (14 MB), and either 100 wholesale orders of about 3,000
products, or one stocktake that has all 50,000. Joining two exports gives such a file.

    awk 'BEGIN { srand(1); for (i = 0; i < 200000; i++) {
      for (k = 0; k < 10; k++) printf "p%d,", rand() * 50000; print "" } }' > shop
    awk 'BEGIN { srand(2); for (i = 0; i < 100; i++) {
      for (k = 0; k < 3000; k++) printf "p%d,", rand() * 50000; print "" } }' > wholesale
    seq -f p%.0f 0 49999 | paste -sd, > stocktake
    cat shop stocktake > baskets && time tmp/main baskets --stats

| The file, with the default options on four cores | Time | Passes |
|-|-|-|
| `cat wholesale shop` | 1.5 s | 2 |
| `cat shop wholesale` | **58 s** | 24 |
| `cat stocktake shop` | 2.4 s | 2 |
| `cat shop stocktake` | **197 s** | 84 |
| `cat shop stocktake`, with `-m 8G` | **165 s** | 6 |

**Right:** seconds, in either order. The baskets are the same, and the fast runs show that they fit
the allowance. SPEC.md has the first pass keep hopeless pairs out of the exact table. No pair here is
frequent, yet 124,000 survive with the stocktake first, and with it last, 33 million survive in just
the first of 83 exact passes.

**What it did:** it printed the right answer, 40 to 80 times slower. README.md's advice for many
passes is to raise the allowance, but 16 times as much barely helps. It's the same in a larger shop
with best sellers and 6.7 million lines of output: 3 million baskets take 0.9 s alone, 5 s with a
stocktake before them, and 243 s with it after them.

### For the owner to decide
NOTES.md or README.md names each of these. All were tried, and all exit with 0 and no warning.
- **The offer isn't shown where its lift is 1 or less.** With the baskets `çay,limon` twice, `çay`
  once and `limon` twice, `-c 2 --offer limon` prints no line. That follows SPEC.md, but the ticket
  lists only the minimum count and LIST as what the offer still needs. Should it show?
- **A mistyped offer looks like a successful run.** `--offer Limon` or `--offer 'limon '` gives
  shortlists without the offer. The ticket allows that. Should standard error say that nobody bought it?
- **The wrong separator gives just the header,** so the app would lose every suggestion. That goes
  for baskets with semicolons, and also for a LIST such as `simit;fırın` beside baskets with commas.
  Should a run warn if no basket has two products, or if nothing in LIST was bought?
- **A decimal comma invents products.** `çay,süt 1,5 L` twice and `un` once, with `-c 2`, suggests
  `5 L` for `çay` and for `süt 1`. Is it enough to tell users to choose another separator?
- **Old Mac line endings can invent pairs.** `çay,simit,\rçay,simit,\run,\r` is one basket, so
  `-c 1 --all` pairs `un` with `çay`, and counts `çay` and `simit` once. Should it be refused?
- **Names aren't covered by the allowance.** With an order number on each of 3 million lines,
  `-m 64M` takes 336M. Should there be a limit or a warning?

### What was tried
- About 1,700 runs on 436 generated files, compared byte for byte with a new model in whole numbers.
  They mixed all the options, 1 to 70,000 products, allowances from 1K to 256T and 1 to 4 cores, with
  counts around 16, 256 and 65,536, ties, long and odd names, padding, and lines longer than a block.
  Five runs with 50K or less were stopped after a minute on a busy machine. The rest all matched.
- 150 files with bad names at random lines, and the edges of each option. A count of 70 million.
- Links, pipes, devices, an empty file, a full disk, and the output appended to the input.
- A file that's cut short, added to, overwritten, replaced or removed during a run, also with its
  size and time kept. Each gave exit code 2 after only right lines, or one version's whole answer.
- 3 million baskets: sorted, doubled, with order numbers, with a changing range, and with no best sellers.
