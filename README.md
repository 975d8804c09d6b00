# Bought Together Counter

This command tells a grocery shop which products its customers buy together, so that its app can
suggest simit to someone who has picked tea. You give it a file of past baskets, and it prints each
product's best companions, with exact counts. It gets through millions of baskets in seconds, and
you choose how much memory it may use for counting.

## Running it
The input is a UTF-8 file with a basket on each line, and commas between the products. It's read
several times, so it can't be a pipe. These commands build the program and run it on three baskets:

    stet build -o tmp/bought-together
    printf '%s\n' çay,simit,poşet simit,çay,çay,poşet ekmek,poşet > tmp/baskets
    tmp/bought-together tmp/baskets --min-count 2

That prints these columns, with tabs between them:

    product  companion  together  lift
    simit    çay        2         1.50
    çay      simit      2         1.50

`together` is how many baskets have both products, and it has to reach the minimum count. `lift`
compares that with what their popularity alone predicts, so 1.50 means half as often again. A
companion is suggested only if its lift is above 1. That's why the carrier bag (`poşet`), which is
in every basket, is left out. Each product's companions are printed with the highest lift first.

| Option | Meaning | Default |
|-|-|-|
| `-c`, `--min-count N` | How many baskets a pair has to be in | 10 |
| `-m`, `--memory SIZE` | The *allowance*, which is how much memory the pairs may take | 512M |
| `-s`, `--separator NAME` | `comma`, `semicolon`, `tab` or `space` | `comma` |
| `--top N` | Print at most N companions for each product | no limit |
| `--lift-above X` | Suggest a companion only if its exact lift is above X, which is from 1 to 1000000, with at most two decimals | 1 |
| `--margin Z` | For that comparison alone, lower `together` by Z times its square root. Z is a whole number from 0 to 10 | 0 |
| `--products LIST` | Suggest only the products that the file LIST names | |
| `--per-category K` | Print at most K companions of any one category for each product. It needs `--products` | no limit |
| `--offer NAME` | Keep this product on the shortlist of every product that it's suggested for in the full list | |
| `--all` | Print every pair that reaches the minimum count, whatever its lift. It can't be used with the six options above | |
| `--stats` | Say what each pass found, on standard error | |

It exits with 1 for input that's refused, 2 for a bad option or a file that's unreadable or has
changed, and 3 if the output can't be written. NOTES.md has the finer rules.

Four kinds of input are refused, with nothing on standard output. If a run has several, the first in
this list is reported.
1. A LIST that has a bad line, or no names.
2. A bad line in the baskets, such as one with a carriage return between two names.
3. A file in which no basket has two different products, even with `--all`. That usually means the
   wrong `--separator`.
4. A LIST none of whose products is in any basket, for the same reason. One purchase is enough,
   whatever the minimum count, and categories aren't products.

Any other run that finds nothing prints just the header, and exits with 0.

**Some mistakes in the input still go unnoticed,** since names are taken byte for byte:
- Stray separators. Names can't be quoted, so the comma in `süt 1,5 L` makes two products unless you
  choose another separator. And one such line is enough to get a file with semicolons accepted.
- Names that only look the same, as with a no-break space, another case, or `ç` written as `c` and a
  combining cedilla. Each is a product of its own.
- Brackets, as in `{çay,simit}` or `['çay', 'simit']`, which become part of the names.
- Exports that were joined in mid-line, because the first lacked its last line feed. Two baskets
  become one, and two names may too.

## A shortlist for the app
An app has room for only a few suggestions, and they have to be in stock. This example keeps at most
two companions for each product, and at most one of any category:

    printf '%s\n' çay,simit,şeker çay,simit,şeker çay,poğaça çay,poğaça çay,limon çay,limon \
      limon limon poğaça ekmek ekmek ekmek ekmek ekmek > tmp/baskets
    printf '%s\n' simit,fırın poğaça,fırın limon,manav çay,içecek > tmp/stock
    tmp/bought-together tmp/baskets --min-count 2 --top 2 --products tmp/stock --per-category 1

It prints:

    product  companion  together  lift
    limon    çay        2         1.17
    poğaça   çay        2         1.56
    simit    çay        2         2.33
    çay      simit      2         2.33
    çay      limon      2         1.17
    şeker    simit      2         7.00
    şeker    çay        2         2.33

Sugar (`şeker`) isn't in stock, so it's never suggested. Tea (`çay`) gets `limon` although `poğaça`
has a higher lift, because `simit` has taken the bakery's one place.

The program goes down each product's companions in the usual order. It skips any that fails the
lift, isn't in LIST or whose category is full, and stops once N are printed. So A may be suggested
for B without B being suggested for A.

On real baskets, you can ask for stronger evidence, as with `--lift-above 2 --margin 3`. The margin
allows for luck in small counts: with a margin of 3, a count of 100 is taken as 70, and one of 9 or
less never passes. The printed counts and lifts stay the same.

LIST has a product on each line, optionally followed by its category, as in `simit,fırın`. It has
the baskets' separator and their rules for names. A line is refused if it has more than two names,
or gives a product another category than an earlier line did (having none counts as another).
Companions with no category aren't limited by K. A product that isn't in LIST still counts in the
baskets, and still gets companions of its own.

`--offer NAME` names this week's offer, byte for byte. As a companion it's free of `--lift-above`,
`--margin`, `--top` and `--per-category`. It uses no place, among the N or in its category, so a
product may have N + 1 lines. It still needs the minimum count and a lift above 1, and with
`--products` it has to be in LIST. Its line comes at its usual point in the order, unmarked. Its own
companions are chosen as usual, and a name that nobody bought changes nothing.

## Speed and memory
These times are from four cores with AVX-512, on made-up baskets of about 12 products out of 50,000,
with the output sent to a file. With only AVX2 it takes about a fifth longer. bench/time.sh says how
to repeat them. A *pass* is one reading of the whole file. If there are many, raise the allowance or
the minimum count.

| Baskets | Options | Passes | Lines printed | Time | Peak memory |
|-|-|-|-|-|-|
| 5 million (1 GB) | | 2 | 8.3 million | 1.9 s | 195M |
| 5 million | `-c 100` | 2 | 0.8 million | 1.4 s | 163M |
| 5 million | `-m 128M` | 2 | 8.3 million | 1.9 s | 162M |
| 5 million | `-c 100 -m 16M` | 2 | 0.8 million | 1.8 s | 44M |
| 5 million | `-c 100 -m 8M` | 4 | 0.8 million | 4.0 s | 43M |
| 20 million (4 GB) | `-c 40` | 2 | 7.8 million | 6.3 s | 585M |

The list of products, the buffers and the allocator's slack come on top of the allowance. With
50,000 products, at any minimum count, that's **at most 150M plus a tenth of the allowance.** So with
the default 512M, at most 201M comes on top, and a container needs 713M. Only a run whose exact
tables fill up comes near that, as with `-c 1` or `-c 2`.

That figure is measured, on four cores and with names of up to 30 bytes. Each core has buffers of
its own. Each distinct name takes about 90 bytes, so cut out any column of order numbers first.

Large baskets take time for each of their pairs, and may cost one more pass if they come late in the
file. 200,000 baskets of 10 products take 0.1 s. With a stocktake of all 50,000 they take 3.7 s if
it's first, and 4.4 s if it's last.

A shortlist takes about as long as the full list, and as many passes, since every frequent pair is
still counted. LIST comes on top of the allowance too: about 7M for 45,000 products.

## How it works
A shop has far too many possible pairs to count each one, so the program uses the Park-Chen-Yu
method.
1. **The first pass** counts each product, and adds each pair to a *bucket*. That's a small counter
   which many pairs may share. If a bucket stays below the minimum count, so does every pair in it,
   and those pairs are ruled out. The others *survive*.
2. **An exact pass** counts just the survivors, each on its own, and their products' companions are
   printed. If the survivors don't all fit in the allowance, some products wait for another pass.

Before that, a small sample of the file finds the popular products, whose pairs get faster buckets,
and says how many buckets to have. It can't change the answer. But it may miss a few large baskets
that have most of the pairs, such as a stocktake, and the first pass is then made once more with
more buckets if that saves time.

## What's proved, and what's only tested
Stet's compiler can prove that a piece of code keeps a rule for every possible input. Here that's
done for counting the pairs, and for choosing and ordering a product's companions. Reading the file,
carrying the counts from the one job to the other, and printing are only tested. So each rule below
is proved of its own step, if that step finishes, and is tested of the command as a whole.

**Proved of the counting, once the baskets have been read:**
- A product that's repeated in a basket counts once, and so does each of its pairs.
- The first pass never rules out a pair that reaches the minimum count. It counts the baskets and
  each product exactly.
- An exact pass has the true count of every survivor that it's responsible for, however large that
  is and however little memory there is. It's responsible for a pair if both products reach the
  minimum count, and one of them is among those that the pass deals with.
- The file is read in pieces of about 128K, and each pass counts as many pieces as the file has.
- The memory that's planned for each pass fits the allowance, and the hash tables that hold exact
  counts never outgrow their share. If the allowance is too small for even one product's companions,
  the plan goes over by at most about 32 bytes for each product that reaches the minimum count.

**Proved of a product's companions, given their counts:**
- A companion passes if and only if its lift is above `--lift-above`, after the margin, with no
  rounding. So it has to be bought with the product more often than its popularity predicts, which
  one that's in every basket never is. The offer needs only that, and `--all` skips the test.
- The program avoids the margin's square root by squaring both sides of the comparison. That's
  proved to give the same answer where the count's square root is whole, and is tested elsewhere.
- Companions are ranked by their exact lift, with none lost or repeated. For printing, a lift is
  rounded to the nearest hundredth, with a half going up.
- A shortlist is exactly the first companions in that ranking that are allowed, in the same order.
  It has none that LIST lacks. Besides the offer, it has at most N, and at most K of a category. A
  skipped companion uses no place. With no `--top` or LIST, it's the whole ranking.
- If the offer passes, it's on the shortlist unless LIST lacks it, and it costs no other companion
  its line. The others are picked as if it weren't in the ranking.

**Proved of the refusals:**
- A run that's refused for one of the four reasons above has printed nothing on standard output. For
  a line of over 4 GB, that's only tested.
- A LIST that's accepted has at least one product.

**The rest is only tested.** The tests compare the whole command with a slow, plain version on
generated baskets at many allowances, with a plain count in awk on 97,000 products, and with known
answers on two million baskets. They check that:
- The options, LIST and the baskets are read rightly, and each product is matched with its name.
- A bad line, a file with no pair and a LIST of which nothing was bought are found, and the right
  one is reported.
- Every pass gets the same baskets, and a changed file is noticed.
- The counts are read back out of a pass rightly, and pairs below the minimum count are left out.
- Nothing is lost between the steps. Some pass deals with each product, every companion that passes
  goes on to be ranked, and every product's shortlist is printed.
- Neither the allowance nor the baskets' order changes the output, and large baskets cost few extra
  passes wherever they stand.
- Adding the offer to a ranking leaves the others in the same order.
- Products are in order, as are companions whose lifts tie, and each line has the right text.
- The memory that's really used stays within the figure above. The proved plan leaves out what comes
  on top of the allowance, and only estimates the size of any baskets that it holds in memory.

**Some things are checked on every run.** Each later pass reads the whole file again, and every
piece has to match its checksum from the first pass. Baskets that were held in memory have to stand
for the right number of pieces. Any index, sum or assumption in the code that isn't proved safe is
checked, and stops the program if it's wrong. Nothing proves that this never happens, that a run
ends, or how many passes it takes.

## Working on it
`stet prove --thorough` proves the rules, and `stet test --thorough --scripts` runs the tests. The
tests of the whole command are in src/command/, and the scripts in test/ try the built program on
large inputs. slow/memory.sh, which is run by hand, checks the figure for memory at full size.

Start reading at `run` in src/main.stet, which is the method's outline. Each proved rule is written
as a `claim` in the module that does the job.

| The job | Its main modules in src/ |
|-|-|
| Reading the options, LIST and the baskets | options, product_list, basket_file, line_rules, lines, baskets |
| Making the passes, within the allowance | passes, budget, batches, kept |
| The sample, and the first pass | sample, first_pass, survey |
| An exact pass | exact_pass, survivors, range_table |
| Choosing, ranking and printing companions | report, lift, ranking, shortlist |

Each pair goes to one of three kinds of bucket, and its survivors to the matching kind of count.

| The pair has | Its bucket | If it survives |
|-|-|-|
| one of the 64 best sellers | is in a *strip* of 64, which are added to at once (best_sellers) | the same, with exact counts |
| two popular products | is its own, in a *row* (layout, buckets) | a count with no key (row_counts) |
| anything else | is shared with others (layout, buckets) | a hash table (pair_table) |

Survivors that there's no room for in the first two kinds go to the table as well. Whatever the
allowance has to spare keeps parsed baskets, so that the second pass needn't parse them again.
