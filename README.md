# Bought Together Counter

Finds groceries that are often bought together, by the Park-Chen-Yu method. The first pass adds the
pairs into hashed counters, and keeps one bit for each. The second counts just the pairs whose
counter was busy enough. If those don't fit in the memory allowance, it takes more passes.

## Running it
The input is a UTF-8 file with a basket on each line. It's read several times, so it can't be a pipe.

    stet build -o tmp/bought-together
    printf '%s\n' çay,simit,poşet simit,çay,çay,poşet ekmek,poşet > tmp/baskets
    tmp/bought-together tmp/baskets --min-count 2

That prints these columns, with tabs between them:

    product  companion  together  lift
    simit    çay        2         1.50
    çay      simit      2         1.50

`together` is how many baskets have both. `lift` is that count over what their popularity predicts,
and a companion is suggested only if it's above 1, which the bag (`poşet`) isn't. Each product's
companions are printed with the highest lift first.

| Option | Meaning | Default |
|-|-|-|
| `-c`, `--min-count N` | How many baskets a pair has to be in | 10 |
| `-m`, `--memory SIZE` | How much memory the pairs may take | 512M |
| `-s`, `--separator NAME` | `comma`, `semicolon`, `tab` or `space` | `comma` |
| `--all` | Print every pair that reaches the minimum count, whatever its lift | |
| `--stats` | Say what each pass found, on standard error | |

It exits with 1 for a bad line, 2 for a bad option or a file that's unreadable or has changed, and 3
if the output can't be written. NOTES.md has the finer rules.

## Speed
These are from four cores, with made-up baskets of about 12 products out of 50,000. If there are
many passes, raise the allowance or the minimum count.

| Baskets | Options | Passes | Lines printed | Time | Peak memory |
|-|-|-|-|-|-|
| 5 million (1 GB) | | 2 | 13 million | 14 s | 552M |
| 5 million | `-m 128M` | 17 | 13 million | 57 s | 152M |
| 5 million | `-c 100` | 2 | 1.1 million | 10 s | 528M |
| 5 million | `-c 100 -m 64M` | 4 | 1.1 million | 15 s | 82M |
| 20 million (4 GB) | `-c 40` | 2 | 13 million | 45 s | 551M |

## What's proved, and what's only tested
**Proved:**
- Given its counts, a companion passes the test for a suggestion exactly when it beats its
  popularity, with no rounding. A product that's in every basket never passes.
- A counter never wraps, and one that was added to at least the minimum number of times is busy.
- The sizes that are planned for the counters, the bits and the tables fit the allowance, or else
  the tables get no more than about 144 bytes for each frequent product. They always have room for
  one product's companions.

**Only tested:** that no frequent pair is missed, that every count is exact, that a repeated product
counts once, and that the allowance doesn't change the answer. The whole command is compared with a
plain model on generated baskets at many allowances, and with known answers on two million baskets.
Reading the file, noticing that it has changed, and the output's order and rounding are tested too.
The memory that's really used was only measured by hand.

**Checked at run time:** the indexes and arithmetic that aren't proved, where a slip stops the
program.
