# Notes

## Open questions
- **Is a frequent pair printed if it isn't a suggestion?** The spec says that no pair that reaches
  the minimum count is missed, and also that a companion has to beat its general popularity. Every
  such pair is found, but only the suggestions are printed unless `--all` is given.
- **What does the memory allowance cover?** Here it's all that grows with the number of pairs or
  baskets: the counters, the bits, the exact counts, the pairs that wait to be printed and any
  baskets that are kept for the second pass. The list of products and the buffers for input and
  output come on top of it. So does an entry in a map for each count that outgrows its place, as one
  in a row or a strip does at 65,536 baskets: about 4M for 250,000 such pairs. The input's buffer
  holds at least 2M of the file, in whole lines, and each of the output's buffers, of which a core
  may have four, holds at least all of one product's lines.
- **May a popular pair have a bucket to itself?** The spec says that pairs go into anonymous hash
  buckets. Every pair does go to a counter with no key, and is counted exactly only if its bit is
  set. But the hash is shaped by a sample of the file, so that popular pairs don't share.
- **What does the input look like?** The spec doesn't say. It's a UTF-8 file with a basket on each
  line. There's no quoting, so a name such as `süt 1,5 L` needs another separator than the comma.
  Nothing warns of the wrong separator: a file with semicolons that's read with commas has one
  product in each basket, and no pairs.
- **Should a carriage return by itself end a line?** Here only a line feed does. A file with old Mac
  line endings is usually refused for a control character. But if each of its lines ends with a
  separator, it's read as one basket.

## Rules that must always hold
1. No pair that's in at least the minimum number of baskets is missed.
2. Every count that's printed is exact.
3. A product that's in a basket twice counts once.
4. A companion is suggested only if it's bought with the product more often than its general
   popularity predicts.
5. Too little memory costs extra passes, and never changes the answer. The pairs stay within the
   allowance, unless it's too small for even one product's companions, when they take that much.
6. A file that isn't valid text, or that changes between passes, gives an error and never wrong
   counts.

## Other rules
- Names are compared byte for byte, so `ıhlamur`, `Ihlamur` and `ihlamur` are three products.
- Spaces, tabs, carriage returns and byte order marks around a name are ignored.
- An empty name is ignored, and a line with no names isn't a basket. A line with one name is.
- A name is refused if it isn't UTF-8, has a control character or begins with `"`. The error gives
  the first such line, and nothing else is printed.
- A line of more than about 4 GB is refused too, with no line number.
- A file that goes on past its size, as those in /proc do, is refused like a pipe.
- Products are printed in the order of their bytes, so `çay` comes after `zeytin`.
- Companions with the same lift go by their count, highest first, and then by name.
- Lift is rounded to two places, with a half going up. The exact value decides what's suggested and
  in what order, so a suggestion can show 1.00.
- A new size or time of modification counts as a change, at the end of any pass. A new name or mode
  doesn't, but each pass then reads the file once more to make sure. The lines that earlier passes
  printed are right for the file as it was.
- The buckets and survivors that `--stats` counts depend on the allowance and the sample. A pass may
  end early although its pairs would just have fit, since the room is divided by estimates.
