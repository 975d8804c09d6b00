# Notes

## Open questions
None.

## Rules that must always hold
1. No pair that's in at least the minimum number of baskets is missed.
2. Every count that's printed is exact.
3. A product that's in a basket twice counts once.
4. A companion is suggested only if it's bought with the product more often than its general
   popularity predicts.
5. Too little memory costs extra passes, and never changes the answer. The pairs stay within the
   allowance, unless it's too small for even one product's companions, when they take that much.
6. A file that isn't valid text, or that changes between passes, gives an error and never wrong
   counts.
7. A shortlist is exactly the first companions that its options allow: none that's barred is shown,
   and no better one that's allowed is left out. A skipped companion uses no place. The offer comes
   on top of those, and uses no place either, among the N or in its category.
8. Every line of a shortlist is a line of the full list, in the same order, and the allowance never
   changes it, or where the offer is shown.
9. No rounding decides whether a companion passes `--lift-above` and `--margin`, however many
   baskets there are.
10. A run with none of the shortlist's options prints the full list, and isn't slowed by them.
11. The offer keeps every line that it has as a companion in the full list, whatever `--lift-above`,
    `--margin`, `--top` and `--per-category` say. But with `--products`, it has to be in LIST.
12. The offer never costs another companion its line.
13. A run that's refused for a bad line, a LIST with no names, baskets with no pair or a LIST of
    which nothing was bought prints nothing on standard output, at any allowance.
14. The baskets' order never changes the output. Wherever a few large baskets stand, a run takes at
    most about three times as long as with them first.

## Other rules
- Every frequent pair is found, but only the suggestions are printed unless `--all` is given.
- The allowance covers all that grows with the number of pairs or baskets: the counters, the bits,
  the exact counts, the pairs that wait to be printed and any baskets that are kept for the second
  pass. The baskets' products, the `--products` LIST and the buffers for input and output come on
  top of it. So does an entry in a map for each count that outgrows its place, as one in a row or a
  strip does at 65,536 baskets: about 4M for 250,000 such pairs. The input's buffer holds at least
  2M of the file, in whole lines, and each of the output's buffers, of which a core may have four,
  holds at least all of one product's lines.
- A popular pair may have a bucket to itself. Every pair goes to a counter with no key, and is
  counted exactly only if its bit is set, but the hash is shaped by a sample of the file.
- The input has no quoting, so a name such as `süt 1,5 L` needs another separator than the comma.
- Only a line feed ends a line. A carriage return anywhere between two names on a line makes it a bad
  line, in the baskets or LIST, so old Mac line endings are refused.
- Names are compared byte for byte, so `ıhlamur`, `Ihlamur` and `ihlamur` are three products.
- Spaces, tabs and byte order marks around a name are ignored. So are carriage returns before a
  line's first name, or after its last.
- An empty name is ignored, and a line with no names isn't a basket. A line with one name is.
- A name is refused if it isn't UTF-8, has a control character or begins with `"`. The error gives
  the first such line, and nothing else is printed.
- A line of more than about 4 GB is refused too, with no line number.
- A file that goes on past its size, as those in /proc do, is refused like a pipe.
- Products are printed in the order of their bytes, so `çay` comes after `zeytin`.
- Companions with the same lift go by their count, highest first, and then by name.
- Lift is rounded to two places, with a half going up. The exact value decides what's suggested and
  in what order, so a suggestion can show 1.00.
- A new size or time of modification counts as a change, at the end of any pass. A new name or mode
  doesn't, but each pass then reads the file once more to make sure. The lines that earlier passes
  printed are right for the file as it was.
- The buckets and survivors that `--stats` counts depend on the allowance and the sample. A pass may
  end early although its pairs would just have fit, since the room is divided by estimates. If the
  first pass is made again, `--stats` has a line for each time, and counts both as passes.
- Empty names are ignored in LIST too, so `simit,,fırın` gives simit a category, and `,fırın` lists
  a product called fırın. A repeated name isn't, so `çay,çay,çay` has too many.
- LIST may be a pipe. If it's unreadable or has a bad line or no names, that's reported ahead of any
  fault in the baskets.
- `--all` is refused even with an option that's given its default, as in `--margin 0`.
- `--top` and `--per-category` take any whole number that `--min-count` does, up to 2^63 - 1.
- The offer's NAME isn't trimmed, split or checked as a basket's names are. So one with a space
  around it, or that isn't UTF-8, is just a name that nobody bought.
- A NAME that looks like an option has to be joined on, as in `--offer=-x`, so that a forgotten one
  is noticed.
- A repeated option, such as a second `--offer` or `--products`, replaces the first.
